// Runs generated shows that set packs aside and catch them up. On a sound network, each call is
// compared with a plain model. On a bad one, the rules that must always hold are checked.

import sim
import tasks
import ./batch { CatchUpOutcome, CatchUpReport, Outcome, Report }
import ./dimmer { Rig }
import ./link { Link, Step }
import ./look { Cue, Level, PackId }
import ./round { Timing }
import ./theater { FakeLink, FakeTheater, Pack, Theater, idle_for }

with Theater = FakeTheater(), Link = FakeLink {}

const timing = Timing { prepare: 50ms, confirm: 100ms, resend: 20ms }
const ids: List<PackId> = [0, 1, 2]

table Health     | hears_prepare: Bool | hears_ending: Bool {
  healthy        | true                | true
  dead           | false               | false
  misses_prepare | false               | true
  misses_ending  | true                | false
}

// When the call is dropped. A round trip takes 2 ms.
table Drop           | time: Duration {
  at_once            | 1ms
  after_one_trip     | 3ms
  after_two_trips    | 10ms
  after_the_deadline | 60ms
}

data Role { is_left_out: Bool = false, health: Health = :healthy }
data Call { roles: [Role; 3], drop: Drop? = none }
type Limit = u8 where 1 <= it <= 3
type Seat = PackId where it <= 2

type Action =
  | cue(Call)
  | full_cue([Health; 3])
  | catch_up(Call)
  | set_aside(Seat)
  | set_limit(Limit?)

type Show = List<Action> where it.size <= 16

// Most generated calls are dropped or leave a pack out, so these are what builds up the counts.
fn full_call(healths: [Health; 3]) -> Call {
  var roles = [Role {}; 3]
  for at, health in healths { roles[at].health = health }
  Call { roles }
}

fn Call.named(self) -> List<PackId> { ids.filter(id => not @roles[id].is_left_out) }

fn Call.time_allowed(self) -> Duration { @drop?.time else 1h }

fn Call.set_healths(self) {
  for id in ids {
    health = @roles[id].health
    deaf_to = Step.all.filter(
      step => not if step is :prepare { health.hears_prepare } else { health.hears_ending }
    )
    Theater.install(id, Pack { ..Theater.pack(id), deaf_to })
  }
}

// Each cue sets its packs' one channel to its own batch number.
fn Call.run_cue(self, edit rig: Rig) -> Report {
  @set_healths()
  cue: Cue = Map.of(@named(), id => (id, Map.of_pairs([(0, Level(rig.last_batch() + 1))])))
  tasks.limit_waits(@time_allowed(), () => rig.run(cue))
}

fn Call.catch_up(self, edit rig: Rig) -> CatchUpReport {
  @set_healths()
  tasks.limit_waits(@time_allowed(), () => rig.catch_up(Set.of(@named())))
}

fn new_rig(limit: Limit?) -> Rig {
  for id in ids { Theater.install(id, Pack { levels: [0], is_eager: id != 1 }) }
  var rig = Rig(Map.of(ids, id => (id, [0])), 0, timing)
  rig.set_miss_limit(limit)
  rig
}

data ModelPack {
  level: Level = 0,
  is_aside: Bool = false,
  is_in_doubt: Bool = false,
  count: Int = 0,
}

data Model { packs: [ModelPack; 3] = [ModelPack {}; 3], batch: u64 = 0, limit: Limit? }

fn Model.cue(edit self, call: Call) -> Report {
  @batch += 1
  dropped_at = call.time_allowed()
  skipped = call.named().filter(id => @packs[id].is_aside)
  asked = call.named().filter(id => not skipped.has(id))
  met = asked.filter(id => call.roles[id].health.hears_prepare and 2ms < dropped_at)
  missed = asked.filter(id => not met.has(id))
  decided_at = if missed.is_empty() { 2ms } else { timing.prepare }
  confirmed =
    asked.filter(id => call.roles[id].health.hears_ending and decided_at + 2ms < dropped_at)
  is_dropped = confirmed != asked and call.drop is not none

  var report = Report {
    batch: @batch,
    decision: if missed.is_empty() { :committed } else { :aborted(Set.of(missed)) },
    outcomes: Map(),
    skipped: Set.of(skipped),
  }

  ending: Outcome = if missed.is_empty() { :committed } else { :rolled_back }
  for id in call.named() {
    report.outcomes[id] = if confirmed.has(id) { ending } else { :uncertain }
    @packs[id].is_in_doubt = not confirmed.has(id)
    if missed.is_empty() { @packs[id].level = Level(@batch) }
  }

  if is_dropped or met.is_empty() { return report }

  for id in met { @packs[id].count = 0 }
  for id in missed {
    @packs[id].count += 1
    if @limit is some(limit) and @packs[id].count == limit {
      @packs[id].is_aside = true
      report.newly_aside.add(id)
    }
  }

  report
}

fn Model.catch_up(edit self, call: Call) -> CatchUpReport {
  @batch += 1
  var outcomes = Map<PackId, CatchUpOutcome>()
  for id in call.named() {
    if call.roles[id].health.hears_ending and 2ms < call.time_allowed() {
      outcomes[id] = :caught_up
      @packs[id] = ModelPack { level: @packs[id].level }
    } else {
      outcomes[id] = :uncertain
      @packs[id].is_in_doubt = true
    }
  }

  CatchUpReport { batch: @batch, outcomes }
}

test "on a sound network, every report and standing agrees with a plain model" (
  limit: Limit?,
  show: Show,
) {
  sim.set_max_delay(0ms)
  var rig = new_rig(limit), model = Model { limit }
  for action in show {
    match action {
      :cue(call) => expect call.run_cue(edit rig) == model.cue(call)
      :full_cue(healths) =>
        expect full_call(healths).run_cue(edit rig) == model.cue(full_call(healths))
      :catch_up(call) => expect call.catch_up(edit rig) == model.catch_up(call)
      :set_aside(id) => {
        rig.set_aside(Set.of([id]))
        model.packs[id].is_aside = true
      }
      :set_limit(new_limit) => {
        rig.set_miss_limit(new_limit)
        model.limit = new_limit
        for id in ids { model.packs[id].count = 0 }
      }
    }

    expect rig.last_batch() == model.batch
    expect rig.look() == Map.of(ids, id => (id, List.filled(1, model.packs[id].level)))
    expect rig.aside() == Set.of(ids.filter(id => model.packs[id].is_aside))
    expect rig.in_doubt() == Set.of(ids.filter(id => model.packs[id].is_in_doubt))
    idle_for(5ms)
  }
}

// Two packs that have both carried out the end of a batch both show its levels, or neither does.
fn is_all_or_none() -> Bool {
  settled = ids.map(id => Theater.pack(id)).filter(pack => pack.step is not :prepare)
  settled.all(a => settled.all(b => {
    a.batch != b.batch or (a.levels[0] == a.batch) == (b.levels[0] == b.batch)
  }))
}

fn expect_no_surprises(rig: Rig) {
  for id, levels in rig.look() {
    expect rig.in_doubt().has(id) or Theater.pack(id).levels == levels
  }
}

fn play_by_the_rules(limit: Limit?, show: [Action]) {
  var rig = new_rig(limit)
  always(is_all_or_none, () => {
    for action in show {
      (was_aside, sent_before) = (rig.aside(), Link.send.calls.size)
      match action {
        :cue(call) => _ = call.run_cue(edit rig)
        :full_cue(healths) => _ = full_call(healths).run_cue(edit rig)
        :catch_up(call) => _ = call.catch_up(edit rig)
        :set_aside(id) => rig.set_aside(Set.of([id]))
        :set_limit(new_limit) => rig.set_miss_limit(new_limit)
      }

      sent_to = Link.send.calls[sent_before..].map(call => call.args.message.pack)
      for id in was_aside {
        if action is :catch_up(call) and call.named().has(id) {
          expect rig.aside().has(id) or Theater.pack(id).batch == rig.last_batch()
        } else {
          expect rig.aside().has(id) and not sent_to.has(id)
        }
      }

      expect_no_surprises(rig)
    }

    // What's still on its way mustn't disturb a pack that's out of doubt.
    idle_for(500ms)
    expect_no_surprises(rig)
  })
}

test "on a rough network, any show keeps the rules about doubt and packs that are aside" (
  limit: Limit?,
  show: Show,
) {
  Theater.roughen()
  play_by_the_rules(limit, show)
}

test "whatever fails as a pack dies, is set aside and comes back, those rules are kept" {
  set_time_limit(120s)
  ailing = Action.full_cue([:healthy, :healthy, each(Health.dead, :misses_prepare)])
  calm = full_call([:healthy; 3])
  simulate(() => play_by_the_rules(1, [ailing, ailing, :catch_up(calm), :cue(calm)]))
}
