// Runs generated shows that set packs aside, catch them up and leave them alone. On a sound
// network, each call is compared with a plain model. On a bad one, the rules that must always hold
// are checked.

import sim
import tasks
import ./batch { CatchUpOutcome, CatchUpReport, Outcome, Report }
import ./dimmer { Rig }
import ./helpers { new_rig, sent, test_timing }
import ./link { BatchNumber, Link, Step }
import ./look { Cue, Level, PackId }
import ./theater { FakeLink, FakeTheater, Pack, Theater, idle_for }

with Theater = FakeTheater(), Link = FakeLink {}, CueSheet = Holds {}

// Which packs each cue held at their levels, for a check that watches from outside the show.
type Holds { held: Set<(PackId, BatchNumber)> = Set() }

shared port CueSheet = Holds { hold, is_held }

fn Holds.hold(edit self, id: PackId, batch: BatchNumber) { @held.add((id, batch)) }

fn Holds.is_held(self, id: PackId, batch: BatchNumber) -> Bool { @held.has((id, batch)) }

const ids: List<PackId> = [0, 1, 2]

table Health     | hears_prepare: Bool | hears_ending: Bool | round_trip: Duration {
  healthy        | true                | true               | 2ms
  slow           | true                | true               | 54ms
  dead           | false               | false              | 2ms
  misses_prepare | false               | true               | 2ms
  misses_ending  | true                | false              | 2ms
}

fn Health.prepares_within(self, time: Duration) -> Bool { @hears_prepare and @round_trip < time }

fn Health.confirms_within(self, time: Duration) -> Bool { @hears_ending and @round_trip < time }

// When the call is dropped.
table Drop           | time: Duration {
  at_once            | 1ms
  after_one_trip     | 3ms
  after_two_trips    | 10ms
  after_the_deadline | 60ms
}

// A cue asks a pack that's `is_held` for the level that the rig already holds.
data Role { is_left_out: Bool = false, is_held: Bool = false, health: Health = :healthy }
data Call { roles: [Role; 3], drop: Drop? = none }
type Limit = u8 where 1 <= it <= 3
type Seat = PackId where it <= 2

type Action =
  | cue(Call)
  | full_cue([Health; 3])
  | whole_look(is_held: [Bool; 3], healths: [Health; 3])
  | catch_up(Call)
  | set_aside(Seat)
  | set_limit(Limit?)
  | set_changes_only(Bool)

type Show = List<Action> where it.size <= 16

// Most generated calls are dropped or leave a pack out, so these are what builds up the counts.
fn full_call(healths: [Health; 3], is_held: [Bool; 3] = [false; 3]) -> Call {
  var roles = [Role {}; 3]
  for at, health in healths { roles[at] = Role { is_held: is_held[at], health } }
  Call { roles }
}

fn Call.named(self) -> List<PackId> { ids.filter(id => not @roles[id].is_left_out) }

fn Call.time_allowed(self) -> Duration { @drop?.time else 1h }

fn Call.set_healths(self) {
  for id in ids {
    health = @roles[id].health
    deaf_to = Step.all.filter(
      step => not if step is :prepare { health.hears_prepare } else { health.hears_ending }
    )
    Theater.install(id, Pack { ..Theater.pack(id), deaf_to, latency: health.round_trip / 2 })
  }
}

// Each cue sets its packs' one channel to its own batch number, unless they're held.
fn Call.run_cue(self, edit rig: Rig) -> Report {
  @set_healths()
  var cue: Cue = Map()
  for id in @named() {
    level = if @roles[id].is_held { rig.look()[id][0] } else { Level(rig.last_batch() + 1) }
    cue[id] = Map.of_pairs([(0, level)])
  }

  tasks.limit_waits(@time_allowed(), () => rig.run(cue))
}

fn Call.catch_up(self, edit rig: Rig) -> CatchUpReport {
  @set_healths()
  tasks.limit_waits(@time_allowed(), () => rig.catch_up(Set.of(@named())))
}

fn rig_for_show(limit: Limit?, is_changes_only: Bool) -> Rig {
  var rig = new_rig(Map.of(ids, id => (id, Pack { levels: [0], is_eager: id != 1 })))
  rig.set_miss_limit(limit)
  rig.set_changes_only(is_changes_only)
  rig
}

data ModelPack {
  level: Level = 0,
  is_aside: Bool = false,
  is_in_doubt: Bool = false,
  has_been_named: Bool = false,
  count: Int = 0,
}

data Model {
  packs: [ModelPack; 3] = [ModelPack {}; 3],
  batch: u64 = 0,
  limit: Limit?,
  is_changes_only: Bool,
}

fn ModelPack.is_known(self) -> Bool { @has_been_named and not @is_in_doubt }

fn Model.cue(edit self, call: Call) -> Report {
  @batch += 1
  dropped_at = call.time_allowed()
  skipped = call.named().filter(id => @packs[id].is_aside)
  in_service = call.named().filter(id => not skipped.has(id))
  unchanged =
    in_service.filter(id => @is_changes_only and call.roles[id].is_held and @packs[id].is_known())
  asked = in_service.filter(id => not unchanged.has(id))
  met = asked.filter(
    id => call.roles[id].health.prepares_within(min(test_timing.prepare, dropped_at))
  )
  missed = asked.filter(id => not met.has(id))
  decided_at = if missed.is_empty() { 2ms } else { test_timing.prepare }
  confirmed = asked.filter(id => call.roles[id].health.confirms_within(dropped_at - decided_at))

  var report = Report {
    batch: @batch,
    decision: if missed.is_empty() { :committed } else { :aborted(Set.of(missed)) },
    outcomes: Map(),
    skipped: Set.of(skipped),
  }

  ending: Outcome = if missed.is_empty() { :committed } else { :rolled_back }
  for id in call.named() {
    @packs[id].has_been_named = true
    if unchanged.has(id) {
      report.outcomes[id] = :unchanged
      continue
    }

    report.outcomes[id] = if confirmed.has(id) { ending } else { :uncertain }
    @packs[id].is_in_doubt = not confirmed.has(id)
    if missed.is_empty() and not call.roles[id].is_held { @packs[id].level = Level(@batch) }
  }

  if dropped_at <= decided_at or met.is_empty() { return report }

  for id in met { @packs[id].count = 0 }
  for id in missed {
    @packs[id].count += 1
    if @limit is some(limit) and @packs[id].count == limit {
      @packs[id].is_aside = true
      report.newly_aside.add(id)
    }
  }

  report
}

fn Model.catch_up(edit self, call: Call) -> CatchUpReport {
  @batch += 1
  var outcomes = Map<PackId, CatchUpOutcome>()
  for id in call.named() {
    health = call.roles[id].health
    if health.confirms_within(call.time_allowed()) {
      outcomes[id] = :caught_up
      is_aside = @packs[id].is_aside and not health.confirms_within(test_timing.prepare)
      @packs[id] = ModelPack { level: @packs[id].level, is_aside }
    } else {
      outcomes[id] = :uncertain
      @packs[id].is_in_doubt = true
    }

    @packs[id].has_been_named = true
  }

  CatchUpReport { batch: @batch, outcomes }
}

test "on a sound network, every report and standing agrees with a plain model" (
  limit: Limit?,
  is_changes_only: Bool,
  show: Show,
) {
  sim.set_max_delay(0ms)
  var rig = rig_for_show(limit, is_changes_only), model = Model { limit, is_changes_only }
  for action in show {
    match action {
      :cue(call) => expect call.run_cue(edit rig) == model.cue(call)
      :full_cue(healths) =>
        expect full_call(healths).run_cue(edit rig) == model.cue(full_call(healths))
      :whole_look(is_held, healths) => {
        call = full_call(healths, is_held)
        expect call.run_cue(edit rig) == model.cue(call)
      }
      :catch_up(call) => expect call.catch_up(edit rig) == model.catch_up(call)
      :set_aside(id) => {
        rig.set_aside(Set.of([id]))
        model.packs[id].is_aside = true
      }
      :set_limit(new_limit) => {
        rig.set_miss_limit(new_limit)
        model.limit = new_limit
        for id in ids { model.packs[id].count = 0 }
      }
      :set_changes_only(is_on) => {
        rig.set_changes_only(is_on)
        model.is_changes_only = is_on
      }
    }

    expect rig.last_batch() == model.batch
    expect rig.look() == Map.of(ids, id => (id, List.filled(1, model.packs[id].level)))
    expect rig.aside() == Set.of(ids.filter(id => model.packs[id].is_aside))
    expect rig.in_doubt() == Set.of(ids.filter(id => model.packs[id].is_in_doubt))
    idle_for(5ms)
  }
}

// Two packs that a batch moves, and that have both carried out its end, both show its levels, or
// neither does.
fn is_all_or_none() -> Bool {
  moved = ids.filter(id => not CueSheet.is_held(id, Theater.pack(id).batch))
  ended = moved.map(id => Theater.pack(id)).filter(pack => pack.step is not :prepare)
  ended.all(a => ended.all(b => {
    a.batch != b.batch or (a.levels[0] == a.batch) == (b.levels[0] == b.batch)
  }))
}

fn expect_no_surprises(rig: Rig) {
  for id, levels in rig.look() {
    expect rig.in_doubt().has(id) or Theater.pack(id).levels == levels
  }
}

// A pack that's left alone was sent nothing, and really shows what the cue asked of it.
fn Call.watch_cue(self, edit rig: Rig) {
  (held, sent_before) = (rig.look(), sent().size)
  for id in ids {
    if @roles[id].is_held { CueSheet.hold(id, rig.last_batch() + 1) }
  }

  for id, outcome in @run_cue(edit rig).outcomes {
    if outcome is :unchanged {
      expect @roles[id].is_held and Theater.pack(id).levels == held[id]
      expect sent()[sent_before..].all(message => message.pack != id)
    }
  }
}

fn play_by_the_rules(limit: Limit?, is_changes_only: Bool, show: [Action]) {
  var rig = rig_for_show(limit, is_changes_only)
  always(is_all_or_none, () => {
    for action in show {
      (was_aside, sent_before) = (rig.aside(), sent().size)
      match action {
        :cue(call) => call.watch_cue(edit rig)
        :full_cue(healths) => full_call(healths).watch_cue(edit rig)
        :whole_look(is_held, healths) => full_call(healths, is_held).watch_cue(edit rig)
        :catch_up(call) => _ = call.catch_up(edit rig)
        :set_aside(id) => rig.set_aside(Set.of([id]))
        :set_limit(new_limit) => rig.set_miss_limit(new_limit)
        :set_changes_only(is_on) => rig.set_changes_only(is_on)
      }

      sent_to = sent()[sent_before..].map(message => message.pack)
      for id in was_aside {
        if action is :catch_up(call) and call.named().has(id) {
          expect rig.aside().has(id) or Theater.pack(id).batch == rig.last_batch()
        } else {
          expect rig.aside().has(id) and not sent_to.has(id)
        }
      }

      expect_no_surprises(rig)
    }

    // What's still on its way mustn't disturb a pack that's out of doubt.
    idle_for(500ms)
    expect_no_surprises(rig)
  })
}

test "on a rough network, any show keeps the rules about doubt and packs that are aside or left alone" (
  limit: Limit?,
  is_changes_only: Bool,
  show: Show,
) {
  Theater.roughen()
  play_by_the_rules(limit, is_changes_only, show)
}

test "whatever fails as a pack dies, is set aside and comes back, those rules are kept" {
  set_time_limit(120s)
  ailing = Action.full_cue([:healthy, :healthy, each(Health.dead, :misses_prepare)])
  calm = full_call([:healthy; 3])
  simulate(() => play_by_the_rules(1, false, [ailing, ailing, :catch_up(calm), :cue(calm)]))
}

test "whatever fails as a console sends its whole look, those rules are kept" {
  set_time_limit(120s)
  healths = [Health.healthy, :healthy, each(Health.misses_prepare, :misses_ending)]
  again = Action.whole_look([true; 3], [:healthy; 3])
  simulate(() => play_by_the_rules(2, true, [
    again,
    :whole_look([true, false, false], healths),
    again,
  ]))
}
