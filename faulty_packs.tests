// A faulty pack mustn't hurt the healthy ones. These run on README.md's timing, with a limit of 2.

import tasks
import ./batch { CatchUpOutcome, Outcome, Report }
import ./dimmer { Rig }
import ./link { Link, Reply, Step }
import ./look { Cue, Level, PackId }
import ./round { Timing }
import ./theater { FakeLink, FakeTheater, Pack, Theater, timed }

with Theater = FakeTheater(), Link = FakeLink {}

const timing = Timing { prepare: 50ms, confirm: 200ms, resend: 10ms }
const healthy = Pack { levels: List.filled(12, 0), latency: 0s }

fn span(first: Int, last: Int) -> List<PackId> {
  List.filled_by(last - first + 1, at => PackId(first + at))
}

// The packs are numbered from 0.
fn new_rig(count: Int, dead: [PackId]) -> Rig {
  ids = span(0, count - 1)
  for id in ids {
    Theater.install(id, Pack { ..healthy, deaf_to: if dead.has(id) { Step.all } else { [] } })
  }

  var rig = Rig(Map.of(ids, id => (id, healthy.levels)), 0, timing)
  rig.set_miss_limit(2)
  rig
}

// Sets channel 0 of every pack to the batch's own number.
fn next_cue(rig: Rig) -> Cue {
  Map.of(rig.look().keys(), id => (id, Map.of_pairs([(0, Level(rig.last_batch() + 1))])))
}

fn play(edit rig: Rig) -> Report {
  cue = next_cue(rig)
  timed(() => rig.run(cue)).0
}

fn drop_after(time: Duration, edit rig: Rig) { _ = tasks.limit_waits(time, () => play(edit rig)) }

fn catch_up(edit rig: Rig, packs: [PackId]) -> Map<PackId, CatchUpOutcome> {
  timed(() => rig.catch_up(Set.of(packs))).0.outcomes
}

// The dead packs are uncertain, and the others have the outcome `confirmed`.
fn outcomes_of(count: Int, dead: [PackId], confirmed: Outcome) -> Map<PackId, Outcome> {
  Map.of(span(0, count - 1), id => (id, if dead.has(id) { :uncertain } else { confirmed }))
}

fn catch_up_outcomes(named: [PackId], dead: [PackId]) -> Map<PackId, CatchUpOutcome> {
  Map.of(named, id => (id, if dead.has(id) { :uncertain } else { :caught_up }))
}

// Two cues are aborted by just the dead packs, which sets those aside, and the third skips them.
fn expect_to_get_past(edit rig: Rig, dead: [PackId]) {
  count = rig.look().size
  blocked = Report {
    batch: 1,
    decision: :aborted(Set.of(dead)),
    outcomes: outcomes_of(count, dead, :rolled_back),
  }

  expect play(edit rig) == blocked
  expect play(edit rig) == Report { ..blocked, batch: 2, newly_aside: Set.of(dead) }
  expect play(edit rig) == Report {
    batch: 3,
    decision: :committed,
    outcomes: outcomes_of(count, dead, :committed),
    skipped: Set.of(dead),
  }
}

test "on a link with a short queue, just the dead packs are missed and set aside" {
  dead = each(span(8, 31), span(0, 15), span(0, 7) + span(40, 47))
  Theater.limit_queue(16)
  var rig = new_rig(48, dead)
  expect_to_get_past(edit rig, dead)
}

test "on a link with a short queue, one catch-up brings back the healthy packs behind dead ones" {
  dead = span(8, 31)
  Theater.limit_queue(16)
  var rig = new_rig(48, dead)
  rig.set_aside(Set.of(span(8, 47)))
  expect catch_up(edit rig, span(8, 47)) == catch_up_outcomes(span(8, 47), dead)
  expect rig.aside() == Set.of(dead)
}

test "a cue still reaches every healthy pack if a dropped cue's rollback has just filled the queue" {
  dead = each(span(1, 47), span(0, 46), span(8, 31))
  Theater.limit_queue(16)
  var rig = new_rig(48, dead)
  drop_after(25ms, edit rig)
  expect play(edit rig).decision == :aborted(Set.of(dead))
}

type RigSize = Int where 2 <= it <= 64
type Spare = Int where 0 <= it <= 4

// Dead packs do the most harm side by side, so they're drawn in stretches.
data Stretch { start: u8, size: RigSize }
type Stretches = List<Stretch> where 1 <= it.size <= 3

test "whichever packs are dead, a queue for a quarter of the packs reaches the rest in every round" (
  count: RigSize,
  spare: Spare,
  stretches: Stretches,
  survivor: u8,
) {
  ids = span(0, count - 1)
  dead = ids.filter(id => {
    id != survivor % count
      and stretches.any(run => (Int(id) - run.start).floor_mod(count) < run.size)
  })

  Theater.limit_queue(count.ceil_div(4) + spare)

  // At first they only die once they've prepared, so that the commit has to get past them too.
  var rig = new_rig(count, [])
  for id in dead { Theater.install(id, Pack { ..healthy, deaf_to: [:commit] }) }
  expect play(edit rig).outcomes == outcomes_of(count, dead, :committed)

  rig = new_rig(count, dead)
  if not dead.is_empty() { expect_to_get_past(edit rig, dead) }

  rig.set_aside(Set.of(ids))
  expect catch_up(edit rig, ids) == catch_up_outcomes(ids, dead)
  expect rig.aside() == Set.of(dead)
}

// When each send of this step began.
fn times_of(step: Step) -> List<MonotonicTime> {
  Theater.sends().filter(((_, message)) => message.step == step).map(((time, _)) => time)
}

test "slow repeats stop at the deadline, and don't hold up the rollback" {
  dead = span(1, 29)
  Theater.set_send_ms(1)
  var rig = new_rig(30, dead)
  expect play(edit rig) == Report {
    batch: 1,
    decision: :aborted(Set.of(dead)),
    outcomes: outcomes_of(30, dead, :rolled_back),
  }

  (prepares, rollbacks) = (times_of(:prepare), times_of(:roll_back))
  expect prepares.all(time => time - prepares[0] < 50ms) and prepares.size == 40
  expect rollbacks[0] - prepares[0] == 50ms
  expect rollbacks.all(time => time - rollbacks[0] < 200ms)
}

test "every pack is sent its first message, even after the deadline" {
  Theater.set_send_ms(1)
  var rig = new_rig(60, [])
  expect play(edit rig) == Report {
    batch: 1,
    decision: :aborted(Set.of(span(0, 59))),
    outcomes: outcomes_of(60, [], :rolled_back),
  }

  prepared = Theater.sends().map(((_, message)) => message).filter(sent => sent.step is :prepare)
  expect prepared.map(sent => sent.pack) == span(0, 59) and rig.aside().is_empty()
  expect times_of(:prepare)[59] - times_of(:prepare)[0] == 59ms
}

test "a console that drops slow cues gets past a dead pack" {
  var rig = new_rig(3, [2])
  drop_after(100ms, edit rig)
  expect rig.aside().is_empty()
  drop_after(100ms, edit rig)
  expect rig.aside() == Set.of([2]) and rig.in_doubt() == Set.of([2])

  report = tasks.limit_waits(100ms, () => play(edit rig))
  expect report.batch == 3 and report.decision == :committed and report.skipped == Set.of([2])
}

test "cues that are dropped while preparing never set a pack aside" {
  time = each(20ms, 49ms)
  var rig = new_rig(3, [2])
  for _ in 0..20 { drop_after(time, edit rig) }
  expect rig.last_batch() == 20 and rig.aside().is_empty()
}

test "a cue that's dropped during its commit zeroes a count" {
  var rig = new_rig(3, [])
  Theater.install(2, Pack { ..healthy, deaf_to: [:prepare] })
  expect play(edit rig).outcomes.get(2) == Outcome.rolled_back

  Theater.install(2, Pack { ..healthy, deaf_to: [:commit] })
  drop_after(100ms, edit rig)

  Theater.install(2, Pack { ..healthy, deaf_to: [:prepare] })
  expect play(edit rig).decision == :aborted(Set.of([2])) and rig.aside().is_empty()
}

test "a pack that's too slow for any cue is caught up, but stays aside until it's repaired" {
  var rig = new_rig(3, [])
  Theater.install(2, Pack { ..healthy, latency: 40ms })
  caught_up = catch_up_outcomes([2], [])
  expect catch_up(edit rig, [2]) == caught_up and rig.aside().is_empty()

  blocked = Report {
    batch: 2,
    decision: :aborted(Set.of([2])),
    outcomes: outcomes_of(3, [], :rolled_back),
  }

  expect play(edit rig) == blocked
  expect play(edit rig) == Report { ..blocked, batch: 3, newly_aside: Set.of([2]) }

  expect catch_up(edit rig, [2]) == caught_up
  expect rig.aside() == Set.of([2]) and rig.in_doubt().is_empty()

  past = play(edit rig)
  expect past.batch == 5 and past.decision == :committed and past.skipped == Set.of([2])

  Theater.install(2, Pack { ..Theater.pack(2), latency: 0s })
  expect catch_up(edit rig, [2]) == caught_up and rig.aside().is_empty()
  expect Theater.pack(2).levels == [Level(5)] + List.filled(11, Level(0))
}

test "a pack returns to service if it confirms before both deadlines, and not at either" {
  (confirm, delay, is_caught_up, is_back) = each(
    (200ms, 49ms, true, true),
    (200ms, 50ms, true, false),
    (200ms, 199ms, true, false),
    (200ms, 200ms, false, false),
    (30ms, 29ms, true, true),
    (30ms, 30ms, false, false),
  )

  var rig = Rig(new_rig(2, [0, 1]).look(), 0, Timing { ..timing, confirm })
  rig.set_aside(Set.of([0]))

  // Pack 1 keeps the round going, so the second copy is read too, and mustn't undo the first.
  for time in [delay, delay + 20ms] {
    Theater.inject(Reply { pack: 0, batch: 1, step: :roll_back }, time)
  }

  expect (catch_up(edit rig, [0, 1])[0] is :caught_up) == is_caught_up
  expect rig.in_doubt().has(0) != is_caught_up and rig.aside().is_empty() == is_back
}
