// A faulty pack mustn't hurt the healthy ones. These run on README.md's timing, with a limit of 2.

import ./batch { CatchUpOutcome, Outcome, Report }
import ./dimmer { Rig }
import ./helpers {
  catch_up, deafen, drop_after, instant, instant_rig, outcomes_of, play_next, readme_timing, sent,
  span,
}
import ./link { Link, Reply, Step }
import ./look { Level, PackId }
import ./round { Timing }
import ./theater { FakeLink, FakeTheater, Pack, Theater }

with Theater = FakeTheater(), Link = FakeLink {}

fn catch_up_outcomes(named: [PackId], dead: [PackId]) -> Map<PackId, CatchUpOutcome> {
  Map.of(named, id => (id, if dead.has(id) { :uncertain } else { :caught_up }))
}

// Two cues are aborted by just the dead packs, which sets those aside, and the third skips them.
fn expect_to_get_past(edit rig: Rig, dead: [PackId]) {
  count = rig.look().size
  blocked = Report {
    batch: 1,
    decision: :aborted(Set.of(dead)),
    outcomes: outcomes_of(count, dead, :rolled_back),
  }

  expect play_next(edit rig) == blocked
  expect play_next(edit rig) == Report { ..blocked, batch: 2, newly_aside: Set.of(dead) }
  expect play_next(edit rig) == Report {
    batch: 3,
    decision: :committed,
    outcomes: outcomes_of(count, dead, :committed),
    skipped: Set.of(dead),
  }
}

test "on a link with a short queue, just the dead packs are missed and set aside" {
  dead = each(span(8, 31), span(0, 15), span(0, 7) + span(40, 47))
  Theater.limit_queue(16)
  var rig = instant_rig(48, dead, limit: 2)
  expect_to_get_past(edit rig, dead)
}

test "on a link with a short queue, one catch-up brings back the healthy packs behind dead ones" {
  dead = span(8, 31)
  Theater.limit_queue(16)
  var rig = instant_rig(48, dead, limit: 2)
  rig.set_aside(Set.of(span(8, 47)))
  expect catch_up(edit rig, span(8, 47)).outcomes == catch_up_outcomes(span(8, 47), dead)
  expect rig.aside() == Set.of(dead)
}

test "a cue still reaches every healthy pack if a dropped cue's rollback has just filled the queue" {
  dead = each(span(1, 47), span(0, 46), span(8, 31))
  Theater.limit_queue(16)
  var rig = instant_rig(48, dead, limit: 2)
  _ = drop_after(25ms, () => play_next(edit rig))
  expect play_next(edit rig).decision == :aborted(Set.of(dead))
}

type RigSize = Int where 2 <= it <= 64
type Spare = Int where 0 <= it <= 4

// Dead packs do the most harm side by side, so they're drawn in stretches.
data Stretch { start: u8, size: RigSize }
type Stretches = List<Stretch> where 1 <= it.size <= 3

test "whichever packs are dead, a queue for a quarter of the packs reaches the rest in every round" (
  count: RigSize,
  spare: Spare,
  stretches: Stretches,
  survivor: u8,
) {
  ids = span(0, count - 1)
  dead = ids.filter(id => {
    id != survivor % count
      and stretches.any(run => (Int(id) - run.start).floor_mod(count) < run.size)
  })

  Theater.limit_queue(count.ceil_div(4) + spare)

  // At first they only die once they've prepared, so that the commit has to get past them too.
  var rig = instant_rig(count, limit: 2)
  for id in dead { deafen(id, [:commit]) }
  expect play_next(edit rig).outcomes == outcomes_of(count, dead, :committed)

  rig = instant_rig(count, dead, limit: 2)
  if not dead.is_empty() { expect_to_get_past(edit rig, dead) }

  rig.set_aside(Set.of(ids))
  expect catch_up(edit rig, ids).outcomes == catch_up_outcomes(ids, dead)
  expect rig.aside() == Set.of(dead)
}

// When each send of this step began.
fn times_of(step: Step) -> List<MonotonicTime> {
  Theater.sends().filter(send => send.message.step == step).map(send => send.began)
}

test "slow repeats stop at the deadline, and don't hold up the rollback" {
  dead = span(1, 29)
  Theater.set_send_ms(1)
  var rig = instant_rig(30, dead, limit: 2)
  expect play_next(edit rig) == Report {
    batch: 1,
    decision: :aborted(Set.of(dead)),
    outcomes: outcomes_of(30, dead, :rolled_back),
  }

  (prepares, rollbacks) = (times_of(:prepare), times_of(:roll_back))
  expect prepares.all(time => time - prepares[0] < 50ms) and prepares.size == 40
  expect rollbacks[0] - prepares[0] == 50ms
  expect rollbacks.all(time => time - rollbacks[0] < 200ms)
}

test "every pack is sent its first message, even after the deadline" {
  Theater.set_send_ms(1)
  var rig = instant_rig(60, limit: 2)
  expect play_next(edit rig) == Report {
    batch: 1,
    decision: :aborted(Set.of(span(0, 59))),
    outcomes: outcomes_of(60, [], :rolled_back),
  }

  prepared = sent().filter(message => message.step is :prepare)
  expect prepared.map(message => message.pack) == span(0, 59) and rig.aside().is_empty()
  expect times_of(:prepare)[59] - times_of(:prepare)[0] == 59ms
}

test "a console that drops slow cues gets past a dead pack" {
  var rig = instant_rig(3, dead: [2], limit: 2)
  _ = drop_after(100ms, () => play_next(edit rig))
  expect rig.aside().is_empty()
  _ = drop_after(100ms, () => play_next(edit rig))
  expect rig.aside() == Set.of([2]) and rig.in_doubt() == Set.of([2])

  report = drop_after(100ms, () => play_next(edit rig))
  expect report.batch == 3 and report.decision == :committed and report.skipped == Set.of([2])
}

test "cues that are dropped while preparing never set a pack aside" {
  time = each(20ms, 49ms)
  var rig = instant_rig(3, dead: [2], limit: 2)
  for _ in 0..20 { _ = drop_after(time, () => play_next(edit rig)) }
  expect rig.last_batch() == 20 and rig.aside().is_empty()
}

test "a cue that's dropped during its commit zeroes a count" {
  var rig = instant_rig(3, limit: 2)
  deafen(2, [:prepare])
  expect play_next(edit rig).outcomes.get(2) == Outcome.rolled_back

  deafen(2, [:commit])
  _ = drop_after(100ms, () => play_next(edit rig))

  deafen(2, [:prepare])
  expect play_next(edit rig).decision == :aborted(Set.of([2])) and rig.aside().is_empty()
}

test "a pack that's too slow for any cue is caught up, but stays aside until it's repaired" {
  var rig = instant_rig(3, limit: 2)
  Theater.install(2, Pack { ..instant, latency: 40ms })
  caught_up = catch_up_outcomes([2], [])
  expect catch_up(edit rig, [2]).outcomes == caught_up and rig.aside().is_empty()

  blocked = Report {
    batch: 2,
    decision: :aborted(Set.of([2])),
    outcomes: outcomes_of(3, [], :rolled_back),
  }

  expect play_next(edit rig) == blocked
  expect play_next(edit rig) == Report { ..blocked, batch: 3, newly_aside: Set.of([2]) }

  expect catch_up(edit rig, [2]).outcomes == caught_up
  expect rig.aside() == Set.of([2]) and rig.in_doubt().is_empty()

  past = play_next(edit rig)
  expect past.batch == 5 and past.decision == :committed and past.skipped == Set.of([2])

  Theater.install(2, Pack { ..Theater.pack(2), latency: 0s })
  expect catch_up(edit rig, [2]).outcomes == caught_up and rig.aside().is_empty()
  expect Theater.pack(2).levels == [Level(5)] + List.filled(11, Level(0))
}

test "a pack returns to service if it confirms before both deadlines, and not at either" {
  (confirm, delay, is_caught_up, is_back) = each(
    (200ms, 49ms, true, true),
    (200ms, 50ms, true, false),
    (200ms, 199ms, true, false),
    (200ms, 200ms, false, false),
    (30ms, 29ms, true, true),
    (30ms, 30ms, false, false),
  )

  var rig = Rig(instant_rig(2, dead: [0, 1]).look(), 0, Timing { ..readme_timing, confirm })
  rig.set_aside(Set.of([0]))

  // Pack 1 keeps the round going, so the second copy is read too, and mustn't undo the first.
  for time in [delay, delay + 20ms] {
    Theater.inject(Reply { pack: 0, batch: 1, step: :roll_back }, time)
  }

  expect (catch_up(edit rig, [0, 1]).outcomes[0] is :caught_up) == is_caught_up
  expect rig.in_doubt().has(0) != is_caught_up and rig.aside().is_empty() == is_back
}
