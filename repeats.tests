// How messages are repeated, even on a link that's slow to send or has a short send queue.

import ./batch { Report }
import ./dimmer { Rig }
import ./helpers {
  catch_up, catch_up_outcomes, deafen, drop_after, instant_rig, outcomes_of, play, play_next, sent,
  set, span,
}
import ./link { Link, Step }
import ./look { PackId }
import ./theater { FakeLink, FakeTheater, Theater }

with Theater = FakeTheater(), Link = FakeLink {}

// Two cues are aborted by just the dead packs, which sets those aside, and the third skips them.
fn expect_to_get_past(edit rig: Rig, dead: [PackId]) {
  count = rig.look().size
  blocked = Report {
    batch: 1,
    decision: :aborted(Set.of(dead)),
    outcomes: outcomes_of(count, dead, :rolled_back),
  }

  expect play_next(edit rig) == blocked
  expect play_next(edit rig) == Report { ..blocked, batch: 2, newly_aside: Set.of(dead) }
  expect play_next(edit rig) == Report {
    batch: 3,
    decision: :committed,
    outcomes: outcomes_of(count, dead, :committed),
    skipped: Set.of(dead),
  }
}

test "on a link with a short queue, just the dead packs are missed and set aside" {
  dead = each(span(8, 31), span(0, 15), span(0, 7) + span(40, 47))
  Theater.limit_queue(16)
  var rig = instant_rig(48, dead, limit: 2)
  expect_to_get_past(edit rig, dead)
}

test "on a link with a short queue, one catch-up brings back the healthy packs behind dead ones" {
  dead = span(8, 31)
  Theater.limit_queue(16)
  var rig = instant_rig(48, dead, limit: 2)
  rig.set_aside(Set.of(span(8, 47)))
  expect catch_up(edit rig, span(8, 47)).outcomes == catch_up_outcomes(span(8, 47), dead)
  expect rig.aside() == Set.of(dead)
}

test "a cue still reaches every healthy pack if a dropped cue's rollback has just filled the queue" {
  dead = each(span(1, 47), span(0, 46), span(8, 31))
  Theater.limit_queue(16)
  var rig = instant_rig(48, dead, limit: 2)
  _ = drop_after(25ms, () => play_next(edit rig))
  expect play_next(edit rig).decision == :aborted(Set.of(dead))
}

type RigSize = Int where 2 <= it <= 64
type Spare = Int where 0 <= it <= 4

// Dead packs do the most harm side by side, so they're drawn in stretches.
data Stretch { start: u8, size: RigSize }
type Stretches = List<Stretch> where 1 <= it.size <= 3

test "whichever packs are dead, a queue for a quarter of the packs reaches the rest in every round" (
  count: RigSize,
  spare: Spare,
  stretches: Stretches,
  survivor: u8,
) {
  ids = span(0, count - 1)
  dead = ids.filter(id => {
    id != survivor % count
      and stretches.any(run => (Int(id) - run.start).floor_mod(count) < run.size)
  })

  Theater.limit_queue(count.ceil_div(4) + spare)

  // At first they only die once they've prepared, so that the commit has to get past them too.
  var rig = instant_rig(count, limit: 2)
  for id in dead { deafen(id, [:commit]) }
  expect play_next(edit rig).outcomes == outcomes_of(count, dead, :committed)

  rig = instant_rig(count, dead, limit: 2)
  if not dead.is_empty() { expect_to_get_past(edit rig, dead) }

  rig.set_aside(Set.of(ids))
  expect catch_up(edit rig, ids).outcomes == catch_up_outcomes(ids, dead)
  expect rig.aside() == Set.of(dead)
}

// When each send of this step began.
fn times_of(step: Step) -> List<MonotonicTime> {
  Theater.sends().filter(send => send.message.step == step).map(send => send.began)
}

test "slow repeats stop at the deadline, and don't hold up the rollback" {
  dead = span(1, 29)
  Theater.set_send_ms(1)
  var rig = instant_rig(30, dead, limit: 2)
  expect play_next(edit rig) == Report {
    batch: 1,
    decision: :aborted(Set.of(dead)),
    outcomes: outcomes_of(30, dead, :rolled_back),
  }

  (prepares, rollbacks) = (times_of(:prepare), times_of(:roll_back))
  expect prepares.all(time => time - prepares[0] < 50ms) and prepares.size == 40
  expect rollbacks[0] - prepares[0] == 50ms
  expect rollbacks.all(time => time - rollbacks[0] < 200ms)
}

test "every pack is sent its first message, even after the deadline" {
  Theater.set_send_ms(1)
  var rig = instant_rig(60, limit: 2)
  expect play_next(edit rig) == Report {
    batch: 1,
    decision: :aborted(Set.of(span(0, 59))),
    outcomes: outcomes_of(60, [], :rolled_back),
  }

  prepared = sent().filter(message => message.step is :prepare)
  expect prepared.map(message => message.pack) == span(0, 59) and rig.aside().is_empty()
  expect times_of(:prepare)[59] - times_of(:prepare)[0] == 59ms
}

// The packs that this step was sent to, with a list for each time at which any were.
fn bursts_of(step: Step) -> List<List<PackId>> {
  sends = Theater.sends().filter(send => send.message.step == step)
  sends.chunks_by(send => send.began).map(burst => burst.map(send => send.message.pack))
}

test "each burst of repeats starts a quarter further around, and the rollback starts afresh" {
  var rig = instant_rig(8, dead: [0, 1, 2, 4, 5, 6, 7])
  _ = play(edit rig, set(span(0, 7), 0, 200))

  bursts: List<List<PackId>> = [
    [0, 1, 2, 3, 4, 5, 6, 7],
    [2, 4, 5, 6, 7, 0, 1],
    [4, 5, 6, 7, 0, 1, 2],
    [6, 7, 0, 1, 2, 4, 5],
    [0, 1, 2, 4, 5, 6, 7],
  ]

  expect bursts_of(:prepare) == bursts
  expect bursts_of(:roll_back)[..2] == bursts[..2]
}
