// How a show carries on past a dead pack, and gets it back.

import ./batch { CatchUpReport, Outcome, Report }
import ./dimmer { Rig }
import ./helpers {
  dark_trio, deafen, drop_after, kill, play, repair, sent, sent_in, set, steps_in, test_timing,
  trio,
}
import ./link { Link, Message, Reply, Step }
import ./look { PackId }
import ./theater { FakeLink, FakeTheater, Theater, timed }

with Theater = FakeTheater(), Link = FakeLink {}

test "a pack is in doubt from an uncertain outcome until it next confirms one" {
  var rig = dark_trio()
  expect rig.in_doubt().is_empty()

  deafen(3, each([Step.commit], Step.all))
  _ = play(edit rig, set(trio, 0, 200))
  expect rig.in_doubt() == Set.of([3])

  _ = play(edit rig, set([1, 2], 0, 100))
  expect rig.in_doubt() == Set.of([3])

  // A rollback settles it as well as a commit does.
  deafen(3, each([], [Step.prepare]))
  _ = play(edit rig, set(trio, 0, 50))
  expect rig.in_doubt().is_empty()
}

test "a dropped cue leaves in doubt the packs that it names and that hadn't confirmed its ending" {
  // It's dropped while it prepares, while it rolls back or while it commits.
  (deaf_to, time, doubted): (List<Step>, Duration, List<PackId>) =
    each((Step.all, 10ms, [2, 3]), (Step.all, 60ms, [3]), ([Step.commit], 10ms, [3]))
  var rig = dark_trio()
  deafen(3, deaf_to)
  _ = drop_after(time, () => rig.run(set([2, 3], 0, 200)))
  expect rig.in_doubt() == Set.of(doubted)
}

// Leaves the rig after batch 3, with pack 3 dead and aside.
fn black_out_past_a_dead_pack() -> Rig {
  var rig = dark_trio()
  expect play(edit rig, set(trio, 0, 200)).decision == :committed

  kill(3)
  blocked = play(edit rig, set(trio, 0, 0))
  expect blocked.batch == 2 and blocked.decision == :aborted(Set.of([3]))
  expect blocked.outcomes.get(3) == Outcome.uncertain
  expect rig.in_doubt() == Set.of([3]) and rig.aside().is_empty()

  rig.set_aside(Set.of([3]))
  (report, time) = timed(() => rig.run(set(trio, 0, 0)))
  expect report == Report {
    batch: 3,
    decision: :committed,
    outcomes: Map.of_pairs([(1, :committed), (2, :committed), (3, :uncertain)]),
    skipped: Set.of([3]),
  }

  expect steps_in(3) == [(1, :prepare), (2, :prepare), (1, :commit), (2, :commit)] and time == 4ms
  expect rig.look().values() == [[0, 0], [0, 0], [0, 0]]
  rig
}

test "a blackout gets past a dead pack once that's set aside" { _ = black_out_past_a_dead_pack() }

// Goes on to batch 5, by which pack 2 is dead too.
fn change_a_pack_that_is_aside() -> Rig {
  var rig = black_out_past_a_dead_pack()
  (alone, time) = timed(() => rig.run(set([3], 1, 90)))
  expect alone.batch == 4 and alone.decision == :committed and steps_in(4).is_empty() and time == 0s

  kill(2)
  expect play(edit rig, set(trio, 1, 10)) == Report {
    batch: 5,
    decision: :aborted(Set.of([2])),
    outcomes: Map.of_pairs([(1, :rolled_back), (2, :uncertain), (3, :uncertain)]),
    skipped: Set.of([3]),
  }

  expect steps_in(5).all(((pack, _)) => pack != 3)
  expect rig.in_doubt() == Set.of([2, 3]) and rig.look().values() == [[0, 0], [0, 0], [0, 90]]
  rig
}

test "the rig keeps a skipped pack's levels from a committed cue, and not from an aborted one" {
  _ = change_a_pack_that_is_aside()
}

test "setting a pack aside, even twice, sends nothing, uses no number and raises no doubt" {
  var rig = dark_trio()
  for _ in 0..2 { rig.set_aside(Set.of([3])) }
  expect rig.aside() == Set.of([3]) and rig.in_doubt().is_empty()
  expect rig.last_batch() == 0 and sent().is_empty()

  // Only a cue that names it skips it.
  expect play(edit rig, set([1, 2], 0, 9)).skipped.is_empty() and rig.in_doubt().is_empty()
}

test "a call that names an unknown pack or channel is refused whole" {
  var rig = dark_trio()
  expect rig.set_aside(Set.of([2, 9])) fails :unknown_pack(9)
  expect rig.aside().is_empty()
  expect rig.catch_up(Set.of([1, 9])) fails :unknown_pack(9)

  rig.set_aside(Set.of([3]))
  expect rig.run(set([3], 2, 1)) fails :unknown_channel(3, 2)
  expect sent().is_empty() and rig.in_doubt().is_empty() and rig.last_batch() == 0
}

test "a repaired pack is caught up to the rig's levels, though another is still dead" {
  var rig = change_a_pack_that_is_aside()
  look = rig.look()
  repair(3)
  (report, time) = timed(() => rig.catch_up(Set.of([2, 3])))
  expect report
    == CatchUpReport { batch: 6, outcomes: Map.of_pairs([(2, :uncertain), (3, :caught_up)]) }

  to_dead = Message { pack: 2, batch: 6, step: :roll_back, levels: [0, 0] }
  to_repaired = Message { pack: 3, batch: 6, step: :roll_back, levels: [0, 90] }
  expect sent_in(6) == [to_dead, to_repaired, to_dead, to_dead, to_dead, to_dead]
  expect time == test_timing.confirm and Theater.pack(3).levels == [0, 90] and rig.look() == look
  expect rig.aside().is_empty() and rig.in_doubt() == Set.of([2])

  _ = play(edit rig, set([3], 0, 1))
  expect steps_in(7) == [(3, :prepare), (3, :commit)]
}

test "a pack stays aside until it confirms the very catch-up that's running" {
  var rig = dark_trio()
  rig.set_aside(Set.of([3]))
  kill(3)
  first = rig.catch_up(Set.of([3]))
  Theater.inject(Reply { pack: 3, batch: 1, step: :roll_back }, 10ms)
  second = rig.catch_up(Set.of([3]))

  expect first == CatchUpReport { batch: 1, outcomes: Map.of_pairs([(3, :uncertain)]) }
  expect second == CatchUpReport { ..first, batch: 2 }
  expect rig.aside() == Set.of([3]) and rig.in_doubt() == Set.of([3])
}

test "a pack that's aside can't answer its way into a batch that leaves it out" {
  var rig = dark_trio()
  rig.set_aside(Set.of([3]))
  for step in Step.all { Theater.inject(Reply { pack: 3, batch: 1, step }, 1ms) }
  expect play(edit rig, set(trio, 0, 9)).outcomes.get(3) == Outcome.uncertain

  Theater.inject(Reply { pack: 3, batch: 2, step: :roll_back }, 1ms)
  expect rig.catch_up(Set.of([1])).outcomes.keys() == [1]
  expect rig.aside() == Set.of([3]) and rig.in_doubt() == Set.of([3])
}

test "a dropped catch-up still brings back the packs that had confirmed it" {
  var rig = dark_trio()
  rig.set_aside(Set.of([1, 3]))
  for id in [PackId(2), 3] { kill(id) }
  (_, time) = timed(() => drop_after(10ms, () => rig.catch_up(Set.of(trio))))
  expect time == 10ms and steps_in(1) == trio.map(id => (id, Step.roll_back))
  expect rig.aside() == Set.of([3]) and rig.in_doubt() == Set.of([2, 3])
}

test "an empty catch-up uses up a number, and one with no number left changes nothing" {
  var rig = dark_trio(last_batch: u64.max_value() - 1)
  rig.set_aside(Set.of([3]))
  expect rig.catch_up(Set()) == CatchUpReport { batch: u64.max_value(), outcomes: Map() }
  expect rig.catch_up(Set.of([3])) fails :out_of_batch_numbers
  expect sent().is_empty() and rig.aside() == Set.of([3]) and rig.in_doubt().is_empty()
}

// Plays a cue of all three packs, in which pack 3 misses the prepare but confirms the rollback.
fn miss_once(edit rig: Rig) -> Report {
  deafen(3, [:prepare])
  report = play(edit rig, set(trio, 0, 9))
  repair(3)
  report
}

test "a pack is set aside when its misses in a row reach the limit" {
  var rig = dark_trio()
  rig.set_miss_limit(2)
  expect miss_once(edit rig).newly_aside.is_empty()
  met = play(edit rig, set(trio, 0, 9))
  expect met.decision == :committed and met.newly_aside.is_empty()
  expect miss_once(edit rig).newly_aside.is_empty()
  expect miss_once(edit rig) == Report {
    batch: 4,
    decision: :aborted(Set.of([3])),
    outcomes: Map.of(trio, id => (id, Outcome.rolled_back)),
    newly_aside: Set.of([3]),
  }

  expect rig.aside() == Set.of([3]) and rig.in_doubt().is_empty() and rig.last_batch() == 4

  next = play(edit rig, set(trio, 0, 9))
  expect next.batch == 5 and next.decision == :committed and next.skipped == Set.of([3])
  expect next.newly_aside.is_empty() and rig.in_doubt() == Set.of([3])
}

test "a cue that no pack acknowledges sets none aside" {
  var rig = dark_trio()
  rig.set_miss_limit(1)
  for id in trio { kill(id) }
  expect play(edit rig, set(trio, 0, 9)).decision == :aborted(Set.of(trio))
  expect rig.in_doubt() == Set.of(trio) and rig.aside().is_empty()

  for id in trio { repair(id) }
  expect rig.catch_up(Set.of(trio)).batch == 2 and rig.in_doubt().is_empty()
}

test "a cue that's dropped while preparing sets no pack aside, and sends nothing to one that's aside" {
  var rig = dark_trio()
  rig.set_miss_limit(1)
  rig.set_aside(Set.of([3]))
  kill(2)
  _ = drop_after(10ms, () => rig.run(set(trio, 0, 50)))
  expect steps_in(1) == [(1, :prepare), (2, :prepare), (1, :roll_back), (2, :roll_back)]
  expect rig.in_doubt() == Set.of(trio) and rig.aside() == Set.of([3])
  expect rig.look().values() == [[0, 0], [0, 0], [0, 0]]
}

test "a cue that's dropped in its last round adds to a count or zeroes it" {
  var rig = dark_trio()
  rig.set_miss_limit(2)
  _ = miss_once(edit rig)

  // Pack 3 has missed the prepare deadline by then, or has met it.
  has_missed = each(true, false)
  deafen(3, if has_missed { Step.all } else { [Step.commit] })
  _ = drop_after(60ms, () => rig.run(set(trio, 0, 50)))
  expect rig.aside().has(3) == has_missed
  expect miss_once(edit rig).newly_aside.is_empty()
}

test "a cue that only a skipped pack could have acknowledged changes no count" {
  var rig = dark_trio()
  rig.set_miss_limit(1)
  rig.set_aside(Set.of([1]))
  kill(3)
  expect play(edit rig, set([1, 3], 0, 9)).newly_aside.is_empty()
}

type Interlude = new_limit | catch_up | failed_catch_up | cue_without_it

test "a count is zeroed by setting the limit or by being caught up, and otherwise kept" {
  var rig = dark_trio()
  rig.set_miss_limit(2)
  _ = miss_once(edit rig)

  interlude = each(Interlude.all)
  if interlude is :failed_catch_up { kill(3) }
  match interlude {
    :new_limit => rig.set_miss_limit(2)
    :catch_up | :failed_catch_up => _ = rig.catch_up(Set.of([3]))
    :cue_without_it => _ = play(edit rig, set([1, 2], 0, 9))
  }

  expect miss_once(edit rig).newly_aside.is_empty() == (interlude is :new_limit | :catch_up)
}

test "the highest limit takes 255 misses, and without one no number of them is enough" {
  has_limit = each(true, false)
  var rig = dark_trio()
  rig.set_miss_limit(255)
  if not has_limit { rig.set_miss_limit(none) }
  for count in 1..=300 {
    _ = miss_once(edit rig)
    expect rig.aside().has(3) == (has_limit and count >= 255)
  }
}
