// How a show carries on past a dead pack, which is in doubt and can be set aside.

import ./batch { Outcome, Report }
import ./dimmer { Rig }
import ./helpers { dark_trio, deafen, kill, play, sent, set, steps_in, trio }
import ./link { Link, Reply, Step }
import ./theater { FakeLink, FakeTheater, Theater, timed }

with Theater = FakeTheater(), Link = FakeLink {}

test "a pack is in doubt from an uncertain outcome until it next confirms one" {
  var rig = dark_trio()
  expect rig.in_doubt().is_empty()

  deafen(3, each([Step.commit], Step.all))
  _ = play(edit rig, set(trio, 0, 200))
  expect rig.in_doubt() == Set.of([3])

  _ = play(edit rig, set([1, 2], 0, 100))
  expect rig.in_doubt() == Set.of([3])

  // A rollback settles it as well as a commit does.
  deafen(3, each([], [Step.prepare]))
  _ = play(edit rig, set(trio, 0, 50))
  expect rig.in_doubt().is_empty()
}

// Leaves the rig after batch 3, with pack 3 dead and aside.
fn black_out_past_a_dead_pack() -> Rig {
  var rig = dark_trio()
  expect play(edit rig, set(trio, 0, 200)).decision == :committed

  kill(3)
  blocked = play(edit rig, set(trio, 0, 0))
  expect blocked.batch == 2 and blocked.decision == :aborted(Set.of([3]))
  expect blocked.outcomes.get(3) == Outcome.uncertain
  expect rig.in_doubt() == Set.of([3]) and rig.aside().is_empty()

  rig.set_aside(Set.of([3]))
  (report, time) = timed(() => rig.run(set(trio, 0, 0)))
  expect report == Report {
    batch: 3,
    decision: :committed,
    outcomes: Map.of_pairs([(1, :committed), (2, :committed), (3, :uncertain)]),
    skipped: Set.of([3]),
  }

  expect steps_in(3) == [(1, :prepare), (2, :prepare), (1, :commit), (2, :commit)] and time == 4ms
  expect rig.look().values() == [[0, 0], [0, 0], [0, 0]]
  rig
}

test "a blackout gets past a dead pack once that's set aside" { _ = black_out_past_a_dead_pack() }

// Goes on to batch 5, by which pack 2 is dead too.
pub fn change_a_pack_that_is_aside() -> Rig {
  var rig = black_out_past_a_dead_pack()
  (alone, time) = timed(() => rig.run(set([3], 1, 90)))
  expect alone.batch == 4 and alone.decision == :committed and steps_in(4).is_empty() and time == 0s

  kill(2)
  expect play(edit rig, set(trio, 1, 10)) == Report {
    batch: 5,
    decision: :aborted(Set.of([2])),
    outcomes: Map.of_pairs([(1, :rolled_back), (2, :uncertain), (3, :uncertain)]),
    skipped: Set.of([3]),
  }

  expect steps_in(5).all(((pack, _)) => pack != 3)
  expect rig.in_doubt() == Set.of([2, 3]) and rig.look().values() == [[0, 0], [0, 0], [0, 90]]
  rig
}

test "the rig keeps a skipped pack's levels from a committed cue, and not from an aborted one" {
  _ = change_a_pack_that_is_aside()
}

test "setting a pack aside, even twice, sends nothing, uses no number and raises no doubt" {
  var rig = dark_trio()
  for _ in 0..2 { rig.set_aside(Set.of([3])) }
  expect rig.aside() == Set.of([3]) and rig.in_doubt().is_empty()
  expect rig.last_batch() == 0 and sent().is_empty()

  // Only a cue that names it skips it.
  expect play(edit rig, set([1, 2], 0, 9)).skipped.is_empty() and rig.in_doubt().is_empty()
}

test "a call that names an unknown pack or channel is refused whole" {
  var rig = dark_trio()
  expect rig.set_aside(Set.of([2, 9])) fails :unknown_pack(9)
  expect rig.aside().is_empty()
  expect rig.catch_up(Set.of([1, 9])) fails :unknown_pack(9)

  rig.set_aside(Set.of([3]))
  expect rig.run(set([3], 2, 1)) fails :unknown_channel(3, 2)
  expect sent().is_empty() and rig.in_doubt().is_empty() and rig.last_batch() == 0
}

test "a pack that's aside can't answer its way into a batch that leaves it out" {
  var rig = dark_trio()
  rig.set_aside(Set.of([3]))
  for step in Step.all { Theater.inject(Reply { pack: 3, batch: 1, step }, 1ms) }
  expect play(edit rig, set(trio, 0, 9)).outcomes.get(3) == Outcome.uncertain

  Theater.inject(Reply { pack: 3, batch: 2, step: :roll_back }, 1ms)
  expect rig.catch_up(Set.of([1])).outcomes.keys() == [1]
  expect rig.aside() == Set.of([3]) and rig.in_doubt() == Set.of([3])
}
