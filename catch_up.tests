// How a catch-up brings packs to the rig's levels, and back into service.

import ./batch { CatchUpReport, Report }
import ./dead_packs { change_a_pack_that_is_aside }
import ./dimmer { Rig }
import ./helpers {
  catch_up, catch_up_outcomes, dark_trio, instant, instant_rig, kill, on_stage, outcomes_of, play,
  play_next, readme_timing, repair, sent, sent_in, set, span, steps_in, test_timing,
}
import ./link { Link, Message, Reply }
import ./look { Level }
import ./round { Timing }
import ./theater { FakeLink, FakeTheater, Pack, Theater, timed }

with Theater = FakeTheater(), Link = FakeLink {}

test "a repaired pack is caught up to the rig's levels, though another is still dead" {
  var rig = change_a_pack_that_is_aside()
  look = rig.look()
  repair(3)
  (report, time) = timed(() => rig.catch_up(Set.of([2, 3])))
  expect report
    == CatchUpReport { batch: 6, outcomes: Map.of_pairs([(2, :uncertain), (3, :caught_up)]) }

  to_dead = Message { pack: 2, batch: 6, step: :roll_back, levels: [0, 0] }
  to_repaired = Message { pack: 3, batch: 6, step: :roll_back, levels: [0, 90] }
  expect sent_in(6) == [to_dead, to_repaired, to_dead, to_dead, to_dead, to_dead]
  expect time == test_timing.confirm and Theater.pack(3).levels == [0, 90] and rig.look() == look
  expect rig.aside().is_empty() and rig.in_doubt() == Set.of([2])

  _ = play(edit rig, set([3], 0, 1))
  expect steps_in(7) == [(3, :prepare), (3, :commit)]
}

test "a pack stays aside until it confirms the very catch-up that's running" {
  var rig = dark_trio()
  rig.set_aside(Set.of([3]))
  kill(3)
  first = rig.catch_up(Set.of([3]))
  Theater.inject(Reply { pack: 3, batch: 1, step: :roll_back }, 10ms)
  second = rig.catch_up(Set.of([3]))

  expect first == CatchUpReport { batch: 1, outcomes: Map.of_pairs([(3, :uncertain)]) }
  expect second == CatchUpReport { ..first, batch: 2 }
  expect rig.aside() == Set.of([3]) and rig.in_doubt() == Set.of([3])
}

test "a pack that's too slow for any cue is caught up, but stays aside until it's repaired" {
  var rig = instant_rig(3, limit: 2)
  Theater.install(2, Pack { ..instant, latency: 40ms })
  caught_up = catch_up_outcomes([2], [])
  expect catch_up(edit rig, [2]).outcomes == caught_up and rig.aside().is_empty()

  blocked = Report {
    batch: 2,
    decision: :aborted(Set.of([2])),
    outcomes: outcomes_of(3, [], :rolled_back),
  }

  expect play_next(edit rig) == blocked
  expect play_next(edit rig) == Report { ..blocked, batch: 3, newly_aside: Set.of([2]) }

  expect catch_up(edit rig, [2]).outcomes == caught_up
  expect rig.aside() == Set.of([2]) and rig.in_doubt().is_empty()

  past = play_next(edit rig)
  expect past.batch == 5 and past.decision == :committed and past.skipped == Set.of([2])

  Theater.install(2, Pack { ..Theater.pack(2), latency: 0s })
  expect catch_up(edit rig, [2]).outcomes == caught_up and rig.aside().is_empty()
  expect Theater.pack(2).levels == [Level(5)] + List.filled(11, Level(0))
}

test "a pack returns to service if it confirms before both deadlines, and not at either" {
  (confirm, delay, is_caught_up, is_back) = each(
    (200ms, 49ms, true, true),
    (200ms, 50ms, true, false),
    (200ms, 199ms, true, false),
    (200ms, 200ms, false, false),
    (30ms, 29ms, true, true),
    (30ms, 30ms, false, false),
  )

  var rig = Rig(instant_rig(2, dead: [0, 1]).look(), 0, Timing { ..readme_timing, confirm })
  rig.set_aside(Set.of([0]))

  // Pack 1 keeps the round going, so the second copy is read too, and mustn't undo the first.
  for time in [delay, delay + 20ms] {
    Theater.inject(Reply { pack: 0, batch: 1, step: :roll_back }, time)
  }

  expect (catch_up(edit rig, [0, 1]).outcomes[0] is :caught_up) == is_caught_up
  expect rig.in_doubt().has(0) != is_caught_up and rig.aside().is_empty() == is_back
}

test "an empty catch-up uses up a number, and one with no number left changes nothing" {
  var rig = dark_trio(last_batch: u64.max_value() - 1)
  rig.set_aside(Set.of([3]))
  expect rig.catch_up(Set()) == CatchUpReport { batch: u64.max_value(), outcomes: Map() }
  expect rig.catch_up(Set.of([3])) fails :out_of_batch_numbers
  expect sent().is_empty() and rig.aside() == Set.of([3]) and rig.in_doubt().is_empty()
}

test "after a restart in the middle of a batch, no pack is in doubt, and a catch-up mends the stage" {
  ids = span(0, 2)
  look = instant_rig(3, is_eager: true).look()
  for id in span(0, 1) {
    levels = [Level(200)] + instant.levels[1..]
    Theater.install(id, Pack { ..Theater.pack(id), levels, batch: 1, step: :prepare })
  }

  var rig = Rig(look, 1, readme_timing)
  expect rig.in_doubt().is_empty()
  expect catch_up(edit rig, ids) == CatchUpReport { batch: 2, outcomes: catch_up_outcomes(ids, []) }
  expect on_stage(ids) == List.filled(3, instant.levels)
}
