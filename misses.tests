// How the limit on misses sets packs aside.

import ./batch { CatchUpReport, Outcome, Report }
import ./helpers {
  catch_up, catch_up_outcomes, dark_trio, instant, instant_rig, kill, miss_once, outcomes_of, play,
  repair, set, span, trio,
}
import ./link { Link }
import ./theater { FakeLink, FakeTheater, Pack, Theater }

with Theater = FakeTheater(), Link = FakeLink {}

test "a pack is set aside when its misses in a row reach the limit" {
  var rig = dark_trio()
  rig.set_miss_limit(2)
  expect miss_once(edit rig).newly_aside.is_empty()
  met = play(edit rig, set(trio, 0, 9))
  expect met.decision == :committed and met.newly_aside.is_empty()
  expect miss_once(edit rig).newly_aside.is_empty()
  expect miss_once(edit rig) == Report {
    batch: 4,
    decision: :aborted(Set.of([3])),
    outcomes: Map.of(trio, id => (id, Outcome.rolled_back)),
    newly_aside: Set.of([3]),
  }

  expect rig.aside() == Set.of([3]) and rig.in_doubt().is_empty() and rig.last_batch() == 4

  next = play(edit rig, set(trio, 0, 9))
  expect next.batch == 5 and next.decision == :committed and next.skipped == Set.of([3])
  expect next.newly_aside.is_empty() and rig.in_doubt() == Set.of([3])
}

test "a cue that no pack acknowledges sets none aside" {
  var rig = dark_trio()
  rig.set_miss_limit(1)
  for id in trio { kill(id) }
  expect play(edit rig, set(trio, 0, 9)).decision == :aborted(Set.of(trio))
  expect rig.in_doubt() == Set.of(trio) and rig.aside().is_empty()

  for id in trio { repair(id) }
  expect rig.catch_up(Set.of(trio)).batch == 2 and rig.in_doubt().is_empty()
}

test "a cue that only a skipped pack could have acknowledged changes no count" {
  var rig = dark_trio()
  rig.set_miss_limit(1)
  rig.set_aside(Set.of([1]))
  kill(3)
  expect play(edit rig, set([1, 3], 0, 9)).newly_aside.is_empty()
}

type Interlude = new_limit | catch_up | failed_catch_up | cue_without_it

test "a count is zeroed by setting the limit or by being caught up, and otherwise kept" {
  var rig = dark_trio()
  rig.set_miss_limit(2)
  _ = miss_once(edit rig)

  interlude = each(Interlude.all)
  if interlude is :failed_catch_up { kill(3) }
  match interlude {
    :new_limit => rig.set_miss_limit(2)
    :catch_up | :failed_catch_up => _ = rig.catch_up(Set.of([3]))
    :cue_without_it => _ = play(edit rig, set([1, 2], 0, 9))
  }

  expect miss_once(edit rig).newly_aside.is_empty() == (interlude is :new_limit | :catch_up)
}

test "the highest limit takes 255 misses, and without one no number of them is enough" {
  has_limit = each(true, false)
  var rig = dark_trio()
  rig.set_miss_limit(255)
  if not has_limit { rig.set_miss_limit(none) }
  for count in 1..=300 {
    _ = miss_once(edit rig)
    expect rig.aside().has(3) == (has_limit and count >= 255)
  }
}

test "a slow catch-up zeroes a count, so the limit takes two more cues" {
  var rig = instant_rig(3, limit: 2)
  Theater.install(2, Pack { ..instant, latency: 40ms })
  cue = set(span(0, 2), 0, 200)
  blocked = Report {
    batch: 1,
    decision: :aborted(Set.of([2])),
    outcomes: outcomes_of(3, [], :rolled_back),
  }

  expect play(edit rig, cue) == blocked
  expect catch_up(edit rig, [2]) == CatchUpReport { batch: 2, outcomes: catch_up_outcomes([2], []) }
  expect play(edit rig, cue) == Report { ..blocked, batch: 3 }
  expect play(edit rig, cue) == Report { ..blocked, batch: 4, newly_aside: Set.of([2]) }
}
