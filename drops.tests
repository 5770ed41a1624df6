// What a call leaves behind when the console drops its future.

import ./batch { Outcome }
import ./helpers {
  catch_up, dark_trio, deafen, drop_after, eager, instant, instant_rig, kill, miss_once, on_stage,
  play_next, set, span, steps_in, trio, trio_with,
}
import ./link { Link, Step }
import ./look { Level, PackId }
import ./theater { FakeLink, FakeTheater, Pack, Theater, idle_for, timed }

with Theater = FakeTheater(), Link = FakeLink {}

test "a cancel before the decision still sends the rollback, and after it the commit stands" {
  (cancel_after, level) = each((10ms, Level(0)), (30ms, Level(9)))
  var rig = trio_with(Pack { ..eager, latency: 10ms })
  (report, time) = timed(() => drop_after(cancel_after, () => rig.run(set(trio, 0, 9))))
  expect time == cancel_after and report.outcomes.get(3) == Outcome.uncertain

  idle_for(50ms)
  expect on_stage(trio) == [[level, 0], [level, 0], [level, 0]]
    and rig.look().values() == on_stage(trio)
}

test "a dropped cue leaves in doubt the packs that it names and that hadn't confirmed its ending" {
  // It's dropped while it prepares, while it rolls back or while it commits.
  (deaf_to, time, doubted): (List<Step>, Duration, List<PackId>) =
    each((Step.all, 10ms, [2, 3]), (Step.all, 60ms, [3]), ([Step.commit], 10ms, [3]))
  var rig = dark_trio()
  deafen(3, deaf_to)
  _ = drop_after(time, () => rig.run(set([2, 3], 0, 200)))
  expect rig.in_doubt() == Set.of(doubted)
}

test "a cue that's dropped while preparing sets no pack aside, and sends nothing to one that's aside" {
  var rig = dark_trio()
  rig.set_miss_limit(1)
  rig.set_aside(Set.of([3]))
  kill(2)
  _ = drop_after(10ms, () => rig.run(set(trio, 0, 50)))
  expect steps_in(1) == [(1, :prepare), (2, :prepare), (1, :roll_back), (2, :roll_back)]
  expect rig.in_doubt() == Set.of(trio) and rig.aside() == Set.of([3])
  expect rig.look().values() == [[0, 0], [0, 0], [0, 0]]
}

test "cues that are dropped while preparing never set a pack aside" {
  time = each(20ms, 49ms)
  var rig = instant_rig(3, dead: [2], limit: 2)
  for _ in 0..20 { _ = drop_after(time, () => play_next(edit rig)) }
  expect rig.last_batch() == 20 and rig.aside().is_empty()
}

test "a cue that's dropped in its last round adds to a count or zeroes it" {
  var rig = dark_trio()
  rig.set_miss_limit(2)
  _ = miss_once(edit rig)

  // Pack 3 has missed the prepare deadline by then, or has met it.
  has_missed = each(true, false)
  deafen(3, if has_missed { Step.all } else { [Step.commit] })
  _ = drop_after(60ms, () => rig.run(set(trio, 0, 50)))
  expect rig.aside().has(3) == has_missed
  expect miss_once(edit rig).newly_aside.is_empty()
}

test "a cue that's dropped during its commit zeroes a count" {
  var rig = instant_rig(3, limit: 2)
  deafen(2, [:prepare])
  expect play_next(edit rig).outcomes.get(2) == Outcome.rolled_back

  deafen(2, [:commit])
  _ = drop_after(100ms, () => play_next(edit rig))

  deafen(2, [:prepare])
  expect play_next(edit rig).decision == :aborted(Set.of([2])) and rig.aside().is_empty()
}

test "a console that drops slow cues gets past a dead pack" {
  var rig = instant_rig(3, dead: [2], limit: 2)
  _ = drop_after(100ms, () => play_next(edit rig))
  expect rig.aside().is_empty()
  _ = drop_after(100ms, () => play_next(edit rig))
  expect rig.aside() == Set.of([2]) and rig.in_doubt() == Set.of([2])

  report = drop_after(100ms, () => play_next(edit rig))
  expect report.batch == 3 and report.decision == :committed and report.skipped == Set.of([2])
}

test "a dropped catch-up still brings back the packs that had confirmed it" {
  var rig = dark_trio()
  rig.set_aside(Set.of([1, 3]))
  for id in [PackId(2), 3] { kill(id) }
  (_, time) = timed(() => drop_after(10ms, () => rig.catch_up(Set.of(trio))))
  expect time == 10ms and steps_in(1) == trio.map(id => (id, Step.roll_back))
  expect rig.aside() == Set.of([3]) and rig.in_doubt() == Set.of([2, 3])
}

test "a catch-up restores a pack whose one rollback after a drop was lost from a short queue" {
  Theater.limit_queue(16)
  ids = span(0, 47)
  var rig = instant_rig(48, dead: [47], is_eager: true)
  _ = drop_after(45ms, () => rig.run(set(ids, 0, 200)))
  idle_for(5ms)
  expect rig.in_doubt() == Set.of(ids) and Theater.pack(46).levels[0] == 200

  doubted = rig.in_doubt().keys()
  expect catch_up(edit rig, doubted).batch == 2
  expect on_stage(ids) == List.filled(48, instant.levels)
  expect rig.in_doubt() == Set.of([47]) and rig.aside().is_empty()
}
