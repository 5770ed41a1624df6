// How a cue leaves alone the packs that it doesn't change.

import ./batch { Decision, Outcome, Report }
import ./dimmer { Rig }
import ./helpers {
  catch_up, dark_trio, deafen, drop_after, kill, on_stage, play, repair, sent, sent_in, trio,
}
import ./link { BatchNumber, Link, Reply, Step }
import ./look { Channel, Cue, Level, PackId }
import ./theater { FakeLink, FakeTheater, Pack, Theater, timed }

with Theater = FakeTheater(), Link = FakeLink {}

// Gives packs 1, 2 and 3 these whole levels.
fn whole(looks: [[Level; 2]]) -> Cue {
  Map.of(trio, id => (id, Map.of_pairs([(0, looks[id - 1][0]), (1, looks[id - 1][1])])))
}

// Sets one channel of packs 1, 2 and 3 to these levels.
fn set_each(channel: Channel, levels: [Level; 3]) -> Cue {
  Map.of(trio, id => (id, Map.of_pairs([(channel, levels[id - 1])])))
}

fn report_of(batch: BatchNumber, decision: Decision, outcomes: [Outcome; 3]) -> Report {
  Report { batch, decision, outcomes: Map.of(trio, id => (id, outcomes[id - 1])) }
}

// All three packs have confirmed [100, 50] as batch 1, and "changes only" is on.
fn lit_rig() -> Rig {
  var rig = dark_trio()
  expect play(edit rig, whole([[100, 50]; 3])) == report_of(1, :committed, [:committed; 3])
  rig.set_changes_only(true)
  rig
}

// Each message of one batch, without its number.
fn levels_sent_in(batch: BatchNumber) -> List<(PackId, Step, List<Level>)> {
  sent_in(batch).map(message => (message.pack, message.step, message.levels))
}

test "a cue is sent to just the packs that it changes, until the switch is off again" {
  var rig = lit_rig()
  cue = whole([[120, 50], [100, 50], [100, 50]])
  expect play(edit rig, cue) == report_of(2, :committed, [:committed, :unchanged, :unchanged])
  expect levels_sent_in(2) == [(1, :prepare, [120, 50]), (1, :commit, [120, 50])]

  expect play(edit rig, cue) == report_of(3, :committed, [:unchanged; 3]) and sent_in(3).is_empty()

  rig.set_changes_only(false)
  expect play(edit rig, cue) == report_of(4, :committed, [:committed; 3]) and sent_in(4).size == 6
}

test "a dead pack doesn't hold up a cue that leaves it alone, and a catch-up is still sent" {
  var rig = lit_rig()
  kill(3)
  (report, time) = timed(() => rig.run(set_each(0, [0, 0, 100])))
  expect report == report_of(2, :committed, [:committed, :committed, :unchanged])
  expect sent_in(2).size == 4 and time == 4ms

  caught = rig.catch_up(Set.of([1]))
  expect caught.batch == 3 and caught.outcomes == Map.of_pairs([(1, :caught_up)])
  expect levels_sent_in(3) == [(1, :roll_back, [0, 50])]
}

test "a pack that's left alone is unchanged in an aborted batch too" {
  var rig = lit_rig()
  kill(3)
  var cue = set_each(1, [0; 3])
  cue[2] = Map()
  expect play(edit rig, cue)
    == report_of(2, :aborted(Set.of([3])), [:rolled_back, :unchanged, :uncertain])
  expect sent_in(2).all(message => message.pack != 2)
  expect rig.look().values() == [[100, 50], [100, 50], [100, 50]]
}

test "a pack that's left alone doesn't count as having acknowledged the prepare" {
  var rig = lit_rig()
  rig.set_miss_limit(1)
  kill(3)
  expect play(edit rig, set_each(0, [100, 100, 0]))
    == report_of(2, :aborted(Set.of([3])), [:unchanged, :unchanged, :uncertain])
  expect rig.aside().is_empty()
}

test "a pack that's left alone keeps its count of misses" {
  var rig = lit_rig()
  rig.set_miss_limit(2)
  deafen(3, [:prepare])
  blocked = report_of(2, :aborted(Set.of([3])), [:rolled_back; 3])
  expect play(edit rig, set_each(0, [10; 3])) == blocked
  expect play(edit rig, set_each(0, [100; 3])) == report_of(3, :committed, [:unchanged; 3])
  expect play(edit rig, set_each(0, [10; 3]))
    == Report { ..blocked, batch: 4, newly_aside: Set.of([3]) }
}

test "a drop neither sends to a pack that's left alone nor puts it in doubt" {
  var rig = lit_rig()
  kill(3)
  _ = drop_after(10ms, () => rig.run(set_each(0, [0, 100, 0])))
  expect levels_sent_in(2) == [
    (1, :prepare, [0, 50]),
    (3, :prepare, [0, 50]),
    (1, :roll_back, [100, 50]),
    (3, :roll_back, [100, 50]),
  ]
  expect rig.in_doubt() == Set.of([1, 3])
}

test "a pack that's aside is still skipped, and a cue that doesn't fit is still refused" {
  var rig = lit_rig()
  rig.set_aside(Set.of([3]))
  expect play(edit rig, whole([[100, 50]; 3])) == Report {
    ..report_of(2, :committed, [:unchanged, :unchanged, :uncertain]),
    skipped: Set.of([3]),
  }

  expect sent_in(2).is_empty()

  expect rig.run(Map.of_pairs([(1, Map.of_pairs([(2, 0)]))])) fails :unknown_channel(1, 2)
  expect rig.last_batch() == 2
}

test "a pack that missed a commit isn't left alone when the cue is run again" {
  var rig = lit_rig()
  deafen(3, [:commit])
  blackout = set_each(0, [0; 3])
  expect play(edit rig, blackout) == report_of(2, :committed, [:committed, :committed, :uncertain])
  expect Theater.pack(3).levels == [100, 50]

  repair(3)
  expect play(edit rig, blackout) == report_of(3, :committed, [:unchanged, :unchanged, :committed])
  expect Theater.pack(3).levels == [0, 50] and rig.in_doubt().is_empty()
  expect play(edit rig, blackout) == report_of(4, :committed, [:unchanged; 3])
}

test "a pack is left alone after a catch-up only if it confirmed it" {
  var rig = lit_rig()
  rig.set_aside(Set.of([2]))
  _ = play(edit rig, set_each(0, [100, 7, 100]))
  kill(3)
  _ = catch_up(edit rig, [2, 3])
  expect play(edit rig, set_each(0, [100, 7, 100]))
    == report_of(4, :aborted(Set.of([3])), [:unchanged, :unchanged, :uncertain])
}

test "a new rig leaves no pack alone until it has confirmed a batch, whatever look it was given" {
  var rig = dark_trio(last_batch: each(0, 41))
  for id in trio { Theater.install(id, Pack { levels: [255, 255] }) }
  rig.set_changes_only(true)
  _ = play(edit rig, Map.of_pairs([(1, Map())]))
  expect play(edit rig, set_each(0, [0; 3]))
    == report_of(rig.last_batch(), :committed, [:unchanged, :committed, :committed])
  expect on_stage(trio) == [[0, 0], [0, 0], [0, 0]]
}

test "a pack that's left alone can't answer its way into the batch" {
  var rig = lit_rig()
  rig.set_miss_limit(1)
  kill(3)
  for step in Step.all {
    Theater.inject(Reply { pack: 2, batch: 2, step }, each(1ms, 60ms))
  }

  expect play(edit rig, set_each(0, [100, 100, 0]))
    == report_of(2, :aborted(Set.of([3])), [:unchanged, :unchanged, :uncertain])
}

test "switching sends nothing, and keeps the rig's levels, number, standings and counts" {
  var rig = lit_rig()
  rig.set_miss_limit(2)
  rig.set_aside(Set.of([2]))
  kill(3)
  _ = play(edit rig, set_each(0, [0; 3]))

  (look, sent_before) = (rig.look(), sent())
  for is_on in [true, false, false, true] { rig.set_changes_only(is_on) }
  expect sent() == sent_before and rig.look() == look and rig.last_batch() == 2
  expect rig.aside() == Set.of([2]) and rig.in_doubt() == Set.of([2, 3])
  expect play(edit rig, set_each(0, [0; 3])).newly_aside == Set.of([3])
}
