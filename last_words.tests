// Breaks the link partway through a cue or a catch-up, and looks at what the packs are left with.

import sim
import tasks
import ./dimmer { Rig }
import ./helpers {
  catch_up, instant, instant_rig, on_stage, readme_timing, sent, set, span, test_timing, trio,
}
import ./link { BatchNumber, Link, Message, Step }
import ./look { Level, PackId }
import ./theater { FakeLink, FakeTheater, Pack, Theater, idle_for }

with Theater = FakeTheater(), Link = FakeLink {}

// Sets channel 0 of every pack from a new rig, and returns false if the call was stopped.
fn run_cue(last_batch: BatchNumber, level: Level, aside: [PackId] = []) -> Bool {
  _ = tasks.isolated(() => {
    var rig = Rig(Map.of(trio, id => (id, [0, Level(id)])), last_batch, test_timing)
    rig.set_aside(Set.of(aside))
    rig.run(set(trio, 0, level))
  }) catch tasks.StopReport(_) {
    return false
  }

  true
}

fn expect_all_at(batch: BatchNumber, step: Step, level: Level) {
  idle_for(10ms)
  for id in trio {
    pack = Theater.pack(id)
    expect (pack.batch, pack.step, pack.levels) == (batch, step, [level, Level(id)])
  }
}

fn set_up(last_batch: BatchNumber, is_third_mute: Bool) {
  sim.set_max_delay(0ms)
  sim.allow_panics(1)
  for id in trio {
    is_mute = is_third_mute and id == 3
    Theater.install(id, Pack {
      levels: [0, Level(id)],
      is_eager: id != 2,
      is_mute,
      batch: last_batch,
    })
  }
}

const last_batches: List<BatchNumber> = [0, 1, 41, 1 << 32, u64.max_value() - 2]

test "whichever call breaks, every pack ends the batch the same way, and takes the next one" {
  last_batch = each(last_batches)
  set_up(last_batch, is_third_mute: false)

  // Each of the two rounds has three sends, and then three receives.
  good_calls = each(0..12)
  Theater.break_after(good_calls)
  expect not run_cue(last_batch, 9)
  (step, level): (Step, Level) = if good_calls < 6 { (:roll_back, 0) } else { (:commit, 9) }
  expect_all_at(last_batch + 1, step, level)

  expect run_cue(last_batch + 1, 200)
  expect_all_at(last_batch + 2, :commit, 200)
}

test "whichever call breaks in a batch that can't commit, every pack is rolled back" {
  last_batch = each(last_batches)
  set_up(last_batch, is_third_mute: true)

  // With its resends, the prepare round makes 10 calls, and the rollback 14.
  good_calls = each(0..=24)
  Theater.break_after(good_calls)
  expect run_cue(last_batch, 9) == (good_calls == 24)
  expect_all_at(last_batch + 1, :roll_back, 0)
}

test "whichever call breaks in a cue, a pack that's aside is sent nothing" {
  set_up(0, is_third_mute: false)
  good_calls = each(0..8)
  Theater.break_after(good_calls)
  expect not run_cue(0, 9, aside: [2])

  idle_for(10ms)
  level: Level = if good_calls < 4 { 0 } else { 9 }
  expect on_stage(trio) == [[level, 1], [0, 2], [level, 3]]
  expect sent().all(message => message.pack != 2)
}

test "whichever call breaks in a cue, a pack that's left alone is sent nothing" {
  set_up(0, is_third_mute: false)
  good_calls = each(0..8)
  expect tasks.isolated(() => {
    var rig = Rig(Map.of(trio, id => (id, [0, Level(id)])), 0, test_timing)
    rig.set_changes_only(true)
    _ = rig.catch_up(Set.of(trio))
    Theater.break_after(good_calls)
    rig.run(Map.of(trio, id => (id, Map.of_pairs([(0, if id == 2 { 0 } else { 9 })]))))
  }) fails tasks.StopReport { .. }

  idle_for(10ms)
  level: Level = if good_calls < 4 { 0 } else { 9 }
  expect on_stage(trio) == [[level, 1], [0, 2], [level, 3]]
  expect sent().all(message => message.batch == 1 or message.pack != 2)
}

test "whichever call breaks in a catch-up, just its own packs are sent the rig's levels" {
  last_batch = each(last_batches)
  set_up(last_batch, is_third_mute: false)
  Theater.break_after(each(0..4))
  expect tasks.isolated(() => {
    var rig = Rig(Map.of(trio, id => (id, [7, Level(id)])), last_batch, test_timing)
    rig.set_aside(Set.of([2, 3]))
    rig.catch_up(Set.of([1, 3]))
  }) fails tasks.StopReport { .. }

  idle_for(10ms)
  expect on_stage(trio) == [[7, 1], [0, 2], [7, 3]]
  expect sent().all(message => {
    message.pack != 2 and message.batch == last_batch + 1 and message.step is :roll_back
  })
}

test "the last messages go out even after the deadline" {
  sim.allow_panics(1)
  Theater.set_send_ms(150)
  Theater.break_after(2)
  expect tasks.isolated(() => {
    var rig = instant_rig(3)
    catch_up(edit rig, span(0, 2))
  }) fails tasks.StopReport { .. }

  // The third send is the one that breaks, and the last messages follow in any order.
  rollbacks =
    span(0, 2).map(pack => Message { pack, batch: 1, step: :roll_back, levels: instant.levels })
  expect sent()[..3] == rollbacks and sent()[3..].sorted_by(message => message.pack) == rollbacks
  expect Theater.sends()[2].began - Theater.sends()[0].began > readme_timing.confirm
}
