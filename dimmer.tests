// Whole cues, on packs that are all in service.

import ./batch { Outcome }
import ./helpers {
  dark, deafen, eager, new_rig, on_stage, play, readme_timing, sent, set, span, test_timing, trio,
  trio_with,
}
import ./link { Link, Message, Reply, Step }
import ./look { Level }
import ./theater { FakeLink, FakeTheater, Pack, Theater, idle_for, timed }

with Theater = FakeTheater(), Link = FakeLink {}

test "a batch that every pack prepares is committed" {
  var rig = trio_with(dark)
  (report, time) = timed(() => rig.run(set(trio, 1, 255)))
  expect report.batch == 1 and report.decision == :committed and time == 4ms
  expect report.outcomes.values() == [:committed, :committed, :committed]
  expect on_stage(trio) == [[0, 255], [0, 255], [0, 255]] and rig.look().values() == on_stage(trio)
}

test "a cue that goes well sends each pack one prepare and one commit" {
  var rig = trio_with(dark)
  _ = play(edit rig, set(trio, 1, 255))
  expect sent().map(message => (message.step, message.pack))
    == [(:prepare, 1), (:prepare, 2), (:prepare, 3), (:commit, 1), (:commit, 2), (:commit, 3)]
}

test "a cue of hundreds of packs is committed, unless its very last pack is silent" {
  is_mute = each(false, true)
  ids = span(0, 299)
  var rig = new_rig(Map.of(ids, id => (id, Pack { ..dark, is_mute: is_mute and id == 299 })))
  report = play(edit rig, set(ids, 0, 9))
  expect report.decision == if is_mute { :aborted(Set.of([299])) } else { :committed }
  expect ids.all(id => Theater.pack(id).levels == [if is_mute { 0 } else { 9 }, 0])
}

test "a silent pack aborts the batch and is uncertain, and the eager pack is restored" {
  var rig = trio_with(each(Pack { ..eager, is_mute: true }, Pack { ..dark, deaf_to: Step.all }))
  (report, time) = timed(() => rig.run(set(trio, 1, 255)))
  expect report.decision == :aborted(Set.of([3])) and time == 150ms
  expect report.outcomes.values() == [:rolled_back, :rolled_back, :uncertain]
  expect on_stage(trio) == [[0, 0], [0, 0], [0, 0]] and rig.look().values() == on_stage(trio)
}

test "a slow pack aborts the batch, and can still confirm the rollback" {
  var rig = trio_with(Pack { ..eager, latency: 30ms })
  report = rig.run(set(trio, 1, 255))
  expect report.decision == :aborted(Set.of([3]))
  expect report.outcomes.values() == [:rolled_back, :rolled_back, :rolled_back]
  expect on_stage(trio) == [[0, 0], [0, 0], [0, 0]]
}

test "a pack that misses the commit is uncertain, and the others keep the new levels" {
  var rig = trio_with(Pack { ..dark, deaf_to: [:commit] })
  report = rig.run(set(trio, 1, 255))
  expect report.decision == :committed
  expect report.outcomes.values() == [:committed, :committed, :uncertain]
  expect on_stage(trio) == [[0, 255], [0, 255], [0, 0]]
}

test "one lost message or reply costs a cue one resend, and nothing else" {
  lost = [each(Step.prepare, :commit)]
  var rig =
    trio_with(each(Pack { ..dark, lost_messages: lost }, Pack { ..dark, lost_replies: lost }))
  (report, time) = timed(() => rig.run(set(trio, 1, 255)))
  expect report.decision == :committed and time == test_timing.resend + 4ms
  expect report.outcomes.values() == [:committed, :committed, :committed]
  expect on_stage(trio) == [[0, 255], [0, 255], [0, 255]]
}

test "four dozen healthy packs all confirm, though reading their answers outlasts a resend" {
  ids = span(0, 47)
  timing = Timing { prepare: 60ms, confirm: 60ms, resend: 10ms }
  var rig = new_rig(Map.of(ids, id => (id, dark)), timing)
  Theater.set_read_time(1ms)

  (report, time) = timed(() => rig.run(set(ids, 0, 9)))
  expect report.outcomes.values().count(outcome => outcome is :committed) == 48
  expect time == 100ms and sent().size == 96
}

type Millis = Int where 1 <= it <= 60
type Few = Int where 0 <= it <= 3

// How many of a pack's packets are lost in one round.
data Losses { messages: Few, replies: Few }
data Luck { preparing: Losses, ending: Losses }

fn losing(prepares: Few, endings: Few) -> List<Step> {
  List.filled(prepares, Step.prepare)
    + List.filled(endings, Step.commit)
    + List.filled(endings, Step.roll_back)
}

// Each loss costs one resend, and then the round trip takes 2 ms.
fn Losses.answer_time(self, resend: Duration) -> Duration { resend * (@messages + @replies) + 2ms }

test "the rig's timing and the lost packets decide each cue exactly" (
  times: [Millis; 3],
  cues: [[Luck; 3]; 2],
) {
  (prepare, confirm, resend) = (1ms * times[0], 1ms * times[1], 1ms * times[2])
  var rig = new_rig(Map.of(trio, id => (id, dark)), Timing { prepare, confirm, resend })

  for lucks in cues {
    for at, luck in lucks {
      lost_messages = losing(luck.preparing.messages, luck.ending.messages)
      lost_replies = losing(luck.preparing.replies, luck.ending.replies)
      Theater.install(trio[at], Pack { ..dark, lost_messages, lost_replies })
    }

    (report, time) = timed(() => rig.run(set(trio, 0, 9)))

    prepared = lucks.map(luck => luck.preparing.answer_time(resend))
    ended = lucks.map(luck => luck.ending.answer_time(resend))
    late = trio.filter(id => prepared[id - 1] >= prepare)
    confirmed: Outcome = if late.is_empty() { :committed } else { :rolled_back }
    expect report.decision == if late.is_empty() { :committed } else { :aborted(Set.of(late)) }
    expect report.outcomes.values()
      == ended.map(at => if at < confirm { confirmed } else { :uncertain })
    expect time == min(prepared.max() else 0s, prepare) + min(ended.max() else 0s, confirm)

    idle_for(5ms)
  }
}

type Dozens = Int where 1 <= it <= 36
type Micros = Int where 1 <= it <= 5000

// The deadlines leave time for the round trip, and to read each pack's answer once.
test "healthy packs confirm every cue, however many there are and however slowly they're read" (
  count: Dozens,
  read_ms: Few,
  spare: Micros,
) {
  ids = span(0, count - 1)
  Theater.set_read_time(1ms * read_ms)

  (round_trip, reading) = (2ms, 1ms * read_ms * count)
  wait = round_trip + reading + 1ms
  resend = round_trip + 1us * spare
  var rig = new_rig(Map.of(ids, id => (id, dark)), Timing { prepare: wait, confirm: wait, resend })

  for level in [Level(9), 200] {
    report = play(edit rig, set(ids, 0, level))
    expect report.outcomes.values() == List.filled(count, Outcome.committed)
  }

  // Nothing was lost, so nothing had to be repeated.
  expect sent().size == 4 * count
}

test "a backlog of stray replies is worked off, even if a repeat is always due" {
  var rig = Rig(trio_with(dark).look(), 4, Timing { ..test_timing, resend: 1us })
  Theater.set_read_time(1ms)

  // The link's guard drops a reply from pack 99, which isn't in the rig.
  stray = Reply { pack: each(3, 99), batch: 4, step: :commit }
  for _ in 0..200 { Theater.inject(stray, 0ms) }

  reports = List.filled_by(4, _ => play(edit rig, set(trio, 0, 9)))
  expect reports[0].decision is :aborted(_)
  expect reports[3].outcomes.values() == [:committed, :committed, :committed]
}

test "a pack that missed a commit rolls back to the same look as the others" {
  var rig = trio_with(Pack { ..dark, deaf_to: [:commit] })
  _ = rig.run(set(trio, 0, 100))
  deafen(3, [:prepare])
  expect rig.run(set(trio, 1, 255)).outcomes.values() == [:rolled_back, :rolled_back, :rolled_back]
  expect on_stage(trio) == [[100, 0], [100, 0], [100, 0]]
}

test "naming a pack that missed a rollback brings it back in line" {
  var rig = trio_with(Pack { ..eager, is_mute: true, deaf_to: [:roll_back] })
  _ = rig.run(set(trio, 0, 100))
  expect on_stage(trio) == [[0, 0], [0, 0], [100, 0]]

  Theater.install(3, Pack { ..Theater.pack(3), is_mute: false })
  expect rig.run(Map.of_pairs([(3, Map())])).outcomes == Map.of_pairs([(3, :committed)])
  expect on_stage(trio) == [[0, 0], [0, 0], [0, 0]]
}

test "answers to an earlier batch don't speak for a pack that has gone silent" {
  var rig = trio_with(Pack { ..dark, deaf_to: Step.all }, last_batch: 4)
  Theater.inject(Reply { pack: 3, batch: 4, step: :prepare }, 10ms)
  Theater.inject(Reply { pack: 3, batch: 4, step: :roll_back }, 80ms)
  report = rig.run(set(trio, 0, 9))
  expect report.decision == :aborted(Set.of([3])) and report.outcomes.get(3) == Outcome.uncertain
}

test "replies are checked against the whole rig and the current batch" {
  var rig = trio_with(dark, last_batch: 41)
  _ = rig.run(Map.of_pairs([(2, Map())]))
  expect Link.receive called
  expect Link.receive.calls.all(call => {
    call.args.known_packs == [1, 2, 3] and call.args.newest_batch == 42
  })
}

test "aborted and empty batches use up a number, and a refused cue doesn't" {
  var rig = trio_with(Pack { ..dark, is_mute: true }, last_batch: 41)
  expect rig.run(set(trio, 2, 9)) fails :unknown_channel(1, 2)
  expect rig.run(Map()) == Report { batch: 42, decision: :committed, outcomes: Map() }
  expect sent().is_empty()
  expect rig.run(set(trio, 0, 9)).batch == 43
  expect rig.run(set(trio, 0, 9)).batch == 44 and rig.last_batch() == 44
}

test "batch numbers run out rather than wrap" {
  var rig = trio_with(dark, last_batch: u64.max_value() - 1)
  expect rig.run(set(trio, 0, 9)).batch == u64.max_value()
  expect rig.run(set(trio, 0, 8)) fails :out_of_batch_numbers
  expect "{Refusal.out_of_batch_numbers}" == "the highest batch number has been used"
}

test "a pack with no channels can't be given a level, but can take part in a cue" {
  var rig = new_rig(Map.of_pairs([(0, Pack { levels: [] })]), readme_timing)
  expect rig.run(set([0], 0, 200)) fails :unknown_channel(0, 0)
  expect play(edit rig, Map.of_pairs([(0, Map())]))
    == Report { batch: 1, decision: :committed, outcomes: Map.of_pairs([(0, :committed)]) }
  expect sent() == [
    Message { pack: 0, batch: 1, step: :prepare, levels: [] },
    Message { pack: 0, batch: 1, step: :commit, levels: [] },
  ]
}
