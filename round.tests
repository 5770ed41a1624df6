import ./helpers { sent, test_timing }
import ./theater { FakeLink, FakeTheater, Pack, Theater, timed }

with Theater = FakeTheater(), Link = FakeLink {}

// Runs a round of batch 7 on a healthy pack 1 and the given pack 2. Pack 3 is left out of it.
fn run_with(second: Pack, step: Step = :prepare) -> (List<PackId>, Duration) {
  Theater.install(1, Pack { levels: [0] })
  Theater.install(2, second)
  round = Round { batch: 7, step, look: Map.of_pairs([(1, [11]), (2, [22])]) }
  timed(() => round.run([1, 2, 3], test_timing).silent.keys())
}

fn sent_to(pack: PackId) -> Int { sent().count(message => message.pack == pack) }

test "a round ends as soon as every pack has answered" {
  expect run_with(Pack { levels: [0], latency: 4ms }) == ([], 8ms)
  expect sent() == [
    Message { pack: 1, batch: 7, step: :prepare, levels: [11] },
    Message { pack: 2, batch: 7, step: :prepare, levels: [22] },
  ]
}

test "only a silent pack is asked again, until the step's own deadline" {
  (step, deadline, tries) =
    each((Step.prepare, 50ms, 3), (Step.commit, 100ms, 5), (Step.roll_back, 100ms, 5))
  expect run_with(Pack { levels: [0], is_mute: true }, step) == ([2], deadline)
  expect sent_to(1) == 1 and sent_to(2) == tries
}

test "an answer counts just before the deadline, and not at it" {
  (delay, counts) = each((49ms, true), (50ms, false), (51ms, false))
  Theater.inject(Reply { pack: 2, batch: 7, step: :prepare }, delay)
  expect run_with(Pack { levels: [0], is_mute: true }).0.is_empty() == counts
}

const strays = [
  Reply { pack: 2, batch: 6, step: :prepare },
  Reply { pack: 2, batch: 7, step: :commit },
  Reply { pack: 1, batch: 7, step: :prepare },
  Reply { pack: 3, batch: 7, step: :prepare },
]

test "a reply about an older batch, another step or another pack doesn't count" {
  Theater.inject(each(strays), 5ms)
  expect run_with(Pack { levels: [0], is_mute: true }) == ([2], 50ms)
}

test "the real answer still counts after a stray or a malformed one" {
  Link.receive.answer_next(:malformed)
  Theater.inject(each(strays), 5ms)
  expect run_with(Pack { levels: [0], latency: 4ms }) == ([], 8ms)
}

test "a stream of old replies doesn't put off the deadline" {
  for ms in 0..200 { Theater.inject(strays[0], 1ms * ms) }
  expect run_with(Pack { levels: [0], is_mute: true }) == ([2], 50ms)
}

test "a flood of old replies that never lets up doesn't stop the repeats" {
  Theater.set_read_time(1ms)
  for _ in 0..200 { Theater.inject(strays[0], 0ms) }
  expect run_with(Pack { levels: [0], is_mute: true }) == ([1, 2], 50ms)
  expect sent_to(1) == 3 and sent_to(2) == 3
}
