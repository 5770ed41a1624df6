// How a show carries on past a dead pack, and gets it back.

import tasks
import ./batch { Outcome, Report }
import ./dimmer { Rig }
import ./link { BatchNumber, Link, Step }
import ./look { Channel, Cue, Level, PackId }
import ./round { Timing }
import ./theater { FakeLink, FakeTheater, Pack, Theater, timed }

with Theater = FakeTheater(), Link = FakeLink {}

const timing = Timing { prepare: 50ms, confirm: 100ms, resend: 20ms }
const ids: List<PackId> = [1, 2, 3]

fn new_rig(last_batch: BatchNumber = 0) -> Rig {
  for id in ids { Theater.install(id, Pack { levels: [0, 0] }) }
  Rig(Map.of(ids, id => (id, [0, 0])), last_batch, timing)
}

fn deafen(id: PackId, steps: [Step]) {
  Theater.install(id, Pack { ..Theater.pack(id), deaf_to: steps })
}

fn kill(id: PackId) { deafen(id, Step.all) }

fn repair(id: PackId) { deafen(id, []) }

fn set(packs: [PackId], channel: Channel, level: Level) -> Cue {
  Map.of(packs, pack => (pack, Map.of_pairs([(channel, level)])))
}

fn play(edit rig: Rig, cue: Cue) -> Report { timed(() => rig.run(cue)).0 }

fn drop_after(time: Duration, edit rig: Rig, cue: Cue) {
  _ = timed(() => tasks.limit_waits(time, () => rig.run(cue)))
}

test "a pack is in doubt from an uncertain outcome until it next confirms one" {
  var rig = new_rig()
  expect rig.in_doubt().is_empty()

  deafen(3, each([Step.commit], Step.all))
  _ = play(edit rig, set(ids, 0, 200))
  expect rig.in_doubt() == Set.of([3])

  _ = play(edit rig, set([1, 2], 0, 100))
  expect rig.in_doubt() == Set.of([3])

  // A rollback settles it as well as a commit does.
  deafen(3, each([], [Step.prepare]))
  _ = play(edit rig, set(ids, 0, 50))
  expect rig.in_doubt().is_empty()
}

test "a dropped cue leaves in doubt the packs that it names and that hadn't confirmed its ending" {
  // It's dropped while it prepares, while it rolls back or while it commits.
  (deaf_to, time, doubted): (List<Step>, Duration, List<PackId>) =
    each((Step.all, 10ms, [2, 3]), (Step.all, 60ms, [3]), ([Step.commit], 10ms, [3]))
  var rig = new_rig()
  deafen(3, deaf_to)
  drop_after(time, edit rig, set([2, 3], 0, 200))
  expect rig.in_doubt() == Set.of(doubted)
}
