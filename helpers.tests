// What the tests share: rigs of fake packs, cues, ways to run them, and what was sent.

import tasks
import ./batch { CatchUpOutcome, CatchUpReport, Outcome, Report }
import ./dimmer { Rig }
import ./link { BatchNumber, Message, Step }
import ./look { Channel, Cue, Level, PackId }
import ./misses { MissLimit }
import ./round { Timing }
import ./theater { Pack, Theater, timed }

pub const test_timing = Timing { prepare: 50ms, confirm: 100ms, resend: 20ms }
pub const readme_timing = Timing { prepare: 50ms, confirm: 200ms, resend: 10ms }

pub const dark = Pack { levels: [0, 0] }
pub const eager = Pack { ..dark, is_eager: true }

// It has twelve channels, and answers at once.
pub const instant = Pack { levels: List.filled(12, 0), latency: 0s }

// The packs of a small rig.
pub const trio: List<PackId> = [1, 2, 3]

pub fn span(first: Int, last: Int) -> List<PackId> {
  List.filled_by(last - first + 1, at => PackId(first + at))
}

// Installs the packs, and returns a rig that holds the levels which they show.
pub fn new_rig(
  packs: Map<PackId, Pack>,
  timing: Timing = test_timing,
  last_batch: BatchNumber = 0,
) -> Rig {
  for id, pack in packs { Theater.install(id, pack) }
  Rig(Map.of_pairs(packs.map((id, pack) => (id, pack.levels))), last_batch, timing)
}

pub fn dark_trio(last_batch: BatchNumber = 0) -> Rig {
  new_rig(Map.of(trio, id => (id, dark)), test_timing, last_batch)
}

// Pack 1 is eager, pack 2 waits for the commit, and pack 3 is the one that's given.
pub fn trio_with(third: Pack, last_batch: BatchNumber = 0) -> Rig {
  new_rig(Map.of_pairs([(1, eager), (2, dark), (3, third)]), test_timing, last_batch)
}

// Has README.md's timing, and instant packs that are numbered from 0.
pub fn instant_rig(
  count: Int,
  dead: [PackId] = [],
  limit: MissLimit? = none,
  is_eager: Bool = false,
) -> Rig {
  pack = Pack { ..instant, is_eager }
  var rig = new_rig(Map.of(span(0, count - 1), id => (id, pack)), readme_timing)
  for id in dead { kill(id) }
  rig.set_miss_limit(limit)
  rig
}

pub fn deafen(id: PackId, steps: [Step]) {
  Theater.install(id, Pack { ..Theater.pack(id), deaf_to: steps })
}

pub fn kill(id: PackId) { deafen(id, Step.all) }

pub fn repair(id: PackId) { deafen(id, []) }

// The levels that these packs really show.
pub fn on_stage(packs: [PackId]) -> List<List<Level>> { packs.map(id => Theater.pack(id).levels) }

// Sets the same channel of each of these packs.
pub fn set(packs: [PackId], channel: Channel, level: Level) -> Cue {
  Map.of(packs, pack => (pack, Map.of_pairs([(channel, level)])))
}

// This and the other ways to run a call have no delays but the packs' own.
pub fn play(edit rig: Rig, cue: Cue) -> Report { timed(() => rig.run(cue)).0 }

// Plays a cue that sets channel 0 of every pack to the batch's own number.
pub fn play_next(edit rig: Rig) -> Report {
  cue = set(rig.look().keys(), 0, Level(rig.last_batch() + 1))
  play(edit rig, cue)
}

// Plays a cue of the trio, in which pack 3 misses the prepare but confirms the rollback.
pub fn miss_once(edit rig: Rig) -> Report {
  deafen(3, [:prepare])
  report = play(edit rig, set(trio, 0, 9))
  repair(3)
  report
}

pub fn catch_up(edit rig: Rig, packs: [PackId]) -> CatchUpReport {
  timed(() => rig.catch_up(Set.of(packs))).0
}

// Cancels the call after this long, as dropping its future does. A console wouldn't see the result.
pub fn drop_after<T: Owned, E>(time: Duration, call: fn() -> T fails E) -> T fails E {
  timed(() => tasks.limit_waits(time, call)).0
}

// Every message that the link was given, in order.
pub fn sent() -> List<Message> { Theater.sends().map(send => send.message) }

pub fn sent_in(batch: BatchNumber) -> List<Message> {
  sent().filter(message => message.batch == batch)
}

// The pack and the step of each message of one batch.
pub fn steps_in(batch: BatchNumber) -> List<(PackId, Step)> {
  sent_in(batch).map(message => (message.pack, message.step))
}

// The outcomes of packs that are numbered from 0. The dead ones are uncertain.
pub fn outcomes_of(count: Int, dead: [PackId], confirmed: Outcome) -> Map<PackId, Outcome> {
  Map.of(span(0, count - 1), id => (id, if dead.has(id) { :uncertain } else { confirmed }))
}

pub fn catch_up_outcomes(named: [PackId], dead: [PackId]) -> Map<PackId, CatchUpOutcome> {
  Map.of(named, id => (id, if dead.has(id) { :uncertain } else { :caught_up }))
}
