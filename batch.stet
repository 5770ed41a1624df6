// One batch, from its first round to its report. A cue has two rounds, and a catch-up has one.

import ./last_words { LastWords }
import ./link { BatchNumber }
import ./look { Change, Look, PackId }
import ./round { Round, Tally, Timing }

// `missed` has the packs that didn't acknowledge their prepare message in time.
pub type Decision = committed | aborted(missed: Set<PackId>)

// A committed pack shows the new levels, and one that rolled back shows the old ones. An uncertain
// pack didn't confirm either, and may show anything that it was ever sent. An unchanged one
// was sent nothing, since it had already confirmed the levels that the cue asked of it.
pub type Outcome = committed | rolled_back | uncertain | unchanged

// How a cue ended.
pub data Report {
  batch: BatchNumber,
  decision: Decision,
  // Each pack that the cue named.
  outcomes: Map<PackId, Outcome>,
  // The cue's packs that were aside. They were sent nothing, and are uncertain.
  skipped: Set<PackId> = Set(),
  // The packs that reached the rig's limit on misses in this cue, and were set aside as it ended.
  newly_aside: Set<PackId> = Set(),
}

// A pack that's caught up shows the levels that the rig holds for it. If it was aside and was slow
// to confirm, it's still aside.
pub type CatchUpOutcome = caught_up | uncertain

// How a catch-up ended. `outcomes` has each pack that it named.
pub data CatchUpReport { batch: BatchNumber, outcomes: Map<PackId, CatchUpOutcome> }

// A batch whose prepare round is over. Some packs may show its levels already, so it has to be
// either committed or aborted.
pub unique type Staged {
  pub readonly number: BatchNumber,
  pub readonly change: Change,
  pub readonly missed: Set<PackId>,
  // The call was dropped while the batch was still preparing.
  pub readonly is_canceled: Bool,
} must finish

pub fn stage(
  number: BatchNumber,
  take change: Change,
  known_packs: [PackId],
  timing: Timing,
) -> Staged {
  last_words = LastWords(Round { batch: number, step: :roll_back, look: change.old_look })
  tally = Round { batch: number, step: :prepare, look: change.new_look }.run(known_packs, timing)
  last_words.withdraw()
  Staged { number, change, missed: tally.silent, is_canceled: tally.is_canceled }
}

pub fn Staged.commit(take self, known_packs: [PackId], timing: Timing) -> Report {
  proved require @missed.is_empty()

  Staged { number, change, .. } = take self
  ending = Round { batch: number, step: :commit, look: change.new_look }
  finish(ending, :committed, change.skipped, change.unchanged, known_packs, timing)
}

// Every pack that takes part is told, since one that didn't answer may still have applied its
// levels.
pub fn Staged.abort(take self, known_packs: [PackId], timing: Timing) -> Report {
  Staged { number, change, missed, .. } = take self
  ending = Round { batch: number, step: :roll_back, look: change.old_look }
  finish(ending, :aborted(missed), change.skipped, change.unchanged, known_packs, timing)
}

// Brings each pack to its levels in `look`. A pack obeys a rollback even if it never had a prepare.
// With the report come the packs that confirmed within the prepare time.
pub fn catch_up(
  number: BatchNumber,
  take look: Look,
  known_packs: [PackId],
  timing: Timing,
) -> (CatchUpReport, Set<PackId>) {
  ending = Round { batch: number, step: :roll_back, look }
  tally = run_ending(ending, known_packs, timing)

  var outcomes = Map<PackId, CatchUpOutcome>()
  for pack, _ in ending.look {
    outcomes[pack] = if tally.silent.has(pack) { :uncertain } else { :caught_up }
  }

  (CatchUpReport { batch: number, outcomes }, tally.prompt)
}

// Runs a cue's last round, and reports on it.
fn finish(
  ending: Round,
  take decision: Decision,
  skipped: Look,
  unchanged: Set<PackId>,
  known_packs: [PackId],
  timing: Timing,
) -> Report {
  silent = run_ending(ending, known_packs, timing).silent
  confirmed: Outcome = if decision is :committed { :committed } else { :rolled_back }
  outcomes = list_outcomes(ending.look, silent, confirmed, skipped, unchanged)
  Report { batch: ending.batch, decision, outcomes, skipped: Set.of(skipped.keys()) }
}

// A pack that was told the ending, and wasn't silent, has the outcome `confirmed`.
fn list_outcomes(
  told: Look,
  silent: Set<PackId>,
  confirmed: Outcome,
  skipped: Look,
  unchanged: Set<PackId>,
) -> Map<PackId, Outcome> {
  claim every pack: PackId {
    result.has(pack) == (told.has(pack) or skipped.has(pack) or unchanged.has(pack))
  }

  claim every pack, outcome in result {
    outcome
      == if unchanged.has(pack) {
        :unchanged
      } else if silent.has(pack) or skipped.has(pack) {
        :uncertain
      } else {
        confirmed
      }
  }

  var outcomes = Map<PackId, Outcome>()
  for pack, _ in told {
    outcomes[pack] = if silent.has(pack) { :uncertain } else { confirmed }
  }

  for pack, _ in skipped {
    invariant every other, outcome in outcomes {
      is_done = skipped.has(other) and not _rest.has(other)
      outcome == if silent.has(other) or is_done { :uncertain } else { confirmed }
    }

    outcomes[pack] = :uncertain
  }

  spec before = outcomes
  for pack in unchanged {
    invariant every other: PackId {
      is_done = unchanged.has(other) and not _rest.has(other)
      outcomes.get(other) == if is_done { Outcome.unchanged } else { before.get(other) }
    }

    outcomes[pack] = :unchanged
  }

  outcomes
}

fn run_ending(ending: Round, known_packs: [PackId], timing: Timing) -> Tally {
  last_words = LastWords(ending)
  tally = ending.run(known_packs, timing)
  last_words.withdraw()
  tally
}
