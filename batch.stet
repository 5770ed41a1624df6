// One batch, from its prepare round to its report.

import ./link { BatchNumber }
import ./look { Change, Look, PackId }
import ./round { Round, Timing }

// `missed` has the packs that didn't acknowledge their prepare message in time.
pub type Decision = committed | aborted(missed: Set<PackId>)

// A committed pack shows the new levels, and one that rolled back shows the old ones. An uncertain
// pack didn't confirm either, and may show anything that it was ever sent.
pub type Outcome = committed | rolled_back | uncertain

// How a batch ended. `outcomes` has each pack that the cue named.
pub data Report { batch: BatchNumber, decision: Decision, outcomes: Map<PackId, Outcome> }

// A batch whose prepare round is over. Some packs may show its levels already, so it has to be
// either committed or aborted.
pub unique type Staged {
  pub readonly number: BatchNumber,
  pub readonly change: Change,
  pub readonly missed: Set<PackId>,
} must finish

pub fn stage(
  number: BatchNumber,
  take change: Change,
  known_packs: [PackId],
  timing: Timing,
) -> Staged {
  missed = Round { batch: number, step: :prepare, look: change.new_look }.run(known_packs, timing)
  Staged { number, change, missed }
}

pub fn Staged.commit(take self, known_packs: [PackId], timing: Timing) -> Report {
  proved require @missed.is_empty()

  Staged { number, change, .. } = take self
  silent = Round { batch: number, step: :commit, look: change.new_look }.run(known_packs, timing)
  outcomes = outcomes_of(change.new_look, silent, :committed)
  Report { batch: number, decision: :committed, outcomes }
}

// Every pack is told, since one that didn't answer may still have applied its levels.
pub fn Staged.abort(take self, known_packs: [PackId], timing: Timing) -> Report {
  Staged { number, change, missed } = take self
  silent = Round { batch: number, step: :roll_back, look: change.old_look }.run(known_packs, timing)
  outcomes = outcomes_of(change.old_look, silent, :rolled_back)
  Report { batch: number, decision: :aborted(missed), outcomes }
}

fn outcomes_of(look: Look, silent: Set<PackId>, confirmed: Outcome) -> Map<PackId, Outcome> {
  var outcomes = Map<PackId, Outcome>()
  for pack, _ in look {
    outcomes[pack] = if silent.has(pack) { :uncertain } else { confirmed }
  }

  outcomes
}
