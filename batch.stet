// One batch, from its first round to its report. A cue has two rounds, and a catch-up has one.

import ./last_words { LastWords }
import ./link { BatchNumber, Step }
import ./look { Change, Look, PackId }
import ./round { Round, Tally, Timing, has_confirmed_within }

// `missed` has the packs that didn't acknowledge their prepare message in time.
pub type Decision = committed | aborted(missed: Set<PackId>)

// A committed pack shows the new levels, and one that rolled back shows the old ones. An uncertain
// pack didn't confirm either, and may show anything that it was ever sent. An unchanged one
// was sent nothing, since it had already confirmed the levels that the cue asked of it.
pub type Outcome = committed | rolled_back | uncertain | unchanged

// How a cue ended.
pub data Report {
  batch: BatchNumber,
  decision: Decision,
  // Each pack that the cue named.
  outcomes: Map<PackId, Outcome>,
  // The cue's packs that were aside. They were sent nothing, and are uncertain.
  skipped: Set<PackId> = Set(),
  // The packs that reached the rig's limit on misses in this cue, and were set aside as it ended.
  newly_aside: Set<PackId> = Set(),
}

// A pack that's caught up shows the levels that the rig holds for it. If it was aside and was slow
// to confirm, it's still aside.
pub type CatchUpOutcome = caught_up | uncertain

// How a catch-up ended. `outcomes` has each pack that it named.
pub data CatchUpReport { batch: BatchNumber, outcomes: Map<PackId, CatchUpOutcome> }

// What all the rounds of a batch share. `known_packs` has every pack of the rig.
pub data Batch { number: BatchNumber, known_packs: List<PackId>, timing: Timing }

// A batch whose prepare round is over. Some packs may show its levels already, so it has to be
// either committed or aborted.
pub unique type Staged {
  batch: Batch,
  pub readonly change: Change,
  pub readonly missed: Set<PackId>,
  // The call was dropped while the batch was still preparing.
  pub readonly is_canceled: Bool,
} must finish

// `prompt` has the packs that confirmed within the prepare time.
pub data CatchUp { report: CatchUpReport, prompt: Set<PackId> }

pub fn Batch.stage(take self, take change: Change) -> Staged {
  rollback = @round(:roll_back, change.old_look)
  tally = @run(@round(:prepare, change.new_look), if_link_breaks: rollback)
  Staged { batch: self, change, missed: tally.silent, is_canceled: tally.is_canceled }
}

pub fn Staged.commit(take self) -> Report {
  proved require @missed.is_empty()

  Staged { batch, change, .. } = take self
  tally = batch.run_ending(:commit, change.new_look)
  batch.report(change, :committed, tally.silent)
}

// Every pack that takes part is told, since one that didn't answer may still have applied its
// levels.
pub fn Staged.abort(take self) -> Report {
  Staged { batch, change, missed, .. } = take self
  tally = batch.run_ending(:roll_back, change.old_look)
  batch.report(change, :aborted(missed), tally.silent)
}

// Brings each pack to its levels in `look`. A pack obeys a rollback even if it never had a prepare.
pub fn Batch.catch_up(self, look: Look) -> CatchUp {
  claim every pack: PackId { result.report.outcomes.has(pack) == look.has(pack) }
  claim every pack, outcome in result.report.outcomes {
    outcome is :uncertain
      or result.prompt.has(pack) == has_confirmed_within(pack, @number, :roll_back, @timing.prepare)
  }

  tally = @run_ending(:roll_back, look)

  var outcomes = Map<PackId, CatchUpOutcome>()
  for pack, _ in look {
    outcomes[pack] = if tally.silent.has(pack) { :uncertain } else { :caught_up }
  }

  CatchUp { report: CatchUpReport { batch: @number, outcomes }, prompt: tally.prompt }
}

fn Batch.round(self, step: Step, look: Look) -> Round { Round { batch: @number, step, look } }

// Runs a round, with the messages of `if_link_breaks` held ready as its last words.
fn Batch.run(self, round: Round, if_link_breaks: Round) -> Tally {
  last_words = LastWords(if_link_breaks)
  tally = round.run(@known_packs, @timing)
  last_words.withdraw()
  tally
}

// Once an ending has begun, it stands even if the link breaks.
fn Batch.run_ending(self, step: Step, look: Look) -> Tally {
  ending = @round(step, look)
  @run(ending, if_link_breaks: ending)
}

// `silent` has the packs that didn't confirm the cue's ending.
fn Batch.report(self, change: Change, take decision: Decision, silent: Set<PackId>) -> Report {
  confirmed: Outcome = if decision is :committed { :committed } else { :rolled_back }
  outcomes = list_outcomes(change, silent, confirmed)
  Report { batch: @number, decision, outcomes, skipped: Set.of(change.aside_look.keys()) }
}

// A pack that took part, and wasn't silent, has the outcome `confirmed`.
fn list_outcomes(change: Change, silent: Set<PackId>, confirmed: Outcome) -> Map<PackId, Outcome> {
  claim every pack: PackId {
    result.has(pack)
      == (change.new_look.has(pack) or change.aside_look.has(pack) or change.unchanged.has(pack))
  }

  claim every pack, outcome in result {
    outcome
      == if change.unchanged.has(pack) {
        :unchanged
      } else if silent.has(pack) or change.aside_look.has(pack) {
        :uncertain
      } else {
        confirmed
      }
  }

  var outcomes = Map<PackId, Outcome>()
  outcomes.reserve(change.new_look.size + change.aside_look.size + change.unchanged.size)
  for pack, _ in change.new_look {
    outcomes[pack] = if silent.has(pack) { :uncertain } else { confirmed }
  }

  for pack, _ in change.aside_look {
    invariant every other, outcome in outcomes {
      is_done = change.aside_look.has(other) and not _rest.has(other)
      outcome == if silent.has(other) or is_done { :uncertain } else { confirmed }
    }

    outcomes[pack] = :uncertain
  }

  spec before = outcomes
  for pack in change.unchanged {
    invariant every other: PackId {
      is_done = change.unchanged.has(other) and not _rest.has(other)
      outcomes.get(other) == if is_done { Outcome.unchanged } else { before.get(other) }
    }

    outcomes[pack] = :unchanged
  }

  outcomes
}
