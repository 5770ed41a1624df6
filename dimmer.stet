// Changes the levels of many dimmer packs at once, on all of them or on none.

import ./batch { Report }
import ./link { BatchNumber }
import ./look { Cue, Look, Refusal }
import ./round { Timing }

// A theater's packs, with the levels that they should be showing.
pub type Rig { look: Look, last_batch: BatchNumber, timing: Timing }

// `look` has every pack, with the levels to go back to if its first batch is aborted. `last_batch`
// is at least the highest batch number that the packs may have heard, or 0 if they've heard none.
export fn Rig.new(take look: Look, last_batch: BatchNumber, timing: Timing) -> Rig {
  Rig { look, last_batch, timing }
}

// The levels of every pack, after the batches that were committed.
export fn Rig.look(self) -> Look { @look }

// The number of the latest batch, whether it was committed or aborted. The next is one higher.
export fn Rig.last_batch(self) -> BatchNumber { @last_batch }

// Runs a cue as one batch, which is committed if every pack that it names prepares in time, and is
// otherwise aborted. Channels that it leaves out keep their levels, so naming a pack with no
// channels brings an uncertain pack back in line.
export fn Rig.run(edit self, cue: Cue) waits -> Report fails Refusal {
  change = look.plan(@look, cue)
  @last_batch = @last_batch.checked_add(1) else fail Refusal.out_of_batch_numbers

  known_packs = @look.keys()
  staged = batch.stage(@last_batch, change, known_packs, @timing)
  if not staged.missed.is_empty() { return staged.abort(known_packs, @timing) }

  for pack, levels in staged.change.new_look { @look[pack] = levels }
  staged.commit(known_packs, @timing)
}
