// What the console and its packs say to each other, and the port that carries it.

import ./look { Level, PackId }

// Batches are numbered from 1. This type has no narrower range, because a reply that fell outside
// its type would end the whole call, and a stray reply has to be ignored.
pub type BatchNumber = u64

pub type Step = prepare | commit | roll_back

// `levels` has every channel of the pack. They're the new levels to prepare or commit, and the old
// ones to roll back. So obeying a message twice does no harm, and nor does having missed an earlier
// batch.
pub data Message { pack: PackId, batch: BatchNumber, step: Step, levels: List<Level> }

// A pack's word that it has carried out a step of a batch.
pub data Reply { pack: PackId, batch: BatchNumber, step: Step }

// The console's network. It may lose, repeat, delay and reorder messages and replies.
pub port Link {
  // Hands a message to the network without blocking. One that can't be sent counts as lost, and
  // isn't an error.
  send(message: Message)

  // Waits for the next reply from any pack. The wait is canceled whenever the library has something
  // else to do, which shouldn't lose a reply. Nothing is read between calls, so a link mustn't let
  // replies pile up. It only has to keep the answer to the last message that each pack was sent.
  //
  // The arguments are only there for the library's own check, which drops a reply from a pack that
  // isn't in the rig, or about a batch that hasn't begun.
  receive(known_packs: [PackId], newest_batch: BatchNumber) within forever -> Reply
    guarded claim if result is :ok(reply) {
      known_packs.has(reply.pack) and 1 <= reply.batch <= newest_batch
    }
}

// The pack has replied that it carried out this step of this batch.
pub spec fn has_confirmed(pack: PackId, batch: BatchNumber, step: Step) -> Bool {
  any Link.receive returned :ok(reply) {
    reply.pack == pack and reply.batch == batch and reply.step == step
  }
}

pub spec fn was_sent(pack: PackId, step: Step) -> Bool {
  any Link.send(message) returned _ { message.pack == pack and message.step == step }
}
