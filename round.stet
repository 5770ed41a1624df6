// One round of the protocol: tell some packs to take a step, and find out which of them did.

import tasks
import ./link { BatchNumber, Link, Message, Reply, Step, has_confirmed, was_sent }
import ./look { Look, PackId }

pub type Wait = Duration where it > 0s

pub data Timing {
  // How long each pack has to acknowledge a prepare message.
  prepare: Wait,
  // How long each pack has to confirm a commit or a rollback.
  confirm: Wait,
  // How often a message is repeated to a pack that hasn't answered it.
  resend: Wait,
}

pub data Round { batch: BatchNumber, step: Step, look: Look }

// Returns the packs that didn't confirm the step in time. Every pack is sent its message at least
// once, even if the call has been canceled.
pub fn Round.run(self, known_packs: [PackId], timing: Timing) -> Set<PackId> {
  claim every pack in result { @look.has(pack) }
  claim every pack, _ in @look { result.has(pack) or has_confirmed(pack, @batch, @step) }
  claim every pack, _ in @look { was_sent(pack, @step) }

  deadline = Clock.monotonic() + if @step is :prepare { timing.prepare } else { timing.confirm }
  var silent = Set.of(@look.keys())
  as_cleanup(() => @send_to(silent))
  var resend_at = Clock.monotonic() + timing.resend

  while not silent.is_empty() {
    time_left = min(resend_at, deadline) - Clock.monotonic()
    heard = tasks.limit_waits(time_left, () => Link.receive(known_packs, @batch))

    // This comes before the reply is looked at, so that a late one never counts.
    now = Clock.monotonic()
    if now >= deadline or tasks.is_canceled() { break }

    if heard is :ok(reply) and @is_confirmed_by(reply) { silent.swap_remove(reply.pack) }
    if now >= resend_at {
      @send_to(silent)
      resend_at = Clock.monotonic() + timing.resend
    }
  }

  silent
}

fn Round.is_confirmed_by(self, reply: Reply) -> Bool {
  reply.batch == @batch and reply.step == @step
}

fn Round.send_to(self, packs: Set<PackId>) {
  for pack, levels in @look {
    if packs.has(pack) { send(Message { pack, batch: @batch, step: @step, levels }) }
  }
}

// The rules about messages name this function, since a proof can't follow the `Link.send` in a
// cleanup. So all but the last words have to go through it.
fn send(message: Message) { Link.send(message) }
