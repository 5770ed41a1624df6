// One round of the protocol: tell some packs to take a step, and find out which of them did.

import tasks
import ./link { BatchNumber, Link, Message, Reply, Step, has_confirmed, was_sent }
import ./look { Look, PackId }

pub type Wait = Duration where it > 0s

pub data Timing {
  // How long each pack has to acknowledge a prepare message.
  prepare: Wait,
  // How long each pack has to confirm a commit or a rollback.
  confirm: Wait,
  // How often a message is repeated to a pack that hasn't answered it. Replies that are waiting are
  // read first.
  resend: Wait,
}

pub data Round { batch: BatchNumber, step: Step, look: Look }

// How a round ended.
pub data Tally {
  // The packs that didn't confirm the step in time.
  silent: Set<PackId>,
  // The packs that confirmed it soon enough to have met a prepare's deadline too.
  prompt: Set<PackId>,
  // The call was canceled before the round was over.
  is_canceled: Bool = false,
}

// How one wait for a reply ended. `elapsed` counts from the start of the round. `is_quiet` means
// that nothing came at all, not even a reply that the link's guard dropped.
pub data Heard { reply: Reply?, is_quiet: Bool, elapsed: Duration, is_canceled: Bool }

// The shortest wait before a repeat. A wait of no time wouldn't ask the link at all, and this is
// long enough for it to hand over a reply that it already has.
const glance = 100us

// A repeat that's due is held back until the link goes quiet, since the answer may be among the
// replies that are waiting. So that a flood of strays can't hold it back for good, it goes anyway
// after this many reads for each message that was last sent. With one, a backlog wouldn't shrink.
const reads_per_message = 2

// A link with a short send queue loses the end of a burst, so the packs take turns at going first.
// It takes this many bursts to go all the way around them.
const turns = 4

// The pack's word on this step was read less than `limit` into that step's round, and before any
// cancel.
pub spec fn has_confirmed_within(
  pack: PackId,
  batch: BatchNumber,
  step: Step,
  limit: Wait,
) -> Bool {
  any Round.listen(round) returned heard {
    round.step == step
      and heard.reply == Reply { pack, batch, step }
      and heard.elapsed < limit
      and not heard.is_canceled
  }
}

// This step's round listened until `limit` was up, or the call was canceled.
pub spec fn has_waited_out(step: Step, limit: Wait) -> Bool {
  any Round.listen(round) returned heard {
    round.step == step and (heard.elapsed >= limit or heard.is_canceled)
  }
}

// One of this step's waits found that the call was canceled.
pub spec fn was_canceled_in(step: Step) -> Bool {
  any Round.listen(round) returned heard { round.step == step and heard.is_canceled }
}

// Every pack is sent its message at least once, even if the call has been canceled.
pub fn Round.run(self, known_packs: [PackId], timing: Timing) -> Tally {
  spec allowed = if @step is :prepare { timing.prepare } else { timing.confirm }

  claim every pack in result.silent { @look.has(pack) }
  claim every pack, _ in @look {
    result.silent.has(pack) or has_confirmed(pack, @batch, @step)
  }

  claim every pack, _ in @look { was_sent(pack, @step) }
  claim every pack, _ in @look {
    result.silent.has(pack) == not has_confirmed_within(pack, @batch, @step, allowed)
  }

  claim every pack, _ in @look {
    result.silent.has(pack)
      or result.prompt.has(pack) == has_confirmed_within(pack, @batch, @step, timing.prepare)
  }

  claim result.silent.is_empty() or has_waited_out(@step, allowed)
  claim result.is_canceled == was_canceled_in(@step)

  claim every Link.receive returned received {
    if received is :ok(reply) { known_packs.has(reply.pack) and 1 <= reply.batch <= @batch }
  }

  // Every pack is asked before the waiting begins. None is asked again once it has answered, or
  // once the time is up.
  claim before Round.listen(_, _, _, until) {
    until <= allowed and every pack, _ in @look { was_sent(pack, @step) }
  }

  claim before send(message) {
    not has_confirmed_within(message.pack, @batch, @step, allowed)
      and not has_waited_out(@step, allowed)
  }

  // Before each repeat, the clock showed time left, and the link hasn't been called since.
  claim before send(message) {
    if was_sent(message.pack, @step) {
      last Clock.monotonic returned now
        and Clock.monotonic.calls[0].result is some(start)
        and now - start < allowed
        and (after Link.send returned _ { Clock.monotonic called })
        and (after Link.receive returned _ { Clock.monotonic called })
    }
  }

  // It says nothing, and hears nothing, in the name of another round.
  claim every Link.send(message) returned _ {
    message.step == @step and @look.get(message.pack) == message.levels
  }

  claim every Round.listen(round) returned _ { round.step == @step }

  // The time counts from the round's first look at the clock, which is before anything is sent.
  claim before send(_) { Clock.monotonic called }
  claim before Round.listen(_, _, started, _) {
    Clock.monotonic.calls.size > 0 and Clock.monotonic.calls[0].result == started
  }

  started = Clock.monotonic()
  limit = if @step is :prepare { timing.prepare } else { timing.confirm }
  var silent = Set.of(@look.keys()), prompt = Set<PackId>()
  as_cleanup(() => @send_to_all())
  var first: Size = 0
  var resend_after = Clock.monotonic() - started + timing.resend
  var reads_left = reads_per_message * silent.size

  while not silent.is_empty() {
    invariant every pack, _ in @look {
      prompt.has(pack) == has_confirmed_within(pack, @batch, @step, timing.prepare)
    }

    invariant every Link.receive returned received {
      if received is :ok(reply) { known_packs.has(reply.pack) and 1 <= reply.batch <= @batch }
    }

    invariant every Link.send(message) returned _ {
      message.step == @step and @look.get(message.pack) == message.levels
    }

    until = max(resend_after, Clock.monotonic() - started + glance)
    heard = @listen(known_packs, started, min(until, limit))

    // This comes before the reply is looked at, so that a late one never counts.
    if heard.elapsed >= limit or heard.is_canceled {
      return Tally { silent, prompt, is_canceled: heard.is_canceled }
    }

    if heard.reply is some(reply) and @is_confirmed_by(reply) {
      silent.swap_remove(reply.pack)
      if heard.elapsed < timing.prepare { prompt.add(reply.pack) }
    }

    if reads_left > 0 { reads_left -= 1 }
    if heard.elapsed >= resend_after and (heard.is_quiet or reads_left == 0) {
      first = (first + @look.size.ceil_div(turns)) % @look.size
      @repeat_to(silent, first, started, limit)
      resend_after = Clock.monotonic() - started + timing.resend
      reads_left = reads_per_message * silent.size
    }
  }

  Tally { silent, prompt }
}

// Waits for one reply, until the round is `until` old. The rules about deadlines name this
// function, since it pairs each reply with the time when it was read.
fn Round.listen(self, known_packs: [PackId], started: MonotonicTime, until: Duration) -> Heard {
  claim Link.receive.calls.size == 1
  claim every Link.receive returned received {
    if received is :ok(reply) { result.reply == reply } else { result.reply is none }
  }

  claim last Clock.monotonic returned now and result.elapsed == now - started
  claim after Link.receive returned _ { Clock.monotonic called and is_canceled called }
  claim last is_canceled returned answer and result.is_canceled == answer

  time_left = until - (Clock.monotonic() - started)
  received = tasks.limit_waits(time_left, () => Link.receive(known_packs, @batch))
  Heard {
    reply: if received is :ok(reply) { reply } else { none },
    is_quiet: received is :timed_out | :canceled,
    elapsed: Clock.monotonic() - started,
    is_canceled: is_canceled(),
  }
}

// A claim can't name `tasks.is_canceled` itself.
fn is_canceled() -> Bool { tasks.is_canceled() }

fn Round.is_confirmed_by(self, reply: Reply) -> Bool {
  reply.batch == @batch and reply.step == @step
}

fn Round.send_to_all(self) {
  for pack, levels in @look { send(Message { pack, batch: @batch, step: @step, levels }) }
}

// Goes around all of the round's packs from position `first`, so that a pack's turn doesn't depend
// on which others have answered. Sends may be slow, so it stops once the round is `limit` old.
fn Round.repeat_to(self, silent: Set<PackId>, first: Size, started: MonotonicTime, limit: Wait) {
  packs = @look.keys()
  for offset in 0..packs.size {
    pack = packs[(first + offset) % packs.size]
    if not silent.has(pack) { continue }

    message = Message { pack, batch: @batch, step: @step, levels: @look[pack] }
    if Clock.monotonic() - started >= limit { return }
    send(message)
  }
}

// The rules about messages name this function, since a proof can't follow the `Link.send` in a
// cleanup. So all but the last words have to go through it.
fn send(message: Message) {
  claim Link.send.calls.size == 1
  claim before Link.send(sent) { sent == message }

  Link.send(message)
}
