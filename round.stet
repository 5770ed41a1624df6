// One round of the protocol: tell some packs to take a step, and find out which of them did.

import tasks
import ./link { BatchNumber, Link, Message, Reply, Step, has_confirmed, was_sent }
import ./look { Look, PackId }
import ./repeats { Repeats }

pub type Wait = Duration where it > 0s

pub data Timing {
  // How long each pack has to acknowledge a prepare message.
  prepare: Wait,
  // How long each pack has to confirm a commit or a rollback.
  confirm: Wait,
  // How often a message is repeated to a pack that hasn't answered it. Replies that are waiting are
  // read first.
  resend: Wait,
}

pub data Round { batch: BatchNumber, step: Step, look: read Look }

// How a round ended.
pub data Tally {
  // The packs that didn't confirm the step in time.
  silent: Set<PackId>,
  // The packs that confirmed it soon enough to have met a prepare's deadline too.
  prompt: Set<PackId> = Set(),
  // The call was canceled before the round was over.
  is_canceled: Bool = false,
}

fn Tally.confirm(edit self, pack: PackId, is_prompt: Bool) {
  @silent.swap_remove(pack)
  if is_prompt { @prompt.add(pack) }
}

// How one wait for a reply ended. `elapsed` counts from the start of the round. `is_quiet` means
// that nothing came at all, not even a reply that the link's guard dropped.
pub data Heard { reply: Reply?, is_quiet: Bool, elapsed: Duration, is_canceled: Bool }

// When a round began, and how long its packs have to answer.
data Deadline { started: MonotonicTime, allowed: Wait }

fn Deadline.elapsed(self) -> Duration { Clock.monotonic() - @started }

// The pack's word on this step was read less than `allowed` into that step's round, and before any
// cancel.
pub spec fn has_confirmed_within(
  pack: PackId,
  batch: BatchNumber,
  step: Step,
  allowed: Wait,
) -> Bool {
  any Round.listen(round) returned heard {
    round.step == step
      and heard.reply == Reply { pack, batch, step }
      and heard.elapsed < allowed
      and not heard.is_canceled
  }
}

// This step's round listened until `allowed` was up, or the call was canceled.
pub spec fn has_waited_out(step: Step, allowed: Wait) -> Bool {
  any Round.listen(round) returned heard {
    round.step == step and (heard.elapsed >= allowed or heard.is_canceled)
  }
}

// One of this step's waits found that the call was canceled.
pub spec fn was_canceled_in(step: Step) -> Bool {
  any Round.listen(round) returned heard { round.step == step and heard.is_canceled }
}

// Every pack is sent its message at least once, even if the call has been canceled.
pub fn Round.run(self, known_packs: [PackId], timing: Timing) -> Tally {
  spec allowed = if @step is :prepare { timing.prepare } else { timing.confirm }

  claim every pack in result.silent { @look.has(pack) }
  claim every pack, _ in @look {
    result.silent.has(pack) or has_confirmed(pack, @batch, @step)
  }

  claim every pack, _ in @look { was_sent(pack, @step) }
  claim every pack, _ in @look {
    result.silent.has(pack) == not has_confirmed_within(pack, @batch, @step, allowed)
  }

  claim every pack, _ in @look {
    result.silent.has(pack)
      or result.prompt.has(pack) == has_confirmed_within(pack, @batch, @step, timing.prepare)
  }

  claim result.silent.is_empty() or has_waited_out(@step, allowed)
  claim result.is_canceled == was_canceled_in(@step)

  claim every Link.receive returned received {
    if received is :ok(reply) { known_packs.has(reply.pack) and 1 <= reply.batch <= @batch }
  }

  // Every pack is asked before the waiting begins. None is asked again once it has answered, or
  // once the time is up.
  claim before Round.listen(_, _, _, until) {
    until <= allowed and every pack, _ in @look { was_sent(pack, @step) }
  }

  claim before send(message) {
    not has_confirmed_within(message.pack, @batch, @step, allowed)
      and not has_waited_out(@step, allowed)
  }

  // Before each repeat, the clock showed time left, and the link hasn't been called since.
  claim before send(message) {
    if was_sent(message.pack, @step) {
      last Clock.monotonic returned now
        and Clock.monotonic.calls[0].result is some(start)
        and now - start < allowed
        and (after Link.send returned _ { Clock.monotonic called })
        and (after Link.receive returned _ { Clock.monotonic called })
    }
  }

  // It says nothing, and hears nothing, in the name of another round.
  claim every Link.send(message) returned _ {
    message.step == @step and @look.get(message.pack) == message.levels
  }

  claim every Round.listen(round) returned _ { round.step == @step }

  // The time counts from the round's first look at the clock, which is before anything is sent.
  claim before send(_) { Clock.monotonic called }
  claim before Round.listen(_, _, deadline, _) {
    Clock.monotonic.calls.size > 0 and Clock.monotonic.calls[0].result == deadline.started
  }

  deadline = Deadline {
    started: Clock.monotonic(),
    allowed: if @step is :prepare { timing.prepare } else { timing.confirm },
  }

  var tally = Tally { silent: Set.of(@look.keys()) }

  // A call that was dropped still has to send its ending. Outside a cleanup, a send after a cancel
  // would stop the call and close the rig.
  as_cleanup(() => @send_to_all())
  var repeats = Repeats(@look.size, due: deadline.elapsed() + timing.resend)

  while not tally.silent.is_empty() {
    invariant every pack, _ in @look {
      tally.prompt.has(pack) == has_confirmed_within(pack, @batch, @step, timing.prepare)
    }

    invariant every Link.receive returned received {
      if received is :ok(reply) { known_packs.has(reply.pack) and 1 <= reply.batch <= @batch }
    }

    invariant every Link.send(message) returned _ {
      message.step == @step and @look.get(message.pack) == message.levels
    }

    until = min(repeats.listen_until(deadline.elapsed()), deadline.allowed)
    heard = @listen(known_packs, deadline, until)

    // This comes before the reply is looked at, so that a late one never counts.
    if heard.elapsed >= deadline.allowed or heard.is_canceled {
      tally.is_canceled = heard.is_canceled
      return tally
    }

    if heard.reply is some(reply) and @is_confirmed_by(reply) {
      tally.confirm(reply.pack, is_prompt: heard.elapsed < timing.prepare)
    }

    repeats.count_read()
    if repeats.is_ready(heard.elapsed, heard.is_quiet) {
      @repeat_to(tally.silent, repeats.take_turn(), deadline)
      repeats.schedule(tally.silent.size, due: deadline.elapsed() + timing.resend)
    }
  }

  tally
}

// Waits for one reply, until the round is `until` old. The rules about deadlines name this
// function, since it pairs each reply with the time when it was read.
fn Round.listen(self, known_packs: [PackId], deadline: Deadline, until: Duration) -> Heard {
  claim Link.receive.calls.size == 1
  claim every Link.receive returned received {
    if received is :ok(reply) { result.reply == reply } else { result.reply is none }
  }

  claim last Clock.monotonic returned now and result.elapsed == now - deadline.started
  claim after Link.receive returned _ { Clock.monotonic called and is_canceled called }
  claim last is_canceled returned answer and result.is_canceled == answer

  time_left = until - deadline.elapsed()
  received = tasks.limit_waits(time_left, () => Link.receive(known_packs, @batch))
  Heard {
    reply: if received is :ok(reply) { reply } else { none },
    is_quiet: received is :timed_out | :canceled,
    elapsed: deadline.elapsed(),
    is_canceled: is_canceled(),
  }
}

// A claim can't name `tasks.is_canceled` itself.
fn is_canceled() -> Bool { tasks.is_canceled() }

fn Round.is_confirmed_by(self, reply: Reply) -> Bool {
  reply.batch == @batch and reply.step == @step
}

fn Round.send_to_all(self) {
  for pack, levels in @look { send(Message { pack, batch: @batch, step: @step, levels }) }
}

// Goes around all of the round's packs from position `first`, so that a pack's turn doesn't depend
// on which others have answered. Sends may be slow, so it stops at the deadline.
fn Round.repeat_to(self, silent: Set<PackId>, first: Size, deadline: Deadline) {
  packs = @look.keys()
  for offset in 0..packs.size {
    pack = packs[(first + offset) % packs.size]
    if not silent.has(pack) { continue }

    message = Message { pack, batch: @batch, step: @step, levels: @look[pack] }
    if deadline.elapsed() >= deadline.allowed { return }
    send(message)
  }
}

// The rules about messages name this function, since a proof can't follow the `Link.send` in a
// cleanup. So all but the last words have to go through it.
fn send(message: Message) {
  claim Link.send.calls.size == 1
  claim before Link.send(sent) { sent == message }

  Link.send(message)
}
