// Changes the levels of many dimmer packs at once, on all of them or on none.

must not panic

import ./batch { Batch, CatchUp, CatchUpReport, Outcome, Report }
import ./last_words { LastWords }
import ./link { BatchNumber, Link, Step, has_confirmed, was_sent }
import ./look { Cue, Look, PackId, Refusal }
import ./misses { MissLimit, Misses, has_met, has_missed }
import ./round { Timing, has_confirmed_within, has_waited_out, was_canceled_in }
import ./standing { Standing, Standings }

// The claims here need two ways to say that a pack answered. `has_confirmed` says that the `Link`
// really handed over that reply, but not when. `has_confirmed_within` says that it was read in
// time, but takes the library's own `Round.listen` at its word for what was read.

// The claims about messages and replies name these functions, so nothing may go around them.
claim never uses Link.send except [round.send, last_words.say]
claim never uses round.send except [Rig.run, Rig.catch_up]
claim never uses Link.receive except [round.Round.listen]

// A theater's packs, with the levels that they should be showing.
pub type Rig {
  look: Look,
  last_batch: BatchNumber,
  timing: Timing,
  aside: Set<PackId> = Set(),
  standings: Standings = Standings(),
  misses: Misses = Misses(none),
  is_changes_only: Bool = false,
}
  claim every method { @last_batch >= old @last_batch and @timing == old @timing }
  claim every method except [set_miss_limit] { @misses.limit == old @misses.limit }
  claim every method except [set_changes_only] { @is_changes_only == old @is_changes_only }
  claim every method except [catch_up] {
    every pack in old @aside { @aside.has(pack) }
  }

spec fn Rig.leaves_alone(self, pack: PackId, cue: Cue) -> Bool {
  @is_changes_only
    and not @aside.has(pack)
    and @standings.of(pack) is :settled
    and look.is_kept(pack, cue, @look)
}

spec fn Rig.takes_part(self, pack: PackId, cue: Cue) -> Bool {
  cue.has(pack) and not @aside.has(pack) and not @leaves_alone(pack, cue)
}

// The step of a cue's last round.
spec fn ending_of(report: Report) -> Step {
  if report.decision is :committed { :commit } else { :roll_back }
}

// `look` has every pack, with the levels to go back to if its first batch is aborted. `last_batch`
// is at least the highest batch number that the packs may have heard, or 0 if they've heard none.
export fn Rig.new(take look: Look, last_batch: BatchNumber, timing: Timing) -> Rig {
  claim identical(result.look(), look) and result.last_batch() == last_batch
  claim result.timing == timing and result.aside().is_empty() and result.in_doubt().is_empty()
  claim result.misses.limit is none and not result.is_changes_only
  claim every pack: PackId { result.standings.of(pack) is :never_named }

  Rig { look, last_batch, timing }
}

// The levels of every pack, after the batches that were committed.
export fn Rig.look(self) -> Look { @look }

// The number of the latest cue or catch-up, however it ended. The next is one higher.
export fn Rig.last_batch(self) -> BatchNumber { @last_batch }

// The packs that cues skip. The others are in service.
export fn Rig.aside(self) -> Set<PackId> { @aside }

// The packs whose latest outcome is uncertain, even if that call was dropped before it could
// report.
export fn Rig.in_doubt(self) -> Set<PackId> { @standings.in_doubt }

// Takes packs out of service, so that cues neither send to them nor wait for them.
export fn Rig.set_aside(edit self, packs: Set<PackId>) fails Refusal {
  claim succeeds == every pack in packs { (old @look).has(pack) }
  claim if fails { identical(self, old self) }
  claim if fails Refusal.unknown_pack(pack) { packs.has(pack) and not @look.has(pack) }
  claim not fails Refusal.unknown_channel(_, _) and not fails Refusal.out_of_batch_numbers

  claim identical(self, Rig { ..old self, aside: @aside })
  claim if succeeds {
    every pack: PackId {
      @aside.has(pack) == ((old @aside).has(pack) or packs.has(pack))
    }
  }

  for pack in packs {
    if not @look.has(pack) { fail :unknown_pack(pack) }
  }

  @aside.add_all(packs)
}

// From now on, a pack is set aside once it has missed `limit` prepare deadlines in a row, or never
// if that's none. Every pack's count starts again from zero.
export fn Rig.set_miss_limit(edit self, limit: MissLimit?) {
  claim identical(self, Rig { ..old self, misses: @misses })
  claim @misses.limit == limit and every pack: PackId { @misses.count(pack) == 0 }

  @misses = Misses(limit)
}

// While this is on, a cue leaves alone each pack in service that last confirmed the very levels
// that the cue asks of it. Such a pack is sent nothing, so nothing shows that it's still alive.
export fn Rig.set_changes_only(edit self, is_on: Bool) {
  claim identical(self, Rig { ..old self, is_changes_only: is_on })

  @is_changes_only = is_on
}

// Runs a cue as one batch. The packs in service that it names take part, unless it leaves them
// alone. It's committed if they all prepare in time, and is otherwise aborted. Channels that it
// leaves out keep their levels.
export fn Rig.run(edit self, cue: Cue) waits -> Report fails Refusal {
  // --- All or none ---

  // Nobody is told to commit until every pack that takes part has prepared in time.
  claim before round.send(message) {
    if message.step is :commit {
      every pack, _ in cue {
        if (old self).takes_part(pack, cue) {
          has_confirmed(pack, message.batch, :prepare)
            and has_confirmed_within(pack, message.batch, :prepare, old @timing.prepare)
        }
      }
    }
  }

  // A batch is committed if they all did. Otherwise `missed` has exactly those that didn't, and
  // they were given all of their time.
  claim if succeeds {
    every pack: PackId {
      (result.decision is :aborted(missed) and missed.has(pack))
        == ((old self).takes_part(pack, cue)
          and not has_confirmed_within(pack, result.batch, :prepare, old @timing.prepare))
    }
  }

  claim if succeeds and result.decision is :aborted(missed) {
    not missed.is_empty() and has_waited_out(:prepare, old @timing.prepare)
  }

  // Every pack that takes part is sent a prepare and the ending that's reported, and none is sent
  // the other.
  claim if succeeds {
    every pack, _ in cue {
      if (old self).takes_part(pack, cue) {
        was_sent(pack, :prepare) and was_sent(pack, ending_of(result))
      }
    }
  }

  claim if succeeds {
    every Link.send(message) returned _ {
      message.step is :prepare or message.step == ending_of(result)
    }
  }

  // The report never has one pack committed beside one that rolled back.
  claim if succeeds {
    every _, outcome in result.outcomes {
      outcome is :uncertain | :unchanged
        or (outcome is :committed) == (result.decision is :committed)
    }
  }

  // --- Each pack's outcome ---

  // The report covers the cue's packs.
  claim if succeeds {
    every pack: PackId { result.outcomes.has(pack) == cue.has(pack) }
  }

  // A commit or a rollback is only reported on the pack's own word, about this very batch.
  claim if succeeds {
    every pack, outcome in result.outcomes {
      match outcome {
        :committed => has_confirmed(pack, result.batch, :commit)
        :rolled_back => has_confirmed(pack, result.batch, :roll_back)
        :uncertain | :unchanged => true
      }
    }
  }

  // A pack that takes part is uncertain exactly when it didn't confirm the ending, given all of its
  // time.
  claim if succeeds {
    every pack, outcome in result.outcomes {
      if (old self).takes_part(pack, cue) {
        if has_confirmed_within(pack, result.batch, ending_of(result), old @timing.confirm) {
          outcome is not :uncertain
        } else {
          outcome is :uncertain and has_waited_out(ending_of(result), old @timing.confirm)
        }
      }
    }
  }

  // --- Numbers, messages and replies ---

  // Each batch has a new number, and every round runs on the rig's own timing.
  claim if succeeds {
    result.batch == old @last_batch + 1 and @last_batch == result.batch
  }

  claim before round.Round.run(_, _, timing) { timing == old @timing }

  // A message is for a pack that takes part. It has this batch's number, and the levels that belong
  // to its step.
  claim before round.send(message) {
    message.batch == old @last_batch + 1 and (old self).takes_part(message.pack, cue)
  }

  claim before round.send(message) {
    if message.step is :roll_back {
      (old @look).get(message.pack) == message.levels
    } else {
      look.is_asked_for(message.levels, message.pack, cue, old @look)
    }
  }

  // No reply gets in unless it names a pack of the rig and a batch that has begun. This is only
  // true because of the guard on `Link.receive`, and of what that's given to compare with.
  claim every Link.receive returned received {
    if received is :ok(reply) {
      (old @look).has(reply.pack) and 1 <= reply.batch <= old @last_batch + 1
    }
  }

  // --- What the rig remembers ---

  // It remembers all of a committed cue, and nothing of an aborted one. That doesn't depend on
  // which packs it left alone.
  claim every pack: PackId {
    if succeeds and result.decision is :committed and cue.has(pack) {
      @look.get(pack) is some(levels) and look.is_asked_for(levels, pack, cue, old @look)
    } else {
      @look.get(pack) == (old @look).get(pack)
    }
  }

  // An ending carries just what the rig then holds.
  claim if succeeds {
    every Link.send(message) returned _ {
      message.step is :prepare or @look.get(message.pack) == message.levels
    }
  }

  // A pack is in doubt while its latest outcome is uncertain, and settled while it's any other.
  claim if succeeds {
    every pack: PackId {
      @standings.of(pack) == match result.outcomes.get(pack) {
        none => (old @standings).of(pack)
        some(:uncertain) => :in_doubt
        some(_) => :settled
      }
    }
  }

  // The rig is never wrongly sure of a pack. One that's out of doubt has confirmed the ending, or
  // else was so already, at the same levels. In that case, the cue left it out, or left it alone on
  // the strength of an earlier confirmation.
  claim if succeeds {
    every pack, levels in @look {
      earlier = (old @standings).of(pack)
      @standings.of(pack) is :in_doubt
        or has_confirmed(pack, result.batch, ending_of(result))
        or ((not cue.has(pack) or (earlier is :settled and not (old self).takes_part(pack, cue)))
          and earlier is not :in_doubt
          and (old @look).get(pack) == levels)
    }
  }

  // --- Refusals ---

  // A cue is refused only if it doesn't fit the rig, or the numbers have run out.
  claim succeeds == (look.fits(cue, old @look) and old @last_batch < u64.max_value())
  claim if fails { identical(self, old self) and Link.send never called }

  // The reason that's given is true.
  claim if fails Refusal.unknown_pack(pack) { cue.has(pack) and not (old @look).has(pack) }
  claim if fails Refusal.out_of_batch_numbers { old @last_batch == u64.max_value() }
  claim if fails Refusal.unknown_channel(pack, channel) {
    cue.get(pack) is some(settings)
      and settings.has(channel)
      and (old @look).get(pack) is some(levels)
      and channel >= levels.size
  }

  // --- Packs that are aside, and the limit on misses ---

  // A pack that was aside is skipped and uncertain.
  claim if succeeds {
    every pack: PackId {
      result.skipped.has(pack) == (cue.has(pack) and (old @aside).has(pack))
    }
  }

  claim if succeeds {
    every pack in result.skipped { result.outcomes.get(pack) == Outcome.uncertain }
  }

  // The report names every pack that the cue sets aside.
  claim if succeeds {
    every pack: PackId {
      @aside.has(pack) == ((old @aside).has(pack) or result.newly_aside.has(pack))
    }
  }

  // A cue counts if there's a limit, it wasn't dropped while preparing, and some pack prepared in
  // time. Each pack that missed the deadline then has one more miss, or is set aside, and each that
  // met it has none. Nothing that happens in the last round comes into it.
  claim if succeeds {
    is_counted = @misses.limit is not none
      and not was_canceled_in(:prepare)
      and any pack, _ in cue { has_met(result, pack) }
    every pack: PackId {
      earlier = (old @misses).count(pack)
      if is_counted and has_missed(result, pack) and @misses.limit is some(limit) {
        result.newly_aside.has(pack) == (earlier + 1 >= limit)
          and (result.newly_aside.has(pack) or @misses.count(pack) == earlier + 1)
      } else {
        not result.newly_aside.has(pack)
          and @misses.count(pack) == if is_counted and has_met(result, pack) { 0 } else { earlier }
      }
    }
  }

  // However it counts, a cue never loses a pack that answered in time, nor all that took part
  // at once.
  claim if succeeds {
    every pack in result.newly_aside {
      (old self).takes_part(pack, cue)
        and not has_confirmed_within(pack, result.batch, :prepare, old @timing.prepare)
    }
  }

  claim if succeeds and not result.newly_aside.is_empty() {
    any pack, _ in cue { (old self).takes_part(pack, cue) and not @aside.has(pack) }
  }

  // --- Packs that are left alone ---

  // A pack is unchanged exactly when it's left alone, however the batch ends.
  claim if succeeds {
    every pack, outcome in result.outcomes {
      (outcome is :unchanged) == (old self).leaves_alone(pack, cue)
    }
  }

  // Such a pack is never one that the cue moves or that's in doubt, and nothing happens to it.
  claim if succeeds {
    every pack, outcome in result.outcomes {
      if outcome is :unchanged {
        @is_changes_only
          and @look.get(pack) == (old @look).get(pack)
          and (old @standings).of(pack) is :settled
          and @standings.of(pack) is :settled
          and not @aside.has(pack)
          and @misses.count(pack) == (old @misses).count(pack)
      }
    }
  }

  claim if succeeds {
    every Link.send(message) returned _ { result.outcomes.get(message.pack) != Outcome.unchanged }
  }

  // --- Last words, which are sent if the `Link` breaks ---

  // They keep the same rules as any other message.
  claim before LastWords.new(ending) {
    ending.batch == old @last_batch + 1
      and every pack: PackId { ending.look.has(pack) == (old self).takes_part(pack, cue) }
  }

  claim before LastWords.new(ending) {
    every pack, levels in ending.look {
      match ending.step {
        :prepare => false
        :roll_back => (old @look).get(pack) == levels
        :commit => look.is_asked_for(levels, pack, cue, old @look)
          and has_confirmed_within(pack, ending.batch, :prepare, old @timing.prepare)
      }
    }
  }

  // Each round runs with one set of them ready. They roll back a batch that's preparing, and
  // otherwise repeat its ending.
  claim before round.Round.run(running) {
    LastWords.new.calls.size == LastWords.withdraw.calls.size + 1
      and last LastWords.new(ending) returned _
      and ending.step == if running.step is :prepare { :roll_back } else { running.step }
  }

  claim LastWords.new.calls.size == LastWords.withdraw.calls.size

  change =
    look.plan(@look, cue, @aside, pack => @is_changes_only and @standings.of(pack) is :settled)
  staged = @next_batch().stage(change)
  has_finished_preparing = not staged.is_canceled
  var report = if staged.missed.is_empty() {
    prove every pack, _ in staged.change.new_look {
      has_confirmed(pack, @last_batch, :prepare)
        and has_confirmed_within(pack, @last_batch, :prepare, @timing.prepare)
    }

    look.update(edit @look, staged.change.new_look)
    look.update(edit @look, staged.change.aside_look)
    staged.commit()
  } else {
    staged.abort()
  }

  // A dropped call gets here too, since a cancel only ends its waits.
  @standings.record_cue(report.outcomes)

  // A pack whose time to prepare was cut short hasn't missed a deadline.
  if has_finished_preparing {
    report.newly_aside = @misses.record(report)
    @aside.add_all(report.newly_aside)

    // A pack that met the deadline is the one that stays in service, whichever others don't.
    prove every pack, _ in cue {
      if has_met(report, pack) { (old self).takes_part(pack, cue) and not @aside.has(pack) }
    }
  }

  report
}

// Sends each of these packs the levels that the rig holds for it, as one batch. Each that confirms
// them in time is out of doubt, whatever the others do. One that's aside returns to service only if
// it confirms them within the prepare time as well, since a slower one would abort every cue.
export fn Rig.catch_up(edit self, packs: Set<PackId>) waits -> CatchUpReport fails Refusal {
  // --- Each pack's outcome ---

  // The report covers just these packs.
  claim if succeeds {
    every pack: PackId { result.outcomes.has(pack) == packs.has(pack) }
  }

  // A pack is only caught up on its own word, about this very batch.
  claim if succeeds {
    every pack, outcome in result.outcomes {
      outcome is :uncertain or has_confirmed(pack, result.batch, :roll_back)
    }
  }

  // It's caught up exactly when it confirmed in time, given all of its time.
  claim if succeeds {
    every pack, outcome in result.outcomes {
      if has_confirmed_within(pack, result.batch, :roll_back, old @timing.confirm) {
        outcome is :caught_up
      } else {
        outcome is :uncertain and has_waited_out(:roll_back, old @timing.confirm)
      }
    }
  }

  // --- Numbers, messages and replies ---

  // The batch has a new number, and runs on the rig's own timing.
  claim if succeeds {
    result.batch == old @last_batch + 1 and @last_batch == result.batch
  }

  claim before round.Round.run(_, _, timing) { timing == old @timing }

  // Each of its packs is sent the rig's levels as a rollback, and nothing else is sent.
  claim if succeeds {
    every pack in packs { was_sent(pack, :roll_back) }
  }

  claim before round.send(message) {
    message.batch == old @last_batch + 1
      and message.step is :roll_back
      and packs.has(message.pack)
      and (old @look).get(message.pack) == message.levels
  }

  // No reply gets in unless it names a pack of the rig and a batch that has begun.
  claim every Link.receive returned received {
    if received is :ok(reply) {
      (old @look).has(reply.pack) and 1 <= reply.batch <= old @last_batch + 1
    }
  }

  // --- What the rig remembers ---

  claim identical(@look, old @look)

  // No pack gets back into service that a cue couldn't have waited for, and none is put out of it.
  claim every pack: PackId {
    if @aside.has(pack) != (old @aside).has(pack) {
      packs.has(pack)
        and not @aside.has(pack)
        and has_confirmed_within(pack, @last_batch, :roll_back, old @timing.prepare)
    }
  }

  // What becomes of each pack follows from its own answer alone.
  claim if succeeds {
    every pack: PackId {
      is_back = result.outcomes.get(pack) is some(:caught_up)
        and has_confirmed_within(pack, result.batch, :roll_back, old @timing.prepare)
      @aside.has(pack) == ((old @aside).has(pack) and not is_back)
    }
  }

  claim if succeeds {
    every pack: PackId {
      @standings.of(pack) == match result.outcomes.get(pack) {
        some(:caught_up) => :settled
        some(:uncertain) => :in_doubt
        none => (old @standings).of(pack)
      }
    }
  }

  claim if succeeds {
    every pack: PackId {
      is_caught_up = result.outcomes.get(pack) is some(:caught_up)
      @misses.count(pack) == if is_caught_up { 0 } else { (old @misses).count(pack) }
    }
  }

  // --- Refusals ---

  // It's refused only if it names an unknown pack, or the numbers have run out.
  claim succeeds
    == ((every pack in packs { (old @look).has(pack) }) and old @last_batch < u64.max_value())
  claim if fails { identical(self, old self) and Link.send never called }

  // The reason that's given is true.
  claim if fails Refusal.unknown_pack(pack) { packs.has(pack) and not (old @look).has(pack) }
  claim if fails Refusal.out_of_batch_numbers { old @last_batch == u64.max_value() }
  claim never fails Refusal.unknown_channel(_, _)

  // --- Last words, which are sent if the `Link` breaks ---

  // The round runs with one set of them ready, which repeat its messages.
  claim before LastWords.new(ending) {
    ending.batch == old @last_batch + 1
      and ending.step is :roll_back
      and (every pack: PackId { ending.look.has(pack) == packs.has(pack) })
      and every pack, levels in ending.look { (old @look).get(pack) == levels }
  }

  claim before round.Round.run(_) {
    LastWords.new.calls.size == LastWords.withdraw.calls.size + 1
  }

  claim LastWords.new.calls.size == LastWords.withdraw.calls.size

  held = look.select(@look, packs)
  CatchUp { report, prompt } = @next_batch().catch_up(held)
  for pack, outcome in report.outcomes {
    invariant every other: PackId {
      is_caught_up = report.outcomes.get(other) is some(:caught_up) and not _rest.has(other)
      @aside.has(other) == ((old @aside).has(other) and not (is_caught_up and prompt.has(other)))
        and @misses.count(other) == if is_caught_up { 0 } else { (old @misses).count(other) }
    }

    @standings.record(pack, is_confirmed: outcome is :caught_up)
    if outcome is :caught_up {
      @misses.forget(pack)
      if prompt.has(pack) { @aside.swap_remove(pack) }
    }
  }

  report
}

// Uses up the next number, so any other reason to refuse a call has to be looked for first.
fn Rig.next_batch(edit self) -> Batch fails Refusal {
  @last_batch = @last_batch.checked_add(1) else fail Refusal.out_of_batch_numbers
  Batch { number: @last_batch, known_packs: @look.keys(), timing: @timing }
}
