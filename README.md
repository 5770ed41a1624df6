# dimmer
A library for a lighting console in Rust. It changes the levels of many dimmer packs at once, on all of them or on none.

One async call runs a cue as a numbered batch. Each pack is sent a prepare message with its new levels. If they all acknowledge it before the deadline, the batch is committed. Otherwise it's aborted, and they're told to restore their old levels. The report says of each pack whether it committed, rolled back or is uncertain.

A dead pack can be set aside, by the console or after a number of missed deadlines, so that the show goes on without it. The rig keeps the levels that it should show, and a catch-up brings it back at those.

A console that sends its whole look with every cue can switch on "changes only", so that packs which a cue doesn't change are left alone.

## Try it
Build the crate, and run the demo, in which one of three simulated packs dies, is set aside and is brought back:

    stet release dimmer.stet --lib rust -o dist/rust
    cargo run --manifest-path hosts/rust/Cargo.toml

## Use it
Add `stet_dimmer = { path = "dist/rust" }` to your dependencies, and implement its `Link` trait, which sends a message and receives a reply. It has to drop two kinds of reply, as hosts/rust/src/link.rs does over UDP:
- **One that didn't come from the pack that it names,** since the library takes it as that pack's word. The sample goes by the sender's address.
- **One that doesn't answer the last message that its pack was sent,** with the same batch and step. Drop it as it arrives, and keep at most one unread answer for each pack. The library reads nothing between calls, so a faulty pack could otherwise fill your memory with old replies, and the next cue would run out of time reading them. Don't just keep each pack's latest reply, since an old one could then replace its answer.

```rust
use std::{collections::BTreeMap, error::Error};
use stet_dimmer::{stet::Micros, Link, Rig, Timing};

async fn lights_up(link: &impl Link, last_batch: u64) -> Result<(), Box<dyn Error>> {
    // Packs 1 and 2 have twelve channels each, and are dark. Keep one rig for the whole show.
    let look = BTreeMap::from([(1, vec![0; 12]), (2, vec![0; 12])]);
    let timing = Timing {
        prepare: Micros::from_millis(50),
        confirm: Micros::from_millis(200),
        resend: Micros::from_millis(10),
    };
    let mut rig = Rig::new(&look, last_batch, &timing)?;

    // Channels count from 0.
    let cue = BTreeMap::from([(1, BTreeMap::from([(0, 255)])), (2, BTreeMap::from([(11, 128)]))]);
    let report = rig.run(&cue, link).await?;
    println!("{:?}: {:?}", report.decision, report.outcomes);
    Ok(())
}
```

- **An uncertain pack** is listed by `rig.in_doubt()` until it next confirms a batch. To send one just for that, catch it up.
- **Keep `resend` longer than a round trip.** A shorter one sends repeats to packs whose answers are still on the way, and both the packs and your `Link` then have to work through those.
- **Your link's send queue has to hold a quarter of a round's packs,** rounded up, so a queue of 16 serves 64 packs. Each time that messages are repeated, they start a quarter of the way further around the packs. So any four bursts in a row reach every healthy pack, whichever others are dead.
  - The queue has to empty within `resend`, and four bursts and their answers have to fit in the prepare time, and in the confirm time. The timing above fits five in a prepare, which leaves one to spare if the queue is still full from the last call.
  - What's sent just once, after a drop or an error, can still overflow the queue. After a drop, catch up `rig.in_doubt()`.
- **Keep polling the future.** An answer counts from when it's read, so a console that stalls past the prepare deadline aborts the cue. The library drops `receive`'s future whenever it stops waiting, which shouldn't lose a reply.
- **Across a restart,** batch numbers keep increasing only if you give `Rig::new` a `last_batch` at least as high as any that was used. Save `rig.last_batch()? + 1` before each cue or catch-up. The first number is `last_batch + 1`, so pass 0 for new packs.
- **Dropping the future** aborts a batch that's still preparing, and sends the rollback once. A commit that has begun stands. The rig stays usable, and `rig.look()` has the levels that now apply. Nothing is confirmed or repeated after a drop, and `rig.in_doubt()` has each of the call's packs that hadn't confirmed the ending, except any that it left alone. A future that was never polled has done nothing.
- **An error or a panic in your `Link`** does the same to the batch, but closes the rig, and you don't learn how the batch ended. Make a new rig with the levels that you want and the number that you saved before the call. With a lower number, the broken batch's replies could pass for answers to the new one. A new rig has no pack aside, no limit and "changes only" off, so save `rig.aside()` before each call too, and set all three again. Then run a cue that names every pack. To avoid all that, treat a message that can't be sent as lost, and return `Ok`.

## Getting past a dead pack
```rust
// Set aside any pack that misses three prepare deadlines in a row.
rig.set_miss_limit(Some(3))?;

// Or set one aside now. Cues may still name it, and the rig keeps what it should show.
rig.set_aside(&BTreeSet::from([2]))?;
let report = rig.run(&cue, link).await?;
println!("skipped {:?}, and set aside {:?}", report.skipped, report.newly_aside);

// Once it's repaired, send it the rig's levels. It's back in service if it confirms them promptly.
let report = rig.catch_up(&rig.aside()?, link).await?;
println!("{:?}, and still aside: {:?}", report.outcomes, rig.aside()?);
```

- **Use a limit of at least 2.** A console that stalls past the deadline counts a miss against each pack whose answer it hadn't read, so with a limit of 1, one stall can set healthy packs aside.
- **A committed cue may have skipped packs,** or even all of its packs, so show the operator `skipped`.
- **The cue that sets a pack aside is still aborted.** Run it again if it's still wanted.
- **A dropped cue counts too, once it has finished preparing.** There's no report then, so look at `rig.aside()`. A console that always drops its cues before the prepare deadline never sets a pack aside.
- **A pack that's caught up may still be aside.** It only returns to service if it confirms within the prepare time too, since a slower one would abort every cue. That time counts from the start of the catch-up, so keep polling, and on a slow link name no more packs than a cue could.
- **A catch-up waits for the whole confirm deadline** if any of its packs is still dead, and no cue can run meanwhile.

## Sending only what changes
```rust
rig.set_changes_only(true)?;

// Packs that already show what the cue asks are sent nothing, and are `Outcome::Unchanged`.
let report = rig.run(&whole_look, link).await?;
```

- **A pack that's left alone isn't checked, so it can die unnoticed,** or restart and lose its levels. To check on packs, catch them up.
- **A pack is only left alone at levels that it has confirmed.** One that's in doubt, or that no batch of this rig has named yet, is sent the cue even if its levels stay the same. So a new rig's first cue reaches every pack in service that it names, and a dead pack that's in doubt aborts each cue that names it until it's set aside.
- **A cue that changes only a dead pack never sets it aside,** since no pack acknowledged the prepare.

NOTES.md has the exact rules, such as which cues count toward the limit.

## What a pack has to do
Every message has all of the pack's levels. `State::obey` in hosts/rust/src/pack.rs follows these rules.
1. Ignore a message for another pack, one about a batch that's older than the newest it has heard of, and a prepare for a batch that it has already committed or rolled back.
2. On a commit or a rollback, show the message's levels, even if it never got the prepare. On a prepare, it may show them early.
3. Then reply with the same pack, batch and step, even to a repeat.

## What's proved
A cue has two *rounds*, each with its own deadline: the prepare, and then its *ending*, which is the commit or the rollback. An answer is *in time* if the library reads it before its round's deadline, and before the call is canceled by dropping its future. A cue's packs are *in service* unless they were aside when it began, and those *take part* unless it leaves them alone. A *last message* is one that's held ready during a round, to be sent if your `Link` breaks.

For any cue, any timing, and any replies in any order:
- A report has exactly the cue's packs, and never has one committed beside one that rolled back.
- No pack is told to commit until all the packs that take part have acknowledged this batch's prepare in time.
- A batch is aborted only if one of those didn't, and only once the deadline has passed or the call is canceled. `missed` names exactly those packs.
- A pack that takes part is reported as committed or rolled back exactly when it replied so in time, with this batch's number. So one that never answered is uncertain, and an older reply never stands in for an answer. It's uncertain only after the whole wait, or a cancel.
- Each pack that takes part is sent a prepare and the ending that's reported, and none is sent the other ending.
- Unless your `Link` breaks, a round doesn't repeat a message once it has read the pack's answer, and no repeat begins after the round's deadline. That's by a look at the clock before each repeat, with no call of your `Link` in between.
- A prepare or a commit carries the rig's levels with just the cue's changes, and a rollback carries them without. Levels are bytes, so they're between 0 and 255.
- The rig remembers all of a committed cue, and nothing of an aborted one, even for a pack that's aside. It keeps the timing that it was given, and every round is run with that.
- Each of a rig's batches has a higher number than the one before, and its messages carry that number.
- Throughout each round, each pack that takes part has a last message ready. That's the rollback while the batch is preparing, and after that its ending, with the same number and levels as above.
- A cue is refused only if it names a pack or a channel that isn't there, or the batch numbers have run out, and the reason that's given is true. Nothing is then sent, and the rig is unchanged.
- The library's own code doesn't panic.

And of packs that are aside or in doubt:
- A cue sends nothing to a pack that's aside, and has no last message ready for it. `skipped` names exactly the cue's packs that were aside, and each is uncertain.
- Setting packs aside sends nothing, and changes nothing else. A pack returns to service only by confirming, in time and within the prepare time, a catch-up that names it.
- A catch-up takes the next number, and sends each of its packs a rollback with the rig's levels, which don't change. It sends nothing else, and its last messages are those same rollbacks.
- A pack is caught up exactly when it confirmed that batch in time, and is then out of doubt. If it was aside, it returns to service exactly when it confirmed within the prepare time as well. Any other pack that the catch-up names is in doubt, and stays aside or in service as it was. That only happens after the whole wait, or a cancel. A catch-up never sets a pack aside.
- A pack is in doubt exactly when its latest outcome is uncertain, even if that call was canceled.
- A pack comes out of doubt only by confirming the very levels that the rig then holds for it. When the rig's levels for a pack change, either the pack has confirmed them or it's in doubt.
- A cue counts toward the limit on misses exactly when there is a limit, the library didn't find the call canceled while it was preparing, and some pack that takes part prepared in time. So a later drop makes no difference to any count, or to which packs are aside. A cue that counts adds one to the count of each pack that missed the deadline, and zeroes the count of each that met it. Setting the limit zeroes every count, and being caught up zeroes that pack's.
- A cue sets aside exactly the packs that reach the limit, and `newly_aside` names them. That's never a pack that prepared in time, and never all the packs that took part.
- A set-aside or a catch-up is refused only if it names a pack that isn't there, or a catch-up if the numbers have run out. The reason is true, nothing is sent, and the rig is unchanged.

And of "changes only":
- A new rig has it off. Only the switch changes it, and that sends nothing and changes nothing else.
- A cue leaves a pack alone exactly when the switch is on, the pack is in service and out of doubt, and the cue asks for just the levels that the pack last confirmed to this rig. So with the switch off, every pack in service that the cue names takes part.
- Such a pack is reported as unchanged, however the batch ends, and no other is. It's sent nothing, and no last message is ready for it. It isn't missed, skipped, set aside or put in doubt, and keeps its levels and its count.
- A cue in which no pack takes part is committed, and takes a number.
- What the rig holds after a committed cue follows from the cue and the levels before it, whether the switch is on or off.

The compiler also checks that every staged batch is committed or aborted.

The proofs stop at the `Link`. So "sent" means handed to it, and a pack's answer is any reply that it hands over in that pack's name. The rules about reports and what the rig holds are for calls in which your `Link` doesn't break. The proofs take the clock as Stet's runtime reports it, and they don't show that a call ends.

## What's checked at run time
- Each reply has to name a pack of the rig, and a batch from 1 to the current one. It's proved that no other reply gets past this check. That the call then carries on without it is only tested.
- Each of a rig's three times has to be above zero, or `Rig::new` rejects it. Likewise `set_miss_limit` rejects a limit of zero.

## What's only tested
- How long each wait lasts, and so that a reply which arrives in time is read in time, and that a round ends at its deadline and isn't run a second time. Also that messages are repeated at the `resend` interval, so that a cue gets over lost packets. Whole cues are compared with a model, on generated timings and losses.
- That repeats take turns, so that a send queue which holds a quarter of the packs reaches every healthy one in time. That's tested in each kind of round, with up to 64 packs and generated sets of dead ones.
- That waiting replies are read before a message is repeated, so that healthy packs confirm even on a link that's slow to read, and that a flood of stray replies doesn't stop the repeats.
- That `rig.look()`, `last_batch()`, `aside()` and `in_doubt()` return what the rig holds. The proofs are about what it holds.
- That a call counts as canceled just when it has been.
- What the packs really show, which depends on their following the rules above. Simulated shows check all-or-none at every step, with slow and silent packs, cancels, and lost, repeated and reordered packets. Those that set packs aside, catch them up and leave them alone also check that each pack that's unchanged or out of doubt shows the rig's levels, and on a sound network they're compared with a model.
- That the rollback gets out when the future is dropped, and that the last messages get out after an error or a panic in your `Link`. The tests break each call of the `Link` in turn, with low and high batch numbers.
- The Rust console in hosts/rust/, with up to 96 packs of 512 channels over UDP, and the crate with 65,536 packs in memory. The tests include wrong addresses, a device that answers in other packs' names, and a pack that floods the link with old replies between cues.
