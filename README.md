# dimmer
A library for a lighting console in Rust. It changes the levels of many dimmer packs at once, on all of them or on none.

One async call runs a cue as a numbered batch. Each pack is sent a prepare message with its new levels. If they all acknowledge it before the deadline, the batch is committed. Otherwise it's aborted, and they're told to restore their old levels. The report says of each pack whether it committed, rolled back or is uncertain.

## Try it
Build the crate, and run the demo, in which one of three simulated packs stops answering:

    stet release dimmer.stet --lib rust -o dist/rust
    cargo run --manifest-path hosts/rust/Cargo.toml

## Use it
Add `stet_dimmer = { path = "dist/rust" }` to your dependencies, and implement its `Link` trait, which sends a message and receives a reply. The library takes a reply as the word of the pack that it names, so your `Link` has to drop one that came from anywhere else. hosts/rust/src/link.rs does that over UDP, by the sender's address.

```rust
use std::{collections::BTreeMap, error::Error};
use stet_dimmer::{stet::Micros, Link, Rig, Timing};

async fn lights_up(link: &impl Link, last_batch: u64) -> Result<(), Box<dyn Error>> {
    // Packs 1 and 2 have twelve channels each, and are dark. Keep one rig for the whole show.
    let look = BTreeMap::from([(1, vec![0; 12]), (2, vec![0; 12])]);
    let timing = Timing {
        prepare: Micros::from_millis(50),
        confirm: Micros::from_millis(200),
        resend: Micros::from_millis(10),
    };
    let mut rig = Rig::new(&look, last_batch, &timing)?;

    // Channels count from 0.
    let cue = BTreeMap::from([(1, BTreeMap::from([(0, 255)])), (2, BTreeMap::from([(11, 128)]))]);
    let report = rig.run(&cue, link).await?;
    println!("{:?}: {:?}", report.decision, report.outcomes);
    Ok(())
}
```

- **An uncertain pack** comes back in line with the next batch that it confirms. To send one just for that, name the pack in a cue with no channels.
- **Keep `resend` longer than a round trip.** A shorter one sends repeats to packs whose answers are still on the way, and both the packs and your `Link` then have to work through those.
- **Keep polling the future.** An answer counts from when it's read, so a console that stalls past the prepare deadline aborts the cue. The library drops `receive`'s future whenever it stops waiting, which shouldn't lose a reply.
- **Across a restart,** batch numbers keep increasing only if you give `Rig::new` a `last_batch` at least as high as any that was used. Save `rig.last_batch()? + 1` before each cue. The first number is `last_batch + 1`, so pass 0 for new packs.
- **Dropping the future** aborts a batch that's still preparing, and sends the rollback once. A commit that has begun stands. The rig stays usable, and `rig.look()` has the levels that now apply. Nothing is confirmed or repeated after a drop, so treat all of the cue's packs as uncertain.
- **An error or a panic in your `Link`** does the same to the batch, but closes the rig, and you don't learn how the batch ended. Make a new rig with the levels that you want and the number that you saved before the cue, and run a cue that names every pack. With a lower number, the broken batch's replies could pass for answers to the new one. To avoid all that, treat a message that can't be sent as lost, and return `Ok`.

## What a pack has to do
Every message has all of the pack's levels. `State::obey` in hosts/rust/src/pack.rs follows these rules.
1. Ignore a message for another pack, one about a batch that's older than the newest it has heard of, and a prepare for a batch that it has already committed or rolled back.
2. On a commit or a rollback, show the message's levels, even if it never got the prepare. On a prepare, it may show them early.
3. Then reply with the same pack, batch and step, even to a repeat.

## What's proved
An answer is *in time* if the library reads it before its round's deadline, and before the call is canceled. For any cue, any timing, and any replies in any order:
- A report has exactly the cue's packs, and never has one committed beside one that rolled back.
- No pack is told to commit until every pack in the cue has acknowledged this batch's prepare in time.
- A batch is aborted only if some pack didn't, and only once the deadline has passed or the call is canceled. `missed` names exactly those packs.
- A pack is reported as committed or rolled back exactly when it replied so in time, with this batch's number. So one that never answered is uncertain, and an older reply never stands in for an answer. It's uncertain only after the whole wait, or a cancel.
- Every pack in the cue is sent a prepare and the ending that's reported, and none is sent the other ending.
- Unless your `Link` breaks, a message isn't repeated once the library has read the pack's answer, or has seen the deadline pass.
- A prepare or a commit carries the rig's levels with just the cue's changes, and a rollback carries them without. Levels are bytes, so they're between 0 and 255.
- The rig remembers all of a committed cue, and nothing of an aborted one. It keeps the timing that it was given, and every round is run with that.
- Each of a rig's batches has a higher number than the one before, and its messages carry that number.
- Throughout each round, every pack in the cue has a last message ready in case your `Link` breaks. That's the rollback while the batch is preparing, and after that its ending, with the same number and levels as above.
- A cue is refused only if it names a pack or a channel that isn't there, or the batch numbers have run out, and the reason that's given is true. Nothing is then sent, and the rig is unchanged.
- The library's own code doesn't panic.

The compiler also checks that every staged batch is committed or aborted.

The proofs stop at the `Link`, so "sent" means handed to it. They take the clock as Stet's runtime reports it, and they don't show that a call ends.

## What's checked at run time
- Each reply has to name a pack of the rig, and a batch from 1 to the current one. It's proved that no other reply gets past this check. That the call then carries on without it is only tested.
- Each of a rig's three times has to be above zero, or `Rig::new` rejects it.

## What's only tested
- How long each wait lasts, and so that a reply which arrives in time is read in time, and that a round ends at its deadline. Also that messages are repeated at the `resend` interval, so that a cue gets over lost packets. Whole cues are compared with a model, on generated timings and losses.
- That waiting replies are read before a message is repeated, so that healthy packs confirm even on a link that's slow to read, and that a flood of stray replies doesn't stop the repeats.
- That a call counts as canceled just when it has been. From Rust, you cancel one by dropping its future.
- What the packs really show, which depends on their following the rules above. Simulated shows check all-or-none at every step, with slow and silent packs, cancels, and lost, repeated and reordered packets.
- That the rollback gets out when the future is dropped, and that the last messages get out after an error or a panic in your `Link`. The tests break each call of the `Link` in turn, with low and high batch numbers.
- The Rust console in hosts/rust/, with up to 96 packs of 512 channels over UDP, and the crate with 65,536 packs in memory. The tests include wrong addresses, and a device that answers in other packs' names.
