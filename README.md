# dimmer
This is a library for a lighting console in Rust. It changes the levels of many dimmer packs at once, on all of them or on none, so that a pack which fails doesn't leave the stage half changed.

The console keeps one *rig* for the whole show. That holds the *look*, which is the levels that every pack should show, and runs each cue as a numbered *batch*. Each of the cue's packs is sent a prepare message with its new levels. If they all acknowledge it before the deadline, the batch is committed. Otherwise it's aborted, and they're told to roll back to their old levels. The report says of each pack whether it committed, rolled back or is uncertain.

## Run a cue
Build the crate, and add `stet_dimmer = { path = "dist/rust" }` to your dependencies:

    stet release dimmer.stet --lib rust -o dist/rust

The library reaches the packs through a `Link`, which you provide. This program has one that only pretends to be a network.

```rust
use std::{collections::BTreeMap, error::Error, future::pending, sync::Mutex};
use stet_dimmer::stet::{block_on, BoxError, Micros};
use stet_dimmer::{Link, Message, Reply, Rig, Timing};

/// Packs 1 and 2 answer at once, and pack 3 is dead.
#[derive(Default)]
struct PretendLink {
    answers: Mutex<BTreeMap<u16, Reply>>,
}

impl Link for PretendLink {
    fn send(&self, message: Message) -> Result<(), BoxError> {
        let Message { pack, batch, step, .. } = message;
        if pack != 3 {
            self.answers.lock().unwrap().insert(pack, Reply { pack, batch, step });
        }
        Ok(())
    }

    async fn receive(&self, _packs: Vec<u16>, _batch: u64) -> Result<Reply, BoxError> {
        let answer = self.answers.lock().unwrap().pop_first();
        match answer {
            Some((_, reply)) => Ok(reply),
            None => pending().await,
        }
    }
}

fn main() -> Result<(), Box<dyn Error>> {
    let link = PretendLink::default();
    let timing = Timing {
        prepare: Micros::from_millis(50),  // to acknowledge a prepare
        confirm: Micros::from_millis(200), // to confirm a commit or a rollback
        resend: Micros::from_millis(10),   // between repeats to a silent pack
    };

    // There are three dark packs of four channels. They're new, so the last batch number is 0.
    let look = (1..=3).map(|pack| (pack, vec![0; 4])).collect();
    let mut rig = Rig::new(&look, 0, &timing)?;

    // Each cue sets channel 0, which is the first, on two packs.
    for (packs, level) in [([1, 2], 255), ([2, 3], 128)] {
        let cue = packs.map(|pack| (pack, BTreeMap::from([(0, level)]))).into();
        let report = block_on(rig.run(&cue, &link))?;
        println!("batch {}: {:?}, {:?}", report.batch, report.decision, report.outcomes);
    }
    println!("look: {:?}", rig.look()?);
    println!("in doubt: {:?}", rig.in_doubt()?);
    Ok(())
}
```

It prints this:

```text
batch 1: Committed, {1: Committed, 2: Committed}
batch 2: Aborted { missed: {3} }, {2: RolledBack, 3: Uncertain}
look: {1: [255, 0, 0, 0], 2: [255, 0, 0, 0], 3: [0, 0, 0, 0]}
in doubt: {3}
```

An async console awaits `rig.run` instead, and has to keep polling it, since an answer counts from when it's read. To see a longer show over UDP, run `cargo run --manifest-path hosts/rust/Cargo.toml`.

## When a pack fails
**Catch up a pack that's in doubt.** An uncertain pack may show anything, and `rig.in_doubt()` lists it until it next confirms a batch. `rig.catch_up(&packs, &link)` sends packs the levels that the rig holds for them, and each that confirms is out of doubt. If one is still dead, the call waits for the whole confirm time, and no cue can run meanwhile.

**Set a dead pack aside,** with `rig.set_aside(&packs)`, or it goes on aborting the cues that name it. Cues then skip it, and the rig keeps the levels that it should show. A committed cue may have skipped some or all of its packs, so show the operator `report.skipped`.

**Or have the rig do that.** After `rig.set_miss_limit(Some(3))`, a pack that misses three prepare deadlines in a row is set aside, and `report.newly_aside` names it. That cue is still aborted, so run it again if it's still wanted.
- Use a limit of at least 2. A console that stalls past the deadline counts a miss against each pack whose answer it hadn't read.
- Being caught up zeroes a pack's count. So a console that catches up every pack between cues never sets a slow one aside at a limit of 2 or more, unless it first runs the aborted cue again until the limit is reached.

**Bring a repaired pack back** by catching up `rig.aside()`. It returns to service only if it confirms within the prepare time as well, since a slower one would abort every cue, so look at `rig.aside()` afterward. That time counts from the start of the catch-up, so on a slow link name no more packs than a cue could.

## When a call is cut short
**Dropping the future** aborts a batch that's still preparing, and sends the rollback once. A commit that has begun stands. The rig stays usable, and `rig.look()` has the levels that now apply. Nothing is repeated or confirmed after a drop, so catch up `rig.in_doubt()`. A cue that had finished preparing still counts toward the limit, so look at `rig.aside()` too. One that's dropped sooner never sets a pack aside.

**An error or a panic in your `Link`** does the same to the batch, with one last message to each of its packs. But it closes the rig, and you don't learn how the batch ended. Make a new rig with the levels that you want, and run a cue that names every pack. To avoid all that, treat a message that can't be sent as lost, and return `Ok`.

**After the console restarts,** catch up every pack, since it may have stopped in the middle of a batch.

**A new rig needs the last batch number,** or old replies could pass for new ones. So save `rig.last_batch()? + 1` before each cue or catch-up, and give that to `Rig::new`. A new rig has no pack aside or in doubt, no limit and "changes only" off, so save `rig.aside()` too, and repeat your settings.

## Sending only what changes
A console that sends its whole look with every cue can call `rig.set_changes_only(true)`. A cue then leaves alone each pack in service that last confirmed the very levels which it asks for, and reports it as `Unchanged`. A pack that's in doubt, or that no batch of this rig has named yet, is still sent the cue.

A pack that's left alone isn't checked, so it can die or lose its levels unnoticed. To check on packs, catch them up. A cue that changes only a dead pack never sets it aside, since a cue only counts if some pack acknowledges it in time.

## Writing a link
Start from the sample UDP link in hosts/rust/src/link.rs. It needs a blocking socket, or it uses a whole core. It holds its port for up to 100 ms after it's dropped. Any link has to keep these rules:
- **Drop a reply that didn't come from the pack that it names,** since the library takes it as that pack's word. The sample trusts the sender's address.
- **Keep only the answer to the last message that each pack was sent,** with the same batch and step, and at most one for each pack. Drop the rest as they arrive. The library reads nothing between calls, so a faulty pack could otherwise pile up more old replies than the next cue has time to read.
- **Don't lose a reply when `receive`'s future is dropped,** as it is whenever the library stops waiting.
- **Have a send queue that holds a quarter of a batch's packs,** rounded up, so 16 serves 64. Repeats take turns at going first, and any four bursts then reach every healthy pack. The queue has to empty within `resend`, and four bursts and their answers have to fit in each deadline. The timing above leaves one to spare. What's sent just once, after a drop or an error, can still overflow the queue.

Keep `resend` longer than a round trip, or messages are repeated to packs whose answers are on the way.

## What a pack has to do
Every message has all of the pack's levels. `State::obey` in hosts/rust/src/pack.rs follows these rules.
1. Ignore a message for another pack, one about a batch that's older than the newest it has heard of, and a prepare for a batch that it has already committed or rolled back.
2. On a commit or a rollback, show the message's levels, even if it never got the prepare. On a prepare, it may show them early.
3. Then reply with the same pack, batch and step, even to a repeat.

## What's proved
These hold for any cue, any timing, and any replies in any order. A pack *takes part* in a cue that names it, unless it's aside or left alone. An answer is *in time* if the library reads it before the deadline and before any drop.
- **A cue is all or none.** No pack is told to commit until all that take part have acknowledged the prepare in time. If one hasn't, the batch is aborted, and they're all sent the rollback.
- **A report is the packs' own word.** A pack that takes part in a cue, or is named by a catch-up, is uncertain exactly when it didn't confirm that batch's commit or rollback in time. An older reply never stands in for an answer.
- **Messages are right.** Each batch has a higher number than the last. A prepare or a commit carries the rig's levels with just the cue's changes, and a rollback carries them without. Every level is from 0 to 255.
- **The rig keeps track.** It remembers all of a committed cue and nothing of an aborted one. When its levels for a pack change, the pack has either confirmed them or is in doubt.
- **A cue sends nothing to a pack that's aside or left alone.** It only leaves a pack alone at levels that the pack last confirmed, and never sets aside one that acknowledged its prepare in time. A pack only returns to service by confirming a catch-up within the prepare time.
- **A call is only refused for a true reason:** an unknown pack or channel, or no batch numbers left. It then sends nothing and changes nothing. The library's own code doesn't panic.

The proofs stop at the `Link`, so "sent" means handed to it, and a pack's word is any reply that it hands over in that pack's name. They're about calls in which it doesn't break, they trust the runtime's clock, and they don't show that a call ends. The claims in dimmer.stet say more, and NOTES.md has the finer rules.

## What's checked on every call
A reply is ignored unless it names a pack of the rig and a batch from 1 to the current one. A time that isn't above zero is rejected, and so is a limit of zero.

## What's only tested
- What the packs really show is only tested, since it depends on their keeping the rules above. Simulated shows check all or none at every step, with slow and silent packs, drops, and lost, repeated and reordered packets.
- The waits and repeats are only tested. The tests show that a wait ends at its deadline, that a reply which arrives in time is read in time, and that repeats get past lost packets, stray replies and a short send queue. Generated cues and shows are compared with models.
- Tests show that a drop is noticed and its rollback gets out, and that the last messages get out when your `Link` breaks.
- The Rust side is only tested, including what `look()`, `last_batch()`, `aside()` and `in_doubt()` return. That covers the example above, the sample link with up to 96 packs of 512 channels, and the crate with 65,536 packs in memory.
