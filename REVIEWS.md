# Reviews

## 2027-01-07, at 58ea2e6
One minor bug. Nothing that was tried gave a wrong decision, outcome or level.

### What was tried
All of it called a release build of the crate from Rust, in real time.
- 3,200 random shows, of about 177,000 cues and catch-ups, against a model written from NOTES.md. They mixed "changes only", limits, packs aside, dead and mute packs, lost, repeated, reordered and stray packets, drops and broken links. Every message, report and standing agreed, and each pack that was named and out of doubt showed the rig's levels.
- An error or a panic in `send` for up to 65,516 packs at once, and during a drop. A drop while the console panics, and one whose rollback takes 7 s to send. Each pack that could be reached was sent its rollback.
- A future that's finished or dropped on another thread, two rigs at once, and times from 1 microsecond to 100 s.
- 300,000 cues, 300,000 drops and 60,000 broken links, with no growth in memory.
- Up to 600 packs of 512 channels over UDP, and a pack of 70,000 channels. In memory, with the README's timing, a cue for 8,192 packs is committed, and one for 16,384 runs out of time and is aborted.

### Bugs
1. **Minor: repeats go on after the round's deadline, and hold up the rollback.**
   - Input: packs 0 to 29, of 12 channels, with the README's timing (prepare 50 ms, confirm 200 ms, resend 10 ms). Pack 0 answers at once, and the rest are dead. The `Link` takes 1 ms for each `send`. A cue sets channel 0 of every pack to 1.
   - Right answer: no prepare is sent after 50 ms, and the rollback begins then. NOTES.md says that a message is repeated "until the round's deadline, and never after that", and README.md that a round ends at its deadline.
   - What it did: in each of three runs, 19 of the 59 prepares were sent after the deadline, the last at 69 ms. The first rollback went at 70 ms, so a pack that applied the cue early would show it 20 ms too long. The cue is aborted either way.
   - It takes a slow `send` to matter. With 48 packs and 100 microseconds a send, 9 prepares were late, by under 1 ms. It didn't show in 100 cues on the sample UDP link.

### For the owner to decide
These follow README.md and NOTES.md, but could hurt a show. Each was seen.
1. **A console that drops slow cues never sets a dead pack aside.** With a limit of 2 and one of three packs dead, 20 cues were each dropped after 100 ms, as they would be by a console that moves on to its next cue. The pack had missed all 20 prepare deadlines, but stayed in service, and no cue was committed. Should a miss count when the drop comes after the prepare deadline?
2. **With "changes only", a pack that restarts stays dark, with no warning.** A pack confirmed 100 and then restarted at 0. Sending the whole look again gave a committed batch, with that pack unchanged, not in doubt and still at 0. The ticket accepts that a pack can die unnoticed. Is that also acceptable for one that's alive, and that the same cue would mend with the switch off?
3. **With "changes only", a dead pack is never set aside by cues that change only it.** With a limit of 2, four such cues were aborted and counted nothing, as the ticket's case 5 asks. Two more, which moved the healthy packs too, were then aborted before it was set aside.
4. **A dropped cue's rollback is sent just once.** When it was lost on the way to a pack that had applied the cue early, that pack kept the aborted level while the others went back. All of them were in doubt, so a console has to catch up `in_doubt()` after each drop. README.md says that nothing is repeated, but doesn't advise that.

## 2027-01-07, a second review, at 6e08f65
One more minor bug, which takes a faulty pack. No pack was reported as committed, rolled back or caught up without having said so. The code is as it was for the first review, so that one's bug is still open.

### What was tried
This review looked at how a console drives the library, and at what happens between calls. All of it called a release build of the crate from Rust, in real time, and nearly all with the README's timing (prepare 50 ms, confirm 200 ms, resend 10 ms).
- A console that polls once a frame, every 1 to 40 ms, with 3 to 500 packs. Up to 96 packs, every cue was committed with no repeats. Of 120 cues for 500 packs, one ran out of time at 40 ms a frame, and one run repeated 113 messages whose answers were waiting. That may have been a stall of the machine, since the slow reads below didn't bring it back.
- A `receive` that takes up to 800 microseconds to read a reply, or yields before each. No reply was lost, and the slow reads caused no repeats.
- About 3,000 limits on a call's memory. Each call either sent nothing and left the rig open, or sent every pack its ending.
- A thread with a 32 KB stack, a future that's leaked, two rigs on one UDP link, and an IPv6 socket with an IPv4 pack.
- A console that's killed in a batch, one that restarts with too low a number, and a new rig that takes over a pack that's aside.
- A pack that chatters between cues, one that's always slow, and a link with a short send queue.

### Bugs
1. **Minor: old replies that pile up between cues abort a cue for healthy packs, even if their sender is aside.**
   - Input: packs 0 to 3, of 12 channels, on the sample `UdpLink`, with the README's timing and last batch 1. Pack 3 is faulty and is set aside. It repeats its reply to batch 1's commit 1,000 times a second. The others are healthy. After two minutes with no cue, a cue sets channel 0 of packs 0, 1 and 2.
   - Right answer: committed, as the same cue is in 1 to 3 ms when the pause is a second. SPEC.md says that a reply with an older batch number is ignored, and rule 4 in NOTES.md that it changes nothing. README.md says that the show goes on without a pack that's aside.
   - What it did: in each of three runs, the cue was aborted after about 100 ms, with all three healthy packs missed and rolled back. The next cue was committed.
   - It took about 50,000 old replies here. A million of them held 26 MB, and aborted three cues in a row, with all three packs uncertain. A single poll of the future then took up to 250 ms.

### For the owner to decide
These follow README.md and NOTES.md, but could hurt a show. Each was seen.
1. **On a link with a short send queue, dead packs get healthy ones set aside, and keep them there.** The link queued 16 messages, sent one each 100 microseconds, and treated the rest as lost, as README.md advises. It committed a cue for 48 healthy packs. Then packs 8 to 31 died, with a limit of 2. Their repeats filled the queue each time, so the healthy packs 32 to 47 missed two cues, and were set aside with them. `catch_up(&rig.aside()?)` brought none of the 16 back in eight tries of nine, while a catch-up of just those 16 brought all back. Should repeats take turns at going first?
2. **After the console is killed in a batch, the stage stays split, with no pack in doubt.** It was killed while preparing, so two packs showed 200 and the third 0. The new rig had the old look and the saved number. Its `in_doubt()` was empty, and a committed cue for the third pack left the others at 200. A catch-up of every pack mended it. README.md advises a cue that names every pack after a broken `Link`, but after a restart it speaks only of the number.
3. **A catch-up brings back a pack that's too slow for any cue.** A pack that answers in 80 ms misses every prepare, but meets a catch-up's 200 ms. With a limit of 2, and a console that catches up `aside()` between cues, it came back six times, and all 12 cues were aborted. Should a pack have to answer within the prepare time to return to service?
4. **The sample `UdpLink` has two traps for a console that copies it.** Given a non-blocking socket, it uses a whole core while idle. And it holds its port for up to 100 ms after it's dropped, so binding that port again at once fails.
