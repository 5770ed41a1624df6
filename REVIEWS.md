# Reviews

## 2027-01-07, at 58ea2e6
One minor bug. Nothing that was tried gave a wrong decision, outcome or level.

### What was tried
All of it called a release build of the crate from Rust, in real time.
- 3,200 random shows, of about 177,000 cues and catch-ups, against a model written from NOTES.md. They mixed "changes only", limits, packs aside, dead and mute packs, lost, repeated, reordered and stray packets, drops and broken links. Every message, report and standing agreed, and each pack that was named and out of doubt showed the rig's levels.
- An error or a panic in `send` for up to 65,516 packs at once, and during a drop. A drop while the console panics, and one whose rollback takes 7 s to send. Each pack that could be reached was sent its rollback.
- A future that's finished or dropped on another thread, two rigs at once, and times from 1 microsecond to 100 s.
- 300,000 cues, 300,000 drops and 60,000 broken links, with no growth in memory.
- Up to 600 packs of 512 channels over UDP, and a pack of 70,000 channels. In memory, with the README's timing, a cue for 8,192 packs is committed, and one for 16,384 runs out of time and is aborted.

### Bugs
1. **Minor: repeats go on after the round's deadline, and hold up the rollback.**
   - Input: packs 0 to 29, of 12 channels, with the README's timing (prepare 50 ms, confirm 200 ms, resend 10 ms). Pack 0 answers at once, and the rest are dead. The `Link` takes 1 ms for each `send`. A cue sets channel 0 of every pack to 1.
   - Right answer: no prepare is sent after 50 ms, and the rollback begins then. NOTES.md says that a message is repeated "until the round's deadline, and never after that", and README.md that a round ends at its deadline.
   - What it did: in each of three runs, 19 of the 59 prepares were sent after the deadline, the last at 69 ms. The first rollback went at 70 ms, so a pack that applied the cue early would show it 20 ms too long. The cue is aborted either way.
   - It takes a slow `send` to matter. With 48 packs and 100 microseconds a send, 9 prepares were late, by under 1 ms. It didn't show in 100 cues on the sample UDP link.

### For the owner to decide
These follow README.md and NOTES.md, but could hurt a show. Each was seen.
1. **A console that drops slow cues never sets a dead pack aside.** With a limit of 2 and one of three packs dead, 20 cues were each dropped after 100 ms, as they would be by a console that moves on to its next cue. The pack had missed all 20 prepare deadlines, but stayed in service, and no cue was committed. Should a miss count when the drop comes after the prepare deadline?
2. **With "changes only", a pack that restarts stays dark, with no warning.** A pack confirmed 100 and then restarted at 0. Sending the whole look again gave a committed batch, with that pack unchanged, not in doubt and still at 0. The ticket accepts that a pack can die unnoticed. Is that also acceptable for one that's alive, and that the same cue would mend with the switch off?
3. **With "changes only", a dead pack is never set aside by cues that change only it.** With a limit of 2, four such cues were aborted and counted nothing, as the ticket's case 5 asks. Two more, which moved the healthy packs too, were then aborted before it was set aside.
4. **A dropped cue's rollback is sent just once.** When it was lost on the way to a pack that had applied the cue early, that pack kept the aborted level while the others went back. All of them were in doubt, so a console has to catch up `in_doubt()` after each drop. README.md says that nothing is repeated, but doesn't advise that.
