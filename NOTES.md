# Notes

## What must always hold
1. Among the packs in service, a cue is all or none. When a batch ends, no pack that confirmed an outcome shows new levels while another shows old ones.
2. The packs that take part in a cue are those in service that it names and doesn't leave alone. It's committed exactly when they all acknowledged its prepare message in time. Otherwise it's aborted, the report names just those that didn't, and every pack that takes part is told to restore its old levels.
3. A pack is reported as committed, rolled back or caught up only if it said so. One that never answered is uncertain, unless the cue left it alone.
4. Batch numbers only increase, and a reply that carries another batch's number changes nothing.
5. Every level that's sent is between 0 and 255, and is one that the console asked for.
6. A pack that isn't in doubt last confirmed exactly the levels that the rig holds for it, unless no batch has named it yet.
7. A pack that's aside is sent nothing but a catch-up that names it, even after a drop or a broken link, and returns to service only by confirming one within the prepare time.
8. A cue leaves a pack alone only while "changes only" is on, and only if the pack last confirmed the very levels that the cue asks of it. That pack is sent nothing in that batch, even after a drop or a broken link.
9. A committed cue leaves the rig holding the same levels, whether "changes only" is on or off.
10. Once a cue has finished preparing, dropping it makes no difference to any count, or to which packs are aside.
11. No message is repeated after its round's deadline. Every pack is still sent its first message of each round, however late. The last messages after a broken `Link` aren't repeats, and are sent once whatever the time.

## Other rules
Rounds
- All the packs of a batch have the same deadline, which counts from the start of the round. A reply that's read at the deadline or later is late, and so is one that's read after a cancel.
- A message is repeated to a pack that hasn't answered it until the round's deadline. A send that has begun by then may end after it.
- Repeats take turns at going first. Each time, they start a quarter of the round's packs, rounded up, further along its order, wrap around, and pass over those that have answered.
- A repeat that's due is held back while replies are waiting to be read: until the link has been quiet for 100 microseconds, or two replies have been read for each message that was last sent.
- A pack can't refuse a prepare, except by staying silent.
- A rig runs one batch at a time, and has to be the only thing that sets its packs' levels.
- Each of a rig's three times has to be above zero.
- Old replies don't hold up a cue or take ever more memory, however long the pause before it. That's the `Link`'s job, since the library reads nothing between calls.
- The packs' network is trusted not to forge a sender's address.

Cues
- A batch involves only the packs that its cue names, so a dead pack doesn't hold up cues that leave it out.
- An empty cue is committed. It uses up a batch number, as an aborted one does, while a refused cue sends nothing and uses none.
- A pack that missed its prepare deadline, but then confirmed the rollback, is reported as rolled back, and also as missed.
- If a pack misses the commit, the batch stays committed, and that pack is uncertain.
- A rollback carries the levels that the rig holds, which are those of the last committed batch, whatever the pack itself remembers.

Packs that are aside or in doubt
- Setting packs aside sends nothing, uses no batch number and puts no pack in doubt. Doing it twice is harmless.
- A cue may name a pack that's aside, and is refused for the same reasons as any other. That pack is uncertain and skipped, never missed. The rig keeps its new levels if the cue is committed, as it is when it names no pack in service.
- A pack is in doubt while its latest outcome is uncertain. A dropped call puts in doubt each pack that it names and that hadn't confirmed the ending, except one that it left alone. Doubt alone doesn't take a pack out of service.
- A new rig has no pack aside or in doubt. That goes for the one that replaces a rig which a broken `Link` has closed, so the console sets its packs aside again.

Changes only
- A new rig has it off. Switching it sends nothing and changes nothing else.
- While it's on, a cue leaves alone each pack in service whose levels it wouldn't change, unless that pack is in doubt or no batch of this rig has named it yet. What a pack confirmed while it was off counts too.
- A pack that's left alone isn't waited for, and its outcome is unchanged, whether the batch is committed or aborted. It's never missed or skipped.
- The packs that take part are sent all of their levels. If there are none, the batch is committed, and still takes a number.
- A pack that's aside is skipped, and a catch-up is sent, even if the pack's levels stay the same.

Catching up
- A catch-up names any packs of the rig, and takes the next batch number, even if it names none. It sends each a rollback with the levels that the rig holds, with no prepare, and runs like a cue's last round. The rig's levels don't change.
- A pack that confirms a catch-up within the confirm time is caught up and out of doubt, whatever the others do, even if the call is then dropped. One that doesn't is in doubt, and stays aside or in service as it was.
- A pack that's aside and is caught up returns to service if it confirmed within the prepare time as well, and otherwise stays aside. Both times count from the start of the catch-up. A pack that's in service stays so, however slow it is.
- A set-aside or a catch-up that names an unknown pack is refused whole and changes nothing, as is a catch-up when the batch numbers have run out.

The limit on misses
- The limit is from 1 to 255, or none, which is the default. Setting it, even to what it was, zeroes every pack's count.
- A pack's count goes up by one when it misses a prepare deadline, and back to zero when it meets one or is caught up, however slowly.
- A console that stalls past the deadline counts a miss against each pack whose acknowledgment it hadn't read.
- A pack that a cue leaves alone keeps its count, and doesn't count as having acknowledged the prepare.
- A pack whose count reaches the limit is set aside as that cue ends, so it's still sent that cue's rollback.
- A cue that's dropped during its commit or rollback counts as if it had finished. One that's dropped while it's still preparing changes no count. A cue is preparing until it has read every acknowledgment or seen the deadline pass, so one that's left unpolled past the deadline and then dropped doesn't count.
- A cue whose prepare no pack acknowledged in time changes no count, so one in which only dead packs take part never sets them aside.
