# Notes

## Open questions about the spec
- **Does a pack stay aside once a broken `Link` has closed the rig?** The broken call sends it nothing. But the console then needs a new rig, and a new rig has no pack aside. So the console has to save which packs are aside before each call, and set them aside again. The alternative is a rig that survives a broken `Link`.
- **Should a console that stalls count against its packs?** An answer counts from when it's read. So if the console reads one acknowledgment and then stalls past the deadline, all the other packs have missed it, and a limit of 1 sets them aside. The only cues that are let off are a dropped one and one that no pack acknowledged. The alternative is also to let off a cue that most of its packs missed.

## What must always hold
1. Among the packs in service, a cue is all or none. When a batch ends, no pack that confirmed an outcome shows new levels while another shows old ones.
2. A cue is committed exactly when every pack in service that it names acknowledged its prepare message in time. Otherwise it's aborted, the report names just those that didn't, and every pack in service that it names is told to restore its old levels.
3. A pack is reported as committed, rolled back or caught up only if it said so. One that never answered is uncertain.
4. Batch numbers only increase, and a reply that carries another batch's number changes nothing.
5. Every level that's sent is between 0 and 255, and is one that the console asked for.
6. A pack that isn't in doubt last confirmed exactly the levels that the rig holds for it, unless no batch has named it yet.
7. A pack that's aside is sent nothing but a catch-up that names it, even after a drop or a broken link, and returns to service only by confirming one.

## Other rules
Rounds
- All the packs of a batch have the same deadline, which counts from the start of the round. A reply that's read at the deadline or later is late, and so is one that's read after a cancel.
- A message is repeated to a pack that hasn't answered it until the round's deadline, and never after that.
- A repeat that's due is held back while replies are waiting to be read: until the link has been quiet for 100 microseconds, or two replies have been read for each message that was last sent.
- A pack can't refuse a prepare, except by staying silent.
- A rig runs one batch at a time, and has to be the only thing that sets its packs' levels.
- Each of a rig's three times has to be above zero.
- The packs' network is trusted not to forge a sender's address.

Cues
- A batch involves only the packs that its cue names, so a dead pack doesn't hold up cues that leave it out.
- An empty cue is committed. It uses up a batch number, as an aborted one does, while a refused cue sends nothing and uses none.
- A pack that missed its prepare deadline, but then confirmed the rollback, is reported as rolled back, and also as missed.
- If a pack misses the commit, the batch stays committed, and that pack is uncertain.
- A rollback carries the levels that the rig holds, which are those of the last committed batch, whatever the pack itself remembers.

Packs that are aside or in doubt
- Setting packs aside sends nothing, uses no batch number and puts no pack in doubt. Doing it twice is harmless.
- A cue may name a pack that's aside, and is refused for the same reasons as any other. That pack is uncertain and skipped, never missed. The rig keeps its new levels if the cue is committed, as it is when it names no pack in service.
- A pack is in doubt while its latest outcome is uncertain. A dropped call puts in doubt each pack that it names and that hadn't confirmed the ending. Doubt alone doesn't take a pack out of service.
- A new rig has no pack in doubt.

Catching up
- A catch-up names any packs of the rig, and takes the next batch number, even if it names none. It sends each a rollback with the levels that the rig holds, with no prepare, and runs like a cue's last round. The rig's levels don't change.
- A pack that confirms a catch-up in time is in service and out of doubt, whatever the others do, even if the call is then dropped. One that doesn't is in doubt, and stays aside or in service as it was.
- A set-aside or a catch-up that names an unknown pack is refused whole and changes nothing, as is a catch-up when the batch numbers have run out.

The limit on misses
- The limit is from 1 to 255, or none, which is the default. Setting it, even to what it was, zeroes every pack's count.
- A pack's count goes up by one when it misses a prepare deadline, and back to zero when it meets one or is caught up.
- A pack whose count reaches the limit is set aside as that cue ends, so it's still sent that cue's rollback.
- A dropped cue changes no count, in whichever round it's dropped. Nor does a cue whose prepare no pack acknowledged in time, so one that names only dead packs never sets them aside.
