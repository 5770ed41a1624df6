# Notes

## What must always hold
1. A cue is all or none among the packs that take part, which are those in service that it names and doesn't leave alone. It's committed exactly when they all acknowledged its prepare in time. Otherwise it's aborted, the report names just those that didn't, and every pack that takes part is told to restore its old levels. So no pack that confirmed an outcome shows new levels while another shows old ones.
2. A pack is reported as committed, rolled back or caught up only if it said so. One that never answered is uncertain, unless the cue left it alone.
3. Batch numbers only increase, and a reply that carries another batch's number changes nothing.
4. Every level that's sent is between 0 and 255, and is one that the console asked for.
5. A pack that isn't in doubt last confirmed exactly the levels that the rig holds for it, unless no batch has named it yet.
6. A pack that's aside is sent nothing but a catch-up that names it, even after a drop or a broken link, and returns to service only by confirming one within the prepare time.
7. A cue leaves a pack alone only while "changes only" is on, and only if the pack last confirmed the very levels that the cue asks of it. That pack is sent nothing in that batch, even after a drop or a broken link, and a committed cue leaves the rig holding the same levels as it would with the switch off.
8. Once a cue has finished preparing, dropping it makes no difference to any count, or to which packs are aside.
9. No message is repeated after its round's deadline, though a send that has begun may end after it. A round's first messages aren't repeats, and nor are the last ones after a broken link, so each of those is sent once, however late.

## Other rules
Batches
- A rig runs one batch at a time, and has to be the only thing that sets its packs' levels.
- Each cue or catch-up that isn't refused takes the next number, even if it's aborted or sends nothing. A cue in which no pack takes part is committed.
- A pack can't refuse a prepare, except by staying silent.
- A pack that missed its prepare deadline, but then confirmed the rollback, is reported as rolled back, and also as missed.
- If a pack misses the commit, the batch stays committed, and that pack is uncertain.
- A dropped call puts in doubt each pack that it names and that hadn't confirmed its commit or rollback, unless it left that pack alone. A future that was never polled has done nothing.

Rounds, of which a cue has two: the prepare, and then the commit or the rollback
- All the packs of a round have the same deadline, which counts from its start. A reply that's read at the deadline is late.
- Each burst of repeats starts a quarter of the round's packs, rounded up, further along their order. It wraps around, and passes over those that have answered. Each round starts afresh.
- A repeat that's due is held back while replies are waiting to be read: until the link has been quiet for 100 microseconds, or two replies have been read for each message that was last sent.

Packs that are aside or left alone
- A pack that's aside is uncertain and skipped in each cue that names it, even if its levels stay the same, and is never missed. It's that cue which puts it in doubt, and not being set aside.
- A pack that's left alone is unchanged whether the batch is committed or aborted, and has neither met nor missed its deadline. What it confirmed while "changes only" was off counts too.

Catching up
- A catch-up sends a rollback with no prepare to every pack that it names, even with "changes only" on, and runs like a cue's last round.
- A pack that confirms it within the confirm time is caught up, whatever the others do, even if the call is then dropped. One that doesn't is in doubt.

The limit on misses
- The limit is from 1 to 255, or none. Setting it, even to what it was, zeroes every pack's count.
- A pack's count goes up by one when it misses a prepare deadline, and back to zero when it meets one or is caught up, however slowly. Only that count or the console sets a pack aside.
- A pack whose count reaches the limit is set aside as that cue ends, so it's still sent that cue's rollback.
- A cue that's dropped while it's still preparing changes no count. It's preparing until it has read every acknowledgment or seen the deadline pass, so that includes one that's left unpolled past the deadline and then dropped.
