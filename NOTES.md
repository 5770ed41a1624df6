# Notes

## Open questions about the spec
- **Who is told to roll back?** The spec says the packs that already applied their levels. A pack that missed its deadline may have applied them too, and one that only prepared them has to let them go. So every pack in the batch is told.
- **What is a pack that missed its prepare deadline, but then confirmed the rollback?** It has answered, and shows the old levels, so it's reported as rolled back. The report also names it as having missed the deadline.
- **What if a pack misses the commit?** The others already show the new levels, so the batch stays committed, and that pack is uncertain.
- **What are the "old" levels of a pack that was uncertain in an earlier batch?** Its own idea of them may be wrong. So they're the levels of the last committed batch, which the library keeps and sends with the rollback.
- **Is the packs' network trusted?** The sample console takes a reply only from its pack's address. That stops a mistake, but not someone who forges an address, which would need a key in each pack.
- **Is one last message enough when a call is dropped, or the `Link` breaks?** Nothing can wait then, so each pack is sent the ending once, and there's no report. If that packet is lost, the pack differs from the rest until a cue names it. The alternative for a drop is a way to stop a cue that still waits for the rollback to be confirmed.
- **Who keeps batch numbers increasing from one rig to the next?** The console does, by saving the number, since the library stores nothing. If it reuses one, old replies can pass for new ones, and if it goes further back, the packs ignore its cues. The alternative is to ask the packs for their numbers when a rig starts.

## What must always hold
1. When a batch ends, no pack that confirmed an outcome shows new levels while another shows old ones.
2. A batch is committed exactly when every pack in it acknowledged its prepare message in time. Otherwise it's aborted, the report names just the packs that didn't, and every pack is told to restore its old levels.
3. A pack is reported as committed or rolled back only if it said so. One that never answered is uncertain.
4. Batch numbers only increase, and a reply that carries another batch's number changes nothing.
5. Every level that's sent is between 0 and 255, and is one that the console asked for.

## Other rules
- All the packs of a batch have the same deadline, which counts from the start of the round. A reply that's read at the deadline or later is late, and so is one that's read after a cancel.
- A message is repeated to a pack that hasn't answered it until the round's deadline, and never after that.
- A repeat that's due is held back while replies are waiting to be read: until the link has been quiet for 100 microseconds, or two replies have been read for each message that was last sent.
- A pack can't refuse a prepare, except by staying silent.
- A batch involves only the packs that its cue names, so a dead pack doesn't hold up cues that leave it out.
- An empty cue is committed. It uses up a batch number, as an aborted one does, while a refused cue sends nothing and uses none.
- A rig runs one batch at a time, and has to be the only thing that sets its packs' levels.
- Each of a rig's three times has to be above zero.
