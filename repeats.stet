// When a round repeats its messages, and which pack goes first. Times count from the round's start.

// The shortest wait before a repeat. A wait of no time wouldn't ask the link at all, and this is
// long enough for it to hand over a reply that it already has.
const glance = 100us

// A repeat that's due is held back until the link goes quiet, since the answer may be among the
// replies that are waiting. So that a flood of strays can't hold it back for good, it goes anyway
// after this many reads for each message that was last sent. With one, a backlog wouldn't shrink.
const reads_per_message = 2

// A link with a short send queue loses the end of a burst, so the packs take turns at going first.
// It takes this many bursts to go all the way around them.
const turns = 4

pub type Repeats {
  // How many packs the round has, and the position of the one that went first in the last burst.
  pub readonly pack_count: Size,
  first: Size = 0,
  // When the next burst is due, and for how many more reads it can be held back.
  due: Duration,
  reads_left: Int,
}

// Every pack has just been sent its first message.
pub fn Repeats.new(pack_count: Size, due: Duration) -> Repeats {
  Repeats { pack_count, due, reads_left: reads_per_message * pack_count }
}

// When to stop waiting for a reply, and see whether it's time for a burst.
pub fn Repeats.listen_until(self, now: Duration) -> Duration { max(@due, now + glance) }

pub fn Repeats.count_read(edit self) {
  if @reads_left > 0 { @reads_left -= 1 }
}

pub fn Repeats.is_ready(self, now: Duration, is_link_quiet: Bool) -> Bool {
  now >= @due and (is_link_quiet or @reads_left == 0)
}

// Returns the position of the pack whose turn it is to go first.
pub fn Repeats.take_turn(edit self) -> Size {
  require @pack_count > 0

  @first = (@first + @pack_count.ceil_div(turns)) % @pack_count
  @first
}

// A burst has just been sent, to the packs that were still silent.
pub fn Repeats.schedule(edit self, silent_count: Size, due: Duration) {
  @due = due
  @reads_left = reads_per_message * silent_count
}
