// Fake packs on a fake network, for the other tests.

import sim
import tasks
import ./link { BatchNumber, Link, Message, Reply, Step }
import ./look { Level, PackId }

pub data Pack {
  levels: List<Level>,
  // An eager pack shows new levels as soon as it has prepared them.
  is_eager: Bool = false,
  // How long a message takes to reach it, and how long its reply takes to come back.
  latency: Duration = 1ms,
  // Messages with these steps never reach it.
  deaf_to: List<Step> = [],
  // It obeys, but its replies never arrive.
  is_mute: Bool = false,
  // For each of these, the next message or reply with that step is lost.
  lost_messages: List<Step> = [],
  lost_replies: List<Step> = [],
  // The newest batch that it has heard of, and the step that it has reached there.
  batch: BatchNumber = 0,
  step: Step = :prepare,
}

// Returns false for a message that has been overtaken, which a pack has to ignore.
fn Pack.obey(edit self, message: Message) -> Bool {
  if message.batch < @batch { return false }
  if message.batch == @batch and message.step is :prepare and @step is not :prepare { return false }

  (@batch, @step) = (message.batch, message.step)
  if @is_eager or message.step is not :prepare { @levels = message.levels }
  true
}

// Uses up one of the planned losses, or returns false if there's none for this step.
fn take_loss(edit losses: List<Step>, step: Step) -> Bool {
  at = losses.find(step) else return false
  _ = losses.remove(at)
  true
}

type Packet = to_pack(Message) | to_console(Reply)
type InFlight { arrives: MonotonicTime, packet: Packet }

// A message that the link was given, even if it then lost it or broke.
pub data Send { began: MonotonicTime, message: Message }

pub type FakeTheater {
  packs: Map<PackId, Pack> = Map(),
  in_flight: List<InFlight> = [],
  inbox: Deque<Reply> = Deque(),
  is_rough: Bool = false,
  calls_until_break: Int? = none,
  time_per_read: Duration = 0s,
  ms_per_send: Size = 0,
  sends: List<Send> = [],
  queue_size: Size? = none,
  // When each message in the send queue will have gone out.
  departures: List<MonotonicTime> = [],
}

pub fn FakeTheater.new() -> FakeTheater { FakeTheater {} }

pub shared port Theater = FakeTheater {
  install,
  pack,
  roughen,
  break_after,
  is_breaking,
  set_read_time,
  read_time,
  set_send_ms,
  send_ms,
  note_send,
  sends,
  limit_queue,
  post,
  inject,
  deliver,
  next_reply,
}

fn FakeTheater.install(edit self, id: PackId, pack: Pack) { @packs[id] = pack }

fn FakeTheater.pack(self, id: PackId) -> Pack { @packs.get(id) else panic("no such pack") }

fn FakeTheater.post(edit self, message: Message) {
  queued_for = @enqueue() else return
  edit pack = @packs.get(message.pack) else panic("no such pack")
  if pack.deaf_to.has(message.step) or take_loss(edit pack.lost_messages, message.step) { return }

  latency = pack.latency
  @launch(:to_pack(message), queued_for + latency)
}

// From now on, the link queues this many messages, sends one each 100 microseconds, and loses the
// rest.
fn FakeTheater.limit_queue(edit self, size: Size) { @queue_size = size }

// Returns how long a message will spend in the send queue, or none if that's full.
fn FakeTheater.enqueue(edit self) -> Duration? {
  size = @queue_size else return 0s
  now = Clock.monotonic()
  @departures.retain(departure => departure > now)
  if @departures.size == size { return none }

  departure = (@departures.last() else now) + 100us
  @departures.push(departure)
  departure - now
}

// Has a reply arrive that no pack has just sent.
fn FakeTheater.inject(edit self, reply: Reply, delay: Duration) {
  @launch(:to_console(reply), delay)
}

// From now on, packets are often lost, repeated or held up for longer than a batch takes.
fn FakeTheater.roughen(edit self) { @is_rough = true }

// The link will serve this many calls, and panic in the next one. After that it works again.
fn FakeTheater.break_after(edit self, calls: Size) { @calls_until_break = calls }

fn FakeTheater.is_breaking(edit self) -> Bool {
  left = @calls_until_break else return false
  @calls_until_break = if left > 0 { left - 1 } else { none }
  left == 0
}

// How long the link takes to hand over each reply that has arrived. Nothing interrupts that.
fn FakeTheater.set_read_time(edit self, time: Duration) { @time_per_read = time }

fn FakeTheater.read_time(self) -> Duration { @time_per_read }

// How long the link takes over each send. Nothing else runs meanwhile.
fn FakeTheater.set_send_ms(edit self, ms: Size) { @ms_per_send = ms }

fn FakeTheater.send_ms(self) -> Size { @ms_per_send }

fn FakeTheater.note_send(edit self, message: Message) {
  @sends.push(Send { began: Clock.monotonic(), message })
}

fn FakeTheater.sends(self) -> List<Send> { @sends }

fn FakeTheater.launch(edit self, packet: Packet, latency: Duration) {
  if @goes_wrong("lost packet") { return }

  copies = if @goes_wrong("repeated packet") { 2 } else { 1 }
  for index in 0..copies {
    is_held = index > 0 or @goes_wrong("held packet")
    delay = if is_held { 1ms * Sim.below(300) } else { 0ms }
    @in_flight.push(InFlight { arrives: Clock.monotonic() + latency + delay, packet })
  }
}

fn FakeTheater.goes_wrong(self, fault: Str) -> Bool {
  sim.should_fail(fault) or (@is_rough and Sim.below(4) == 0)
}

// Delivers one packet that's due, or returns false if there's none.
fn FakeTheater.deliver(edit self) -> Bool {
  now = Clock.monotonic()
  at = @in_flight.find_where(each => each.arrives <= now) else return false
  match @in_flight.remove(at).packet {
    :to_console(reply) => @inbox.push_back(reply)
    :to_pack(message) => {
      edit pack = @packs.get(message.pack) else panic("no such pack")
      if pack.obey(message)
          and not pack.is_mute
          and not take_loss(edit pack.lost_replies, message.step) {
        reply = Reply { pack: message.pack, batch: message.batch, step: message.step }
        latency = pack.latency
        @launch(:to_console(reply), latency)
      }
    }
  }

  true
}

fn FakeTheater.next_reply(edit self) -> Reply? { @inbox.pop_front() }

// Lets a millisecond pass, or returns false if the wait was interrupted. Either way, what's due is
// delivered, so that a resend at the same moment doesn't hold it up.
fn tick() -> Bool {
  has_slept = tasks.sleep(1ms) is :woke
  while Theater.deliver() {}
  has_slept
}

// Lets the network run while the console isn't listening.
pub fn idle_for(time: Duration) {
  tasks.limit_waits(time, () => {
    while tick() {}
  })
}

pub data FakeLink {}

pub FakeLink is Link {
  fn send(self, message: Message) {
    Theater.note_send(message)
    if Theater.is_breaking() { panic("the link broke") }
    Theater.post(message)
    if Theater.send_ms() > 0 { Sim.delay(Theater.send_ms()) }
  }

  fn receive(self, known_packs: [PackId], newest_batch: BatchNumber) -> Link.receive {
    if Theater.is_breaking() { panic("the link broke") }
    loop {
      if Theater.next_reply() is some(reply) {
        time = Theater.read_time()
        if time > 0s { as_cleanup(() => idle_for(time)) }

        // The guard does this to a console's reply, but would stop a fake that broke it.
        is_valid = known_packs.has(reply.pack) and 1 <= reply.batch <= newest_batch
        return if is_valid { :ok(reply) } else { :malformed }
      }

      if not tick() { return :canceled }
    }
  }
}

// Runs `work` with no delays but the packs' own, and returns its result and how long it took.
pub fn timed<T: Owned, E>(work: fn() -> T fails E) -> (T, Duration) fails E {
  sim.set_max_delay(0ms)
  start = Clock.monotonic()
  outcome = work()
  (outcome, Clock.monotonic() - start)
}
