// A hop's queue for one direction, and the frame that it has on the air.
import ./frames { DropReason, Frame, Loss, Micros }
import ./plan { HopPlan, Leg, Retries, max_delay, max_hops, max_retries }

// A frame on its way through the chain.
pub data Packet { number: Int, frame: Frame, losses: Int = 0 }

// A packet in a hop's queue.
pub data Entry { packet: Packet, failures: Retries = 0, not_before: Micros = 0 }

pub data Transmission { entry: Entry, start: Micros, end: Micros }

pub data Discard { packet: Packet, why: DropReason }

pub type Queue {
  pub readonly plan: HopPlan,
  pub readonly leg: Leg,
  pub readonly voice: Deque<Entry> = Deque(),
  pub readonly data: Deque<Entry> = Deque(),
  pub readonly on_air: Transmission? = none,
  pub readonly quiet_since: Micros = 0,  // When its last transmission ended.
}
  // No queue exceeds its size, even counting the frame that's on the air.
  claim @frames_held() <= @plan.queue_size
  claim every entry in @voice { entry.packet.frame.class is :voice }
  claim every entry in @data { entry.packet.frame.class is :data }
  // A transmission lasts as long as its frame needs.
  claim if @on_air is some(sending) {
    sending.end
      == sending.start + @plan.exact_airtime(sending.entry.packet.frame.size, @leg.direction)
  }
  // A retry isn't tried before its wait is over.
  claim if @on_air is some(sending) { sending.entry.not_before <= sending.start }
  claim every method { @plan == old @plan and @leg == old @leg }

// The claims count for themselves, so that a slip in `load` can't hide from them.
pub spec fn Queue.frames_held(self) -> Int {
  @voice.size + @data.size + (if @on_air is none { 0 } else { 1 })
}

// The entries that aren't on the air, in the order that they would go.
pub spec fn Queue.waiting(self) -> [Entry] { @voice.items() + @data.items() }

// A frame and its number, which is all of a packet that has to stay the same from end to end.
pub data Identity { number: Int, frame: Frame }

// Returns 1 if this packet is that frame, or else 0.
pub spec fn Packet.copies(self, id: Identity) -> Int {
  if @number == id.number and @frame == id.frame { 1 } else { 0 }
}

// Returns how many copies of a frame the queue holds.
pub spec fn Queue.copies(self, id: Identity) -> Int {
  sending = if @on_air is some(transmission) { transmission.entry.packet.copies(id) } else { 0 }
  copies_in(@voice.items(), id) + copies_in(@data.items(), id) + sending
}

pub spec fn Queue.holds(self, number: Int) -> Bool {
  (any entry in @voice { entry.packet.number == number })
    or (any entry in @data { entry.packet.number == number })
    or @on_air?.entry.packet.number == number
}

pub spec fn copies_in(lane: [Entry], id: Identity) -> Int {
  lane.sum(entry => entry.packet.copies(id))
}

pub spec fn discarded(discard: Discard?, id: Identity) -> Int {
  if discard is some(gone) { gone.packet.copies(id) } else { 0 }
}

// Each attempt has a start and an end, so this is the most events that a frame can have on one hop.
pub const events_per_hop = 2 * (max_retries + 1)

// Returns the most starts and ends of transmissions that its frames can still have, here and on the
// hops after it.
pub spec fn Queue.events_left(self) -> Int {
  claim 0 <= result <= events_per_hop * max_hops * @frames_held()

  hops_after = hops_ahead(@leg) - 1
  @events_left_here() + events_per_hop * hops_after * @frames_held()
}

// Returns the most hops that a frame can have left, counting the one that it's about to take.
pub spec fn hops_ahead(leg: Leg) -> Int {
  if leg.direction is :outward { max_hops - leg.hop } else { leg.hop + 1 }
}

pub spec fn Queue.events_left_here(self) -> Int {
  claim 0 <= result <= events_per_hop * @frames_held()

  sending = if @on_air is some(transmission) { transmission.entry.events_left() - 1 } else { 0 }
  events_in(@voice.items()) + events_in(@data.items()) + sending
}

pub spec fn events_in(lane: [Entry]) -> Int {
  claim 0 <= result <= events_per_hop * lane.size

  lane.sum(entry => entry.events_left())
}

pub spec fn Entry.events_left(self) -> Int { events_per_hop - 2 * @failures }

// The last retry's backoff, at its longest. No attempt takes as long as this.
pub const longest_wait = max_delay << (max_retries - 1)

// Says that by `time` its transmission will have ended, and every backoff will be over.
pub spec fn Queue.is_due_by(self, time: Int) -> Bool {
  (every entry in @voice { entry.not_before <= time })
    and (every entry in @data { entry.not_before <= time })
    and if @on_air is some(sending) { sending.end <= time }
}

pub fn Queue.new(plan: HopPlan, leg: Leg) -> Queue { Queue { plan, leg } }

// Returns how many frames it holds.
fn Queue.load(self) -> Int { @voice.size + @data.size + Int(@on_air is not none) }

pub fn Queue.has_voice(self) -> Bool {
  claim result == (@voice.size > 0)

  not @voice.is_empty()
}

// Queues a packet. If there's no room, it returns the packet that has to go: the newest waiting
// data if this one is voice, or else this one.
pub fn Queue.admit(edit self, take packet: Packet) -> Discard? {
  claim every id: Identity {
    @copies(id) + discarded(result, id) == (old self).copies(id) + (old packet).copies(id)
  }

  claim @events_left_here() <= (old self).events_left_here() + events_per_hop
  claim @frames_held() <= (old self).frames_held() + 1

  // A frame is dropped only if the queue is full, and voice only if no data is waiting.
  claim (result is not none) == ((old self).frames_held() == @plan.queue_size)
  claim if result is some(discard) and discard.packet.frame.class is :voice { @data.is_empty() }

  // A frame comes to each hop with all of its retries, and leaves the others' as they were.
  claim @on_air == old @on_air
  claim every entry in @waiting() {
    (old self).waiting().has(entry) or (entry.packet == old packet and entry.failures == 0)
  }

  if @load() < @plan.queue_size {
    edit lane = if packet.frame.class is :voice { @voice } else { @data }
    lane.push_back(Entry { packet })
    return none
  }

  if packet.frame.class is :voice and @data.pop_back() is some(newest) {
    @voice.push_back(Entry { packet })
    return Discard { packet: take newest.packet, why: :displaced }
  }

  Discard { packet, why: :queue_full }
}

// Returns the earliest time at which it could start to send, or none if it's already sending or has
// nothing to send. While voice waits for a retry, data waits too, or it could make that retry late.
pub fn Queue.ready_from(self) -> Micros? {
  if @on_air is not none { return none }
  if @has_voice() { @voice.first()?.not_before } else { @data.first()?.not_before }
}

// The claims' own word for voice that's at the front of its queue, with no retry to wait for.
pub spec fn Queue.has_ready_voice(self, now: Int) -> Bool {
  @voice.first() is some(entry) and entry.not_before <= now
}

// Returns when its transmission ends, or else when it could start one. That's none if it's empty.
pub fn Queue.next_event(self) -> Micros? { @on_air?.end else @ready_from() }

// Puts the next packet on the air, and returns when it will be off again.
pub fn Queue.start(edit self, now: Micros) -> Micros {
  require @on_air is none
  proved require @waiting().first() is some(entry) and entry.not_before <= now

  claim every id: Identity { @copies(id) == (old self).copies(id) }
  claim @events_left_here() < (old self).events_left_here()
  claim @frames_held() == (old self).frames_held()

  claim every time: Int {
    if (old self).is_due_by(time) and now + longest_wait <= time { @is_due_by(time) }
  }

  // Data doesn't go on the air while the queue holds voice.
  claim @on_air is some(sending)
    and (sending.entry.packet.frame.class is :voice) == old @has_voice()

  // The first in line goes, with its count of failures and its wait as they were.
  claim @on_air is some(sending) and (old self).waiting() == [sending.entry] + @waiting()

  edit lane = if @has_voice() { @voice } else { @data }
  entry = lane.pop_front() else panic("a queue only starts if it has a packet")
  end = now + @plan.airtime(entry.packet.frame.size, @leg.direction)
  @on_air = Transmission { entry, start: now, end }
  end
}

// Ends a transmission that got through, and returns its packet.
pub fn Queue.pass_on(edit self) -> Packet {
  claim every id: Identity { @copies(id) + result.copies(id) == (old self).copies(id) }
  claim @events_left_here() < (old self).events_left_here()
  claim @frames_held() == (old self).frames_held() - 1
  claim @waiting() == (old self).waiting()

  entry = @take_off_air()
  take entry.packet
}

// Ends a transmission that was lost. The packet goes back to the front of its class, or is returned
// if it has no retries left.
pub fn Queue.lose(edit self, loss: Loss) -> Discard? {
  claim every id: Identity { @copies(id) + discarded(result, id) == (old self).copies(id) }
  claim @events_left_here() < (old self).events_left_here()
  claim @frames_held() <= (old self).frames_held()

  claim if old @on_air is some(sending) {
    every time: Int {
      if (old self).is_due_by(time) and sending.end + longest_wait <= time { @is_due_by(time) }
    }
  }

  // A frame is only given up when it has no retries left, and each wait is twice the one before.
  claim if old @on_air is some(Transmission { entry, end, .. }) {
    lane = if entry.packet.frame.class is :voice { @voice } else { @data }
    if entry.failures >= @plan.retries {
      result is some(discard) and discard.why == :lost(loss)
    } else {
      result is none
        and lane.first() is some(retry)
        and retry.packet.number == entry.packet.number
        and retry.failures == entry.failures + 1
        and retry.not_before == end + @plan.backoff * 2.power(entry.failures)
    }
  }

  // No other frame is charged with the failure.
  claim every entry in @waiting() {
    (old self).waiting().has(entry) or entry.packet.number == (old @on_air)?.entry.packet.number
  }

  var entry = @take_off_air()
  entry.packet.losses += 1
  if entry.failures >= @plan.retries {
    return Discard { packet: take entry.packet, why: :lost(loss) }
  }

  entry.not_before = @quiet_since + (@plan.backoff << entry.failures)
  entry.failures += 1
  edit lane = if entry.packet.frame.class is :voice { @voice } else { @data }
  lane.push_front(entry)
  none
}

fn Queue.take_off_air(edit self) -> Entry {
  transmission = @on_air.take() else panic("a queue only ends what it started")
  @quiet_since = transmission.end
  take transmission.entry
}
