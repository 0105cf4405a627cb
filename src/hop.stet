// One hop's queue, and the frame that it has on the air.
import ./frames { DropReason, Frame, Micros }
import ./plan { HopPlan }

// A frame on its way through the chain.
pub data Packet { number: Int, frame: Frame }

pub data Transmission { packet: Packet, start: Micros, end: Micros }

pub data Discard { packet: Packet, why: DropReason }

pub type Hop {
  pub readonly plan: HopPlan,
  pub readonly voice: Deque<Packet> = Deque(),
  pub readonly data: Deque<Packet> = Deque(),
  pub readonly on_air: Transmission? = none,
  pub readonly quiet_since: Micros = 0,  // When its last transmission ended.
}

pub fn Hop.new(plan: HopPlan) -> Hop { Hop { plan } }

// Returns how many frames it holds.
pub fn Hop.load(self) -> Int { @voice.size + @data.size + Int(@on_air is not none) }

pub fn Hop.has_voice(self) -> Bool { not @voice.is_empty() }

// Queues a packet. If there's no room, it returns the packet that has to go: the newest waiting
// data if this one is voice, or else this one.
pub fn Hop.admit(edit self, take packet: Packet) -> Discard? {
  if @load() < @plan.queue_size {
    edit lane = if packet.frame.class is :voice { @voice } else { @data }
    lane.push_back(packet)
    return none
  }

  if packet.frame.class is :voice and @data.pop_back() is some(newest) {
    @voice.push_back(packet)
    return Discard { packet: newest, why: :displaced }
  }

  Discard { packet, why: :queue_full }
}

// Returns the packet that it would send next, or none if it's already sending or has nothing to
// send.
pub fn Hop.next_packet(self) -> read Packet? {
  if @on_air is not none { return none }
  if @has_voice() { @voice.first() } else { @data.first() }
}

// Puts the next packet on the air, and returns when it will be off again.
pub fn Hop.start(edit self, now: Micros) -> Micros {
  require @on_air is none

  edit lane = if @has_voice() { @voice } else { @data }
  packet = lane.pop_front() else panic("a hop only starts if it has a packet")
  end = now + @plan.airtime(packet.frame.size)
  @on_air = Transmission { packet, start: now, end }
  end
}

// Takes its packet off the air.
pub fn Hop.finish(edit self) -> Transmission {
  transmission = @on_air.take() else panic("a hop only finishes what it started")
  @quiet_since = transmission.end
  transmission
}
