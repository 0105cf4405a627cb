// One hop's queue, and the frame that it has on the air.
import ./frames { Frame, Micros }
import ./plan { HopPlan }

// A frame on its way through the chain.
pub data Packet { number: Int, frame: Frame }

pub data Transmission { packet: Packet, start: Micros, end: Micros }

pub type Hop {
  pub readonly plan: HopPlan,
  pub readonly waiting: Deque<Packet> = Deque(),
  pub readonly on_air: Transmission? = none,
  pub readonly quiet_since: Micros = 0,  // When its last transmission ended.
}

pub fn Hop.new(plan: HopPlan) -> Hop { Hop { plan } }

// Returns how many frames it holds.
pub fn Hop.load(self) -> Int { @waiting.size + Int(@on_air is not none) }

// Queues a packet, or returns it if there's no room.
pub fn Hop.admit(edit self, take packet: Packet) -> Packet? {
  if @load() >= @plan.queue_size { return packet }
  @waiting.push_back(packet)
  none
}

// Returns the packet that it would send next, or none if it's already sending or has nothing to
// send.
pub fn Hop.next_packet(self) -> read Packet? {
  if @on_air is not none { return none }
  @waiting.first()
}

// Puts the next packet on the air, and returns when it will be off again.
pub fn Hop.start(edit self, now: Micros) -> Micros {
  require @on_air is none

  packet = @waiting.pop_front() else panic("a hop only starts if it has a packet")
  end = now + @plan.airtime(packet.frame.size)
  @on_air = Transmission { packet, start: now, end }
  end
}

// Takes its packet off the air.
pub fn Hop.finish(edit self) -> Transmission {
  transmission = @on_air.take() else panic("a hop only finishes what it started")
  @quiet_since = transmission.end
  transmission
}
