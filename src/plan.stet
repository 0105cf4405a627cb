// A caller's description of a chain.
import ./frames { FrameSize, Micros, Site, Timestamp }

pub const max_hops = 64
pub const max_queued_frames = 10_000  // This is for a chain's queues in one direction.
pub const max_spells = 10_000
pub const max_channel = 255
pub const max_rate = 100_000_000_000
pub const max_delay = 10_000_000
pub const max_retries = 15
pub const default_retries = 3
pub const certain = 1_000_000

pub type HopCount = Int where 0 <= it <= max_hops
pub type Channel = Int where 0 <= it <= max_channel
pub type Rate = Int where 1 <= it <= max_rate  // bits a second
pub type QueueSize = Int where 1 <= it <= max_queued_frames
pub type Delay = Int where 0 <= it <= max_delay  // microseconds
pub type Retries = Int where 0 <= it <= max_retries
pub type Chance = Int where 0 <= it <= certain  // parts in a million

// The program counts hops from 0. Only the lines that a caller sends and reads number them from 1.
pub type HopIndex = Int where 0 <= it < max_hops
pub type HopNumber = Int where 1 <= it <= max_hops

pub fn hop_index(number: HopNumber) -> HopIndex { number - 1 }

pub fn hop_number(index: HopIndex) -> HopNumber { index + 1 }

pub type Direction = outward | back

// One hop, taken in one direction.
pub data Leg { hop: HopIndex, direction: Direction }

// Returns the leg that a frame takes from one site on its way to another.
pub fn Leg.leaving(site: Site, toward: Site) -> Leg {
  require site != toward

  if site < toward {
    Leg { hop: site, direction: :outward }
  } else {
    Leg { hop: site - 1, direction: :back }
  }
}

// Returns the site that it leads to.
pub fn Leg.to(self) -> Site {
  if @direction is :outward { @hop + 1 } else { @hop }
}

// A hop loses everything for `length` in each period, from a random moment. What would run past
// the period's end covers its start instead.
pub data Bursts { length: Timestamp, period: Timestamp } where 1 <= length <= period

pub data HopPlan {
  channel: Channel,  // The one that it begins on. The chain knows where it is now.
  rate: Rate,
  queue_size: QueueSize,  // The frames that it can hold each way, counting one that's on the air.
  overhead: Delay = 0,  // What each attempt takes besides its bytes, such as a preamble and an ack.
  loss: Chance = 0,  // The chance that noise spoils an attempt.
  bursts: Bursts? = none,
  retries: Retries = default_retries,
  backoff: Delay = 0,  // The wait before a frame's first retry. It doubles for each one after that.
  back_rate: Rate? = none,  // These two replace `rate` and `loss` going back.
  back_loss: Chance? = none,
}

pub fn HopPlan.rate_going(self, direction: Direction) -> Rate {
  if direction is :back { @back_rate else @rate } else { @rate }
}

pub fn HopPlan.loss_going(self, direction: Direction) -> Chance {
  if direction is :back { @back_loss else @loss } else { @loss }
}

// Returns how long one attempt to send a frame takes.
pub fn HopPlan.airtime(self, size: FrameSize, direction: Direction) -> Micros {
  claim result == @exact_airtime(size, direction)

  @overhead + (size * 8 * 1_000_000).ceil_div(@rate_going(direction))
}

pub spec fn HopPlan.exact_airtime(self, size: FrameSize, direction: Direction) -> Int {
  // After the overhead there's time for all of the bits, and a microsecond less wouldn't do.
  claim result > @overhead
  claim (result - @overhead - 1) * @stated_rate(direction) < size * 8_000_000
  claim size * 8_000_000 <= (result - @overhead) * @stated_rate(direction)

  @overhead + (size * 8_000_000 - 1) / @stated_rate(direction) + 1
}

// The claims choose for themselves, so that a slip in `rate_going` can't hide from them.
pub spec fn HopPlan.stated_rate(self, direction: Direction) -> Rate {
  if (direction, @back_rate) is (:back, some(rate)) { rate } else { @rate }
}

// A spell of interference, which spoils each attempt that it overlaps with the chance `loss`.
pub data Spell { channel: Channel, from: Timestamp, until: Timestamp, loss: Chance }
  where from < until

pub data Plan { seed: Int = 0, hops: List<HopPlan> = [], spells: List<Spell> = [] }

pub spec fn Plan.is_within_limits(self) -> Bool {
  @hops.size <= max_hops and @hops.sum(hop => hop.queue_size) <= max_queued_frames
}
