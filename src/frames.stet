// What goes into a chain, and what comes out.
import ./plan { HopIndex, max_hops }

pub const max_frame_size = 4096
pub const max_timestamp = 10_000_000_000_000_000  // Over 300 years, so Unix times fit.

// Simulated times and lengths of time are whole microseconds.
pub type Micros = Int where 0 <= it

// A time that a caller may name. A slow chain's clock can run past the last of these.
pub type Timestamp = Int where 0 <= it <= max_timestamp

pub type FrameSize = Int where 1 <= it <= max_frame_size
pub type Class = voice | data

// A chain of N hops has sites 0 to N, and the hop at index i joins site i to site i+1.
pub type Site = Int where 0 <= it <= max_hops

pub data Trip { from: Site, to: Site } where from != to

pub data Frame {
  sent: Timestamp,
  class: Class,
  size: FrameSize,  // The bytes that it takes on the air, which may be more than its payload has.
  payload: List<u8>,
  trip: Trip? = none,  // Without one, it goes from site 0 to the last.
}

// Why an attempt didn't get through.
pub type Loss = noise | burst | interference

pub type DropReason =
  | queue_full
  | displaced   // Voice took its place in a full queue.
  | lost(Loss)  // It ran out of retries, and this is what spoiled its last attempt.

pub type Outcome = delivered | dropped(hop: HopIndex, why: DropReason)

// What became of a frame, and when. Frames are numbered from 1, in the order that they came.
pub data Report {
  number: Int,
  frame: Frame,
  at: Micros,
  losses: Int,  // How many of its attempts were lost, on all hops together.
  outcome: Outcome,
}
