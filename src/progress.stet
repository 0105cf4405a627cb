// How much a chain has left to do. The proofs use this to show that a run ends, and that its clock
// can't overflow on the way.
import ./frames { Micros, max_timestamp }
import ./queue { Queue, events_per_hop, longest_wait }
import ./plan { HopPlan, max_hops, max_queued_frames }

// Returns the most starts and ends of transmissions that are still to come, with no more frames.
pub spec fn events_left(queues: [Queue]) -> Int {
  claim result >= 0

  queues.sum(queue => queue.events_left())
}

// Returns how many times the clock can move before a transmission starts or ends, or a run pauses.
pub spec fn waits_left(queues: [Queue], now: Int, limit: Micros?) -> Int {
  claim result >= 0

  queues.count(queue => is_later(queue.next_event(), now))
    + if is_later(limit, now) { 1 } else { 0 }
}

pub spec fn is_later(moment: Micros?, now: Int) -> Bool { moment is some(time) and time > now }

pub const most_events = events_per_hop * max_hops * 2 * max_queued_frames

// Returns a time that the clock can't pass before the next event. Each event adds one wait to it.
pub spec fn horizon(queues: [Queue]) -> Int {
  max_timestamp + (most_events - events_left(queues) + 1) * longest_wait
}

pub spec fn room(queues: [Queue]) -> Int { queues.sum(queue => queue.plan.queue_size) }

pub proof fn events_are_limited(queues: [Queue]) {
  claim events_left(queues) <= events_per_hop * max_hops * room(queues)

  if queues.size > 0 { events_are_limited(queues[1..]) }
}

// The first and the last queue belong to the last hop, and so on inward.
pub proof fn room_is_doubled(queues: [Queue], hops: [HopPlan]) {
  require queues.size == 2 * hops.size
  require every index, queue in queues {
    queue.plan == hops[if index < hops.size { hops.size - 1 - index } else { index - hops.size }]
  }

  claim room(queues) == 2 * hops.sum(hop => hop.queue_size)

  if hops.size > 0 {
    room_is_doubled(queues[1..queues.size - 1], hops[..hops.size - 1])
  }
}
