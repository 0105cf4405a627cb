// What the claims mean when they say that a frame has come some way along a chain.
import ./air { Attempt }
import ./frames { Frame, FrameSize, Report }
import ./plan { Direction, HopPlan, Leg }
import ./queue { Packet, Queue }

// A chain's hops, and every attempt that has got through one of them, in order.
pub spec data Route { hops: List<HopPlan>, crossings: List<Attempt> }

pub spec fn origin(frame: Frame) -> Int { frame.trip?.from else 0 }

pub spec fn destination(frame: Frame, hop_count: Int) -> Int {
  if frame.trip is some(trip) { trip.to } else { hop_count }
}

pub spec fn direction_of(frame: Frame) -> Direction {
  if frame.trip is some(trip) and trip.to < trip.from { :back } else { :outward }
}

// Returns the site that a frame leaves when it takes a hop. Hop i joins site i to site i+1.
pub spec fn site_before(hop: Int, direction: Direction) -> Int {
  if direction is :outward { hop } else { hop + 1 }
}

// Says that a report has a frame cross all of its hops before it's delivered, or all of those
// before the one that dropped it, which is one of them too. And it leaves time for that.
pub spec fn Route.explains(self, report: Report) -> Bool {
  Report { number, frame, at, .. } = report
  last_site = destination(frame, @hops.size)
  site = match report.outcome {
    :delivered => last_site
    :dropped(hop, _) => site_before(hop, direction_of(frame))
  }

  (report.outcome is :delivered or site != last_site)
    and @has_crossed(number, frame, site)
    and frame.sent + @least_time(number, frame.size) <= at
}

// Says the same of each frame that's still on its way.
pub spec fn Route.explains_queues(self, queues: [Queue], now: Int) -> Bool {
  every queue in queues { @explains_queue(queue, now) }
}

pub spec fn Route.explains_queue(self, queue: Queue, now: Int) -> Bool {
  (every entry in queue.voice { @is_next(queue.leg, entry.packet, now) })
    and (every entry in queue.data { @is_next(queue.leg, entry.packet, now) })
    and if queue.on_air is some(sending) {
      @is_next(queue.leg, sending.entry.packet, sending.start)
    }
}

// Says that a leg is the next one between a packet's two sites.
pub spec fn Route.is_next(self, leg: Leg, packet: Packet, time: Int) -> Bool {
  site = site_before(leg.hop, leg.direction)
  leg.direction == direction_of(packet.frame)
    and site != destination(packet.frame, @hops.size)
    and @has_brought(packet, site, time)
}

// Says that a packet has come as far as a site, and could have done so by `time`. Each of its
// losses took at least a microsecond, which is why their count can't overflow.
pub spec fn Route.has_brought(self, packet: Packet, site: Int, time: Int) -> Bool {
  @has_crossed(packet.number, packet.frame, site)
    and packet.frame.sent + @least_time(packet.number, packet.frame.size) <= time
    and packet.losses <= time
}

pub spec fn Route.crossings_of(self, number: Int) -> [Attempt] {
  @crossings.filter(crossing => crossing.frame_number == number)
}

// Says that a site is on a frame's way, and that the frame has crossed just the hops that lead
// there: each of them once, in order, and in the right direction.
pub spec fn Route.has_crossed(self, number: Int, frame: Frame, site: Int) -> Bool {
  opaque

  claim if result { is_on_way(frame, site, @hops.size) }

  crossings = @crossings_of(number)
  direction = direction_of(frame)
  is_on_way(frame, site, @hops.size)
    and site == site_after(frame, crossings.size)
    and every count, crossing in crossings {
      crossing.leg.direction == direction
        and site_before(crossing.leg.hop, direction) == site_after(frame, count)
    }
}

pub spec fn is_on_way(frame: Frame, site: Int, hop_count: Int) -> Bool {
  first = origin(frame)
  last = destination(frame, hop_count)
  max(first, last) <= hop_count and min(first, last) <= site <= max(first, last)
}

// Returns where a frame should be once it has crossed `count` hops.
pub spec fn site_after(frame: Frame, count: Int) -> Int {
  if direction_of(frame) is :outward { origin(frame) + count } else { origin(frame) - count }
}

// Returns how long the hops that a frame has crossed take, if it never waits and isn't lost.
pub spec fn Route.least_time(self, number: Int, size: FrameSize) -> Int {
  opaque

  claim result >= 0

  @crossings_of(number).sum(crossing => @airtime(crossing.leg, size))
}

pub spec fn Route.airtime(self, leg: Leg, size: FrameSize) -> Int {
  claim result >= 0

  if leg.hop < @hops.size { @hops[leg.hop].exact_airtime(size, leg.direction) } else { 0 }
}

// Says that if a report is of a drop, then the hop that it names had that reason to drop the frame,
// in its queue for the frame's direction. `queues` are as they were just before.
pub spec fn is_justified(report: Report, queues: [Queue]) -> Bool {
  :dropped(hop, _) = report.outcome else return true
  any queue in queues {
    queue.leg.hop == hop
      and queue.leg.direction == direction_of(report.frame)
      and had_reason(queue, report)
  }
}

pub spec fn had_reason(queue: Queue, report: Report) -> Bool {
  :dropped(_, why) = report.outcome else return false
  is_full = queue.frames_held() == queue.plan.queue_size
  match why {
    :queue_full => is_full and (report.frame.class is :data or queue.data.is_empty())
    :displaced => is_full and queue.data.last()?.packet.number == report.number
    :lost(_) => queue.on_air is some(sending)
      and sending.entry.packet.number == report.number
      and sending.entry.failures >= queue.plan.retries
  }
}

// A frame that has crossed nothing is at its first site.
pub proof fn starts_out(route: Route, number: Int, frame: Frame) {
  require every crossing in route.crossings { crossing.frame_number != number }
  require is_on_way(frame, origin(frame), route.hops.size)

  claim route.has_crossed(number, frame, origin(frame))
  claim route.least_time(number, frame.size) == 0
}

// Another crossing takes its frame one hop further.
pub proof fn one_more_crossing(before: Route, after: Route, crossing: Attempt, frame: Frame) {
  spec number = crossing.frame_number
  spec site = site_before(crossing.leg.hop, crossing.leg.direction)

  require after.hops == before.hops and after.crossings == before.crossings + [crossing]
  require crossing.leg.direction == direction_of(frame)
  require before.has_crossed(number, frame, site) and site != destination(frame, before.hops.size)

  claim after.has_crossed(number, frame, crossing.leg.to())
  claim after.least_time(number, frame.size)
    == before.least_time(number, frame.size) + before.airtime(crossing.leg, frame.size)
}

// It changes nothing for the other frames.
pub proof fn others_stay(before: Route, after: Route, crossing: Attempt, now: Int) {
  spec number = crossing.frame_number

  require after.hops == before.hops and after.crossings == before.crossings + [crossing]

  claim every report: Report {
    if report.number != number and before.explains(report) { after.explains(report) }
  }

  claim every queue: Queue {
    if not queue.holds(number) and before.explains_queue(queue, now) {
      after.explains_queue(queue, now)
    }
  }

  prove every other: Int {
    if other != number { after.crossings_of(other) == before.crossings_of(other) }
  }
}
