// The terms that chain.stet's claims use, and their lemmas. None of this runs.
part of chain

// Where the frames are.

spec fn total_held(queues: [Queue]) -> Int { queues.sum(queue => queue.frames_held()) }

spec fn copies_held(queues: [Queue], id: Identity) -> Int { queues.sum(queue => queue.copies(id)) }

pub spec fn times_reported(reports: [Report], id: Identity) -> Int {
  reports.count(each => each.number == id.number and each.frame == id.frame)
}

pub spec fn Chain.times_given(self, id: Identity) -> Int {
  if 1 <= id.number <= @given.size and @given[id.number - 1] == id.frame { 1 } else { 0 }
}

pub spec fn listed(report: Report?) -> [Report] {
  if report is some(only) { [only] } else { [] }
}

spec fn Chain.route(self) -> Route { Route { hops: @plan.hops, crossings: @crossings } }

// The claims place the queues for themselves, so that a slip in layout.stet can't hide from them.
spec fn is_laid_out(queues: [Queue], hop_count: Int) -> Bool {
  queues.size == 2 * hop_count and every index, queue in queues {
    leg = queue.leg
    leg.hop < hop_count
      and index
        == if leg.direction is :outward { hop_count + leg.hop } else { hop_count - 1 - leg.hop }
  }
}

// What's on the air, and when.

pub spec fn Chain.all_started_before(self, time: Int) -> Bool {
  every queue in @queues {
    if queue.on_air is some(sending) { sending.start < time }
  }
}

pub spec fn Chain.all_end_after(self, time: Int) -> Bool {
  every queue in @queues {
    if queue.on_air is some(sending) { sending.end > time }
  }
}

// Says that all that ends now has ended and nothing has started, so it's the time for new frames.
pub spec fn Chain.is_paused(self) -> Bool { @all_started_before(@now) and @all_end_after(@now) }

// Says that moving the clock to `moment` skips nothing that the queue has to do.
spec fn Chain.is_in_time_for(self, moment: Micros?, queue: Queue) -> Bool {
  due = queue.next_event() else return true
  due <= @now or (moment is some(time) and time <= due)
}

spec fn Chain.booking_of(self, queue: Queue, sending: Transmission) -> Booking {
  Booking { channel: @channel_of(queue), start: sending.start, end: sending.end }
}

spec fn starts_nothing(before: [Queue], after: [Queue]) -> Bool {
  after.size == before.size
    and every index, queue in after { queue.on_air is none or queue.on_air == before[index].on_air }
}

spec fn Chain.moves_none_on_air(self, tuned_before: [Channel]) -> Bool {
  every queue in @queues {
    queue.on_air is none or tuned_before.get(queue.leg.hop) == @tuned[queue.leg.hop]
  }
}

// An attempt that gets through brings its own packet to the next site, and changes no other frame's
// journey. `queues` are as they are once the packet has left, and `route` has the new crossing.
proof fn only_its_packet_moves(
  before: Chain,
  route: Route,
  queues: [Queue],
  packet: Packet,
  attempt: Attempt,
) {
  spec start = before.now - route.airtime(attempt.leg, packet.frame.size)

  require route.hops == before.plan.hops and route.crossings == before.crossings + [attempt]
  require attempt.frame_number == packet.number
    and before.route().is_next(attempt.leg, packet, start)
  require before.route().explains_queues(queues, before.now)
  require every id: Identity {
    copies_held(queues, id) + packet.copies(id) == copies_held(before.queues, id)
  }

  claim packet.number <= before.accepted
  claim route.has_brought(packet, attempt.leg.to(), before.now)
  claim route.explains_queues(queues, before.now)
  claim every report in before.reports { route.explains(report) }

  // The packet was the only one with its number, so the crossing is about no other packet or
  // report.
  spec id = Identity { number: packet.number, frame: packet.frame }
  prove copies_held(queues, id) + times_reported(before.reports, id) + 1 == before.times_given(id)
  prove 1 <= packet.number <= before.accepted and before.given[packet.number - 1] == packet.frame
  is_nowhere(queues, before.reports, packet.number)
  others_stay(before.route(), route, attempt, before.now)

  one_more_crossing(before.route(), route, attempt, packet.frame)
}

// If no frame with this number is counted, then no packet or report has it.
proof fn is_nowhere(queues: [Queue], reports: [Report], number: Int) {
  require every frame: Frame {
    copies_held(queues, Identity { number, frame })
        + times_reported(reports, Identity { number, frame })
      <= 0
  }

  claim every report in reports { report.number != number } by {
    prove times_reported(reports, Identity { number: report.number, frame: report.frame }) > 0
  }

  claim every queue in queues { not queue.holds(number) } by {
    prove every frame: Frame { queue.copies(Identity { number, frame }) <= 0 }
  }
}
