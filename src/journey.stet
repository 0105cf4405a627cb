// What the claims mean when they say that a frame has come some way along a chain.
import ./air { Attempt }
import ./frames { FrameSize, Report }
import ./queue { Queue, Packet }
import ./plan { HopPlan }

// A chain's hops, and every attempt that has got through one of them.
pub spec data Route { hops: List<HopPlan>, crossings: List<Attempt> }

// Says that a report has a frame cross every hop before it's delivered, or every hop before the one
// that dropped it, and that it leaves time for that.
pub spec fn Route.explains(self, report: Report) -> Bool {
  passed = match report.outcome {
    :delivered => @hops.size
    :dropped(hop, _) => hop - 1
  }

  (report.outcome is :delivered or passed < @hops.size)
    and @has_crossed(report.number, passed)
    and report.frame.sent + @least_time(report.frame.size, passed) <= report.at
}

// Says the same of each frame that's still on its way.
pub spec fn Route.explains_queues(self, queues: [Queue], now: Int) -> Bool {
  queues.size == @hops.size and every index, queue in queues { @explains_queue(queue, index, now) }
}

pub spec fn Route.explains_queue(self, queue: Queue, index: Int, now: Int) -> Bool {
  (every entry in queue.voice { @has_brought(entry.packet, index, now) })
    and (every entry in queue.data { @has_brought(entry.packet, index, now) })
    and if queue.on_air is some(sending) {
      @has_brought(sending.entry.packet, index, sending.start)
    }
}

// Says that a packet has crossed the first `passed` hops, and could have done so by `time`. Each of
// its losses took at least a microsecond, which is why their count can't overflow.
pub spec fn Route.has_brought(self, packet: Packet, passed: Int, time: Int) -> Bool {
  @has_crossed(packet.number, passed)
    and packet.frame.sent + @least_time(packet.frame.size, passed) <= time
    and packet.losses <= time
}

pub spec fn Route.has_crossed(self, number: Int, passed: Int) -> Bool {
  opaque

  claim if result { 0 <= passed <= @hops.size }
  claim if passed == 0 { result }

  0 <= passed <= @hops.size and every hop in 0..passed {
    any crossing in @crossings { crossing.hop == hop and crossing.frame_number == number }
  }
}

// Returns how long the first `passed` hops take to carry a frame that never waits and isn't lost.
pub spec fn Route.least_time(self, size: FrameSize, passed: Int) -> Int {
  claim result >= 0

  if 0 <= passed <= @hops.size { @hops[..passed].sum(hop => hop.exact_airtime(size)) } else { 0 }
}

// Says that if a report is of a drop, then the hop that it names had that reason to drop the frame.
// `queues` are as they were just before.
pub spec fn is_justified(report: Report, queues: [Queue]) -> Bool {
  :dropped(number, why) = report.outcome else return true
  queue = queues.get(number - 1) else return false
  is_full = queue.frames_held() == queue.plan.queue_size
  match why {
    :queue_full => is_full and (report.frame.class is :data or queue.data.is_empty())
    :displaced => is_full and queue.data.last()?.packet.number == report.number
    :lost(_) => queue.on_air is some(sending)
      and sending.entry.packet.number == report.number
      and sending.entry.failures >= queue.plan.retries
  }
}

// Another crossing takes its frame one hop further, and takes nothing from the others.
pub proof fn one_more_crossing(before: Route, after: Route, crossing: Attempt) {
  require after.hops == before.hops and after.crossings == before.crossings + [crossing]
  require crossing.hop < before.hops.size, before.has_crossed(crossing.frame_number, crossing.hop)

  claim after.has_crossed(crossing.frame_number, crossing.hop + 1)
  claim every number: Int {
    every passed: Int {
      if before.has_crossed(number, passed) { after.has_crossed(number, passed) }
    }
  }
}
