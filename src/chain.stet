// Carries frames through a chain of hops, in simulated time.
//
// Things that happen in the same microsecond happen in this order:
// 1. Transmissions end, from the last queue to the first, so that each makes room before it's sent
//    more.
// 2. The caller's frames enter, and its hops move to other channels.
// 3. Transmissions start.
import ./air { Air, Attempt }
import ./channels { Booking, Channels }
import ./frames { Frame, Loss, Micros, Outcome, Report, Site, Timestamp }
import ./queue { Discard, Queue, Identity, Packet, Transmission, events_per_hop, longest_wait }
import ./journey {
  Route, destination, direction_of, is_justified, is_on_way, one_more_crossing, others_stay,
  starts_out,
}
import ./layout { first_outward, leg_at, queue_index }
import ./plan { Channel, HopCount, HopIndex, Leg, Plan, max_hops, max_queued_frames }
import ./progress {
  events_are_limited, events_left, horizon, most_events, room, room_is_doubled, waits_left,
}

part chain_terms

pub type Chain {
  pub readonly plan: ProofOnly<Plan>,
  pub readonly hop_count: HopCount,
  pub readonly queues: List<Queue>,  // in the order that layout.stet gives
  // Searches begin here. That skips the back queues until a frame goes back, which would otherwise
  // slow a long one-way chain by half.
  first_in_use: Size,
  air: Air,
  channels: Channels = Channels.new(),
  // The channel that each hop is on, and the last one that it was given. A hop that's moved while
  // it's on the air finishes that attempt first.
  pub readonly tuned: List<Channel>,
  pub readonly wanted: List<Channel>,
  pub readonly now: Micros = 0,
  pub readonly accepted: Int = 0,  // The number of frames that it has been given.
  pub readonly given: ProofOnly<List<Frame>> = proof_only([]),
  pub readonly reports: ProofOnly<List<Report>> = proof_only([]),
  crossings: ProofOnly<List<Attempt>> = proof_only([]),  // The attempts that got through.
}
  // Each of the plan's hops has a queue each way, and its seed decides their luck.
  claim every method { @plan == old @plan }
  claim @plan.is_within_limits() and @hop_count == @plan.hops.size
  claim is_laid_out(@queues, @hop_count)
  claim every queue in @queues { queue.plan == @plan.hops[queue.leg.hop] }
  claim @first_in_use == 0 or @first_in_use == first_outward(@hop_count)
  claim every index in 0..@first_in_use { @queues[index].frames_held() == 0 }
  claim @air.seed == @plan.seed and @air.hops == @plan.hops
  // A hop is on the channel that it was last given, unless it's still on the air.
  claim @tuned.size == @hop_count and @wanted.size == @hop_count
  claim every hop in 0..@hop_count { @tuned[hop] == @wanted[hop] or @is_on_air(hop) }
  // No queue exceeds the size that the plan gave it.
  claim every queue in @queues { queue.frames_held() <= @plan.hops[queue.leg.hop].queue_size }
  claim @given.size == @accepted
  // Each frame that was given is either in one place in the chain or has had one report, with its
  // own number and bytes. Nothing else is held or reported.
  claim every id: Identity {
    copies_held(@queues, id) + times_reported(@reports, id) == @times_given(id)
  }
  claim total_held(@queues) + @reports.size == @accepted
  // A frame never comes back before it was sent, and crosses just the hops between its two sites.
  claim every report in @reports { report.frame.sent <= report.at <= @now }
  claim every report in @reports { @route().explains(report) }
  claim @route().explains_queues(@queues, @now)
  claim every crossing in @crossings { crossing.frame_number <= @accepted }
  // The clock never overflows.
  claim room(@queues) <= 2 * max_queued_frames and events_left(@queues) <= most_events
  claim @now <= horizon(@queues)
  claim every queue in @queues {
    queue.is_due_by(@now + longest_wait) and queue.is_due_by(horizon(@queues))
  }
  // Whatever is on the air has booked its channel, and the clock doesn't pass its end.
  claim every queue in @queues {
    if queue.on_air is some(sending) {
      sending.start <= @now <= sending.end and @channels.history.has(@booking_of(queue, sending))
    }
  }
  // Nothing starts in a microsecond until all that ends in it has ended.
  claim @all_end_after(@now) or @all_started_before(@now)
  // A channel is only busy while a hop is using it, so no frame waits for it in vain.
  claim every channel: Channel {
    @channels.is_free(channel, @now) or @queues.any(queue => {
      @channel_of(queue) == channel and queue.on_air?.end == @channels.free_from[channel]
    })
  }
  // Two hops that share a channel never transmit at the same moment, nor a hop's two directions.
  claim every j in 0..@queues.size {
    every i in 0..j {
      if @queues[i].on_air is not none and @queues[j].on_air is not none {
        @tuned[@queues[i].leg.hop] != @tuned[@queues[j].leg.hop]
      }
    }
  }

pub type Step = reported(Report) | moved | paused

pub fn Chain.new(plan: Plan) -> Chain uses nothing {
  proved require plan.is_within_limits()
  claim result.plan == plan and result.accepted == 0 and result.reports.is_empty()
  claim result.is_paused()
  claim result.wanted == plan.hops.map(hop => hop.channel)

  hop_count: HopCount = plan.hops.size
  queues = List.filled_by(2 * hop_count, index => {
    leg = leg_at(index, hop_count)
    Queue.new(plan.hops[leg.hop], leg)
  })

  proof room_is_doubled(queues, plan.hops)
  proof events_are_limited(queues)
  tuned = plan.hops.map(hop => hop.channel)
  Chain {
    plan: proof_only(plan),
    hop_count,
    queues,
    first_in_use: first_outward(hop_count),
    air: Air.new(plan),
    tuned,
    wanted: tuned,
  }
}

fn Chain.is_on_air(self, hop: HopIndex) -> Bool {
  outward = queue_index(Leg { hop, direction: :outward }, @hop_count)
  back = queue_index(Leg { hop, direction: :back }, @hop_count)
  @queues[outward].on_air is not none or @queues[back].on_air is not none
}

fn Chain.channel_of(self, queue: Queue) -> Channel { @tuned[queue.leg.hop] }

// Takes a frame, once `step` has paused at that frame's time. Returns the report of any frame whose
// journey that ends.
pub fn Chain.accept(edit self, take frame: Frame) -> Report? uses nothing {
  // The server has to prove this. The tests aren't proved, so their calls are checked as they run.
  require frame.sent == @now
  proved require frame.sent == @now
  proved require if frame.trip is some(trip) { max(trip.from, trip.to) <= @hop_count }

  claim @given == old @given + [old frame] and @reports == old @reports + listed(result)
  claim if result is some(report) { is_justified(report, old @queues) }
  claim if old @is_paused() { @is_paused() }
  claim @wanted == old @wanted

  if frame.trip is some(trip) and trip.to < trip.from { @first_in_use = 0 }
  @accepted += 1
  @given = proof_only(@given + [frame])
  proof starts_out(@route(), @accepted, frame)
  first_site = frame.trip?.from else 0
  made = arrive(edit @queues, @hop_count, first_site, Packet { number: @accepted, frame }, @now)
  proof events_are_limited(@queues)
  @reports = proof_only(@reports + listed(made))
  made
}

// Moves a hop to a channel, for all of its turns that haven't started.
pub fn Chain.retune(edit self, hop: HopIndex, channel: Channel) uses nothing {
  proved require hop < @hop_count

  claim never panics
  claim every index, each in @wanted {
    each == if index == hop { channel } else { (old @wanted)[index] }
  }

  // No frame is dropped or passed, and every wait and transmission goes on as it was.
  claim identical(self, Chain { ..old self, tuned: @tuned, wanted: @wanted })
  claim @moves_none_on_air(old @tuned)

  // A hop that's on the air has to wait for `finish_move`.
  if not @is_on_air(hop) { @tuned[hop] = channel }
  @wanted[hop] = channel
}

// Does the next thing. It pauses at `limit`, just where frames of that time would enter. With no
// limit, it pauses once the chain is empty. The caller does the looping, so that it can send
// reports and let other connections run.
pub fn Chain.step(edit self, limit: Timestamp?) -> Step uses nothing {
  claim @given == old @given and @wanted == old @wanted and @now >= old @now
  claim @reports == if result is :reported(report) { old @reports + [report] } else { old @reports }
  claim if result is :reported(report) { report.at == @now }
  claim if result is :paused and limit is some(time) and time >= old @now { @now == time }
  claim if limit is some(time) and time >= old @now { @now <= time }

  // Nothing has started at the moment of a report, or at the limit, and nothing is left to end
  // there.
  claim if result is :reported(_) { @all_started_before(@now) }
  claim if limit is some(time) and (old self).all_started_before(time) { @all_started_before(time) }
  claim if result is :paused { @all_end_after(@now) }

  // No frame is dropped without cause.
  claim if result is :reported(report) { is_justified(report, old @queues) }

  // A transmission starts on the channel that its hop was last given, and stays there.
  claim every index, queue in @queues {
    if (old @queues)[index].on_air is none and queue.on_air is not none {
      @channel_of(queue) == @wanted[queue.leg.hop]
    }
  }

  claim @moves_none_on_air(old @tuned)

  // Data never takes a turn from voice that's ready to go, in its own queue or any on its channel.
  claim every index, queue in @queues {
    if (old @queues)[index].on_air is none and queue.on_air?.entry.packet.frame.class == :data {
      every other in old @queues {
        @channel_of(other) != @channel_of(queue) or not other.has_ready_voice(@now)
      }
    }
  }

  // Nor is voice left waiting while its channel is silent.
  claim if @now > old @now {
    every queue in @queues {
      if queue.has_ready_voice(@now - 1) {
        any other in @queues {
          @channel_of(other) == @channel_of(queue) and other.on_air is not none
        }
      }
    }
  }

  // Each step returns, and brings the pause nearer, so a run can't go on forever.
  claim terminates
  claim never panics
  claim result is :paused
    or events_left(@queues) < events_left(old @queues)
    or (@queues == old @queues
      and waits_left(@queues, @now, limit) < waits_left(@queues, old @now, limit))

  // By the end of a test, every frame has been reported exactly once.
  claim if result is :paused and limit is none {
    @reports.size == @given.size
      and every id: Identity { times_reported(@reports, id) == @times_given(id) }
  }

  if @next_to_end() is some(index) {
    return if @end_transmission(index) is some(report) { :reported(report) } else { :moved }
  }

  if limit is some(time) and time <= @now { return :paused }
  if @next_sender() is some(index) {
    // Any ready voice on this channel could have started, so it's voice that was chosen.
    prove every other in @queues {
      if @channel_of(other) == @channel_of(@queues[index]) and other.has_ready_voice(@now) {
        other.on_air is none and @can_start(other) and @queues[index].has_voice()
      }
    }

    @start_transmission(index)
    return :moved
  }

  @now = @next_moment(limit) else {
    // Nothing is due, so nothing is on the air or waiting for a channel, and the chain is empty.
    prove every queue in @queues { queue.on_air is none }
    prove every queue in @queues { @channels.is_free(@channel_of(queue), @now) }
    prove every queue in @queues { queue.frames_held() == 0 }
    prove total_held(@queues) == 0
    return :paused
  }

  :moved
}

// Returns the index of the last queue whose transmission ends now.
fn Chain.next_to_end(self) -> Size? {
  claim if result is some(index) { index < @queues.size and @queues[index].on_air?.end == @now }
  claim if result is none {
    every queue in @queues { queue.on_air?.end != @now }
  }

  offset = try @queues[@first_in_use..].find_last_where(queue => queue.on_air?.end == @now)
  @first_in_use + offset
}

// Returns the index of the queue that should start to transmit now. Voice goes first. After that
// queues take turns, so it's the one that has been quiet longest. A tie goes to the later one,
// which drains the chain.
fn Chain.next_sender(self) -> Size? {
  claim if result is some(index) { index < @queues.size and @can_start(@queues[index]) }
  claim if result is none {
    every queue in @queues { not @can_start(queue) }
  }

  // Data doesn't take a channel while any voice could start.
  claim if result is some(index) and not @queues[index].has_voice() {
    every queue in @queues { not (@can_start(queue) and queue.has_voice()) }
  }

  var best: Size? = none
  for offset, queue in @queues[@first_in_use..] {
    if not @can_start(queue) { continue }
    if best is some(rival) and goes_before(@queues[rival], queue) { continue }
    best = @first_in_use + offset
  }

  best
}

fn Chain.can_start(self, queue: Queue) -> Bool {
  queue.ready_from() is some(time) and time <= @now and @channels.is_free(@channel_of(queue), @now)
}

fn goes_before(a: Queue, b: Queue) -> Bool {
  if a.has_voice() != b.has_voice() { a.has_voice() } else { a.quiet_since < b.quiet_since }
}

// Returns the next time at which something is due, or `limit` if that's sooner.
fn Chain.next_moment(self, limit: Micros?) -> Micros? {
  claim if result is some(time) {
    time == limit or (time > @now and any queue in @queues { queue.next_event() == time })
  }

  claim if limit is some(latest) { result is some(time) and time <= latest }
  claim every queue in @queues { @is_in_time_for(result, queue) }

  var soonest = limit
  for queue in @queues[@first_in_use..] {
    // A queue that's ready already is waiting for its channel, so for another queue's end.
    if queue.next_event() is some(time) and time > @now { soonest = min(time, soonest else time) }
  }

  soonest
}

fn Chain.start_transmission(edit self, index: Size) {
  proved require index < @queues.size and @can_start(@queues[index])
  proved require every queue in @queues { queue.on_air?.end != @now }
  claim events_left(@queues) < events_left(old @queues)

  channel = @channel_of(@queues[index])
  end = @queues[index].start(@now)
  @channels.book(channel, @now, end)
}

fn Chain.end_transmission(edit self, index: Size) -> Report? {
  // A transmission is never cut short.
  proved require index < @queues.size and @queues[index].on_air?.end == @now
  claim @given == old @given and @reports == old @reports + listed(result)
  claim events_left(@queues) < events_left(old @queues)
  claim starts_nothing(old @queues, @queues) and @moves_none_on_air(old @tuned)
  claim if result is some(report) { is_justified(report, old @queues) }

  // It counts as a crossing just if the air spared it.
  claim if (old @air).loss((old self).attempt_at(index)) is none {
    @crossings == old @crossings + [(old self).attempt_at(index)]
  } else {
    @crossings == old @crossings
  }

  attempt = @attempt_at(index)
  if @air.loss(attempt) is some(loss) { @lose(index, loss) } else { @pass_on(index, attempt) }
}

// Ends an attempt that was lost. Its frame waits for a retry, or is dropped.
fn Chain.lose(edit self, index: Size, loss: Loss) -> Report? {
  proved require index < @queues.size and @queues[index].on_air?.end == @now
  claim @given == old @given and @reports == old @reports + listed(result)
  claim events_left(@queues) < events_left(old @queues)
  claim starts_nothing(old @queues, @queues) and @moves_none_on_air(old @tuned)
  claim @crossings == old @crossings
  claim if result is some(report) { is_justified(report, old @queues) }

  leg = @queues[index].leg
  made = @queues[index].lose(loss).map(discard => report_drop(discard, leg, @now))
  finish_move(edit @tuned, @wanted, leg.hop)

  // The move disturbs no transmission, and any new report meets the same claims as the others.
  prove every queue in @queues { queue.leg.hop != leg.hop or queue.on_air is none }
  prove if made is some(report) { @route().explains(report) }
  @reports = proof_only(@reports + listed(made))
  made
}

// Ends an attempt that got through, and brings its frame to the next site.
fn Chain.pass_on(edit self, index: Size, attempt: Attempt) -> Report? {
  proved require index < @queues.size
    and @queues[index].leg == attempt.leg
    and @queues[index].on_air is some(sending)
    and sending.end == @now
    and sending.entry.packet.number == attempt.frame_number
  claim @given == old @given and @reports == old @reports + listed(result)
  claim events_left(@queues) < events_left(old @queues)
  claim starts_nothing(old @queues, @queues) and @moves_none_on_air(old @tuned)
  claim @crossings == old @crossings + [attempt]
  claim if result is some(report) { is_justified(report, old @queues) }

  packet = @queues[index].pass_on()
  @crossings = proof_only(@crossings + [attempt])
  proof only_its_packet_moves(old self, @route(), @queues, packet, attempt)
  made = arrive(edit @queues, @hop_count, attempt.leg.to(), packet, @now)
  finish_move(edit @tuned, @wanted, attempt.leg.hop)

  // The move disturbs no transmission, and any new report meets the same claims as the others.
  prove every queue in @queues { queue.leg.hop != attempt.leg.hop or queue.on_air is none }
  prove if made is some(report) { @route().explains(report) }
  prove every report in listed(made) { report.frame.sent <= report.at <= @now }
  @reports = proof_only(@reports + listed(made))
  made
}

// Puts a hop on the channel that it was last given. That's held back while the hop is on the air,
// so every end of an attempt has to do it, before anything else starts.
fn finish_move(edit tuned: [Channel], wanted: [Channel], hop: HopIndex) { tuned[hop] = wanted[hop] }

fn Chain.attempt_at(self, index: Size) -> Attempt {
  Transmission { entry, start, end } = @queues[index].on_air else panic("the queue is transmitting")
  Attempt {
    leg: @queues[index].leg,
    channel: @channel_of(@queues[index]),
    frame_number: entry.packet.number,
    earlier_failures: entry.failures,
    start,
    end,
  }
}

// Delivers a packet that has reached its last site, or else queues it for its next hop.
fn arrive(
  edit queues: [Queue],
  hop_count: HopCount,
  site: Site,
  take packet: Packet,
  now: Micros,
) -> Report? {
  proved require is_laid_out(queues, hop_count)
  proved require is_on_way(packet.frame, site, hop_count)

  claim every id: Identity {
    copies_held(queues, id) + times_reported(listed(result), id)
      == copies_held(old queues, id) + (old packet).copies(id)
  }

  claim every route: Route {
    if route.hops.size == hop_count
        and route.explains_queues(old queues, now)
        and route.has_brought(old packet, site, now) {
      route.explains_queues(queues, now)
        and if result is some(made) { route.explains(made) and is_justified(made, old queues) }
    }
  }

  claim if result is some(made) { made.at == now }
  claim starts_nothing(old queues, queues) and room(queues) == room(old queues)
  claim every at, queue in queues {
    before = (old queues)[at]
    queue.leg == before.leg
      and queue.plan == before.plan
      and queue.on_air == before.on_air
      and (queue.leg.direction == direction_of(old packet.frame) or queue == before)
  }

  claim every at, queue in queues {
    every time: Int {
      if time >= 0 and (old queues)[at].is_due_by(time) { queue.is_due_by(time) }
    }
  }

  claim total_held(queues) + listed(result).size == total_held(old queues) + 1
  claim events_left(queues)
    <= events_left(old queues)
      + events_per_hop
        * if direction_of(old packet.frame) is :outward { max_hops - site } else { site }

  last_site = packet.frame.trip?.to else hop_count
  if site == last_site { return report(packet, now, :delivered) }
  leg = Leg.leaving(site, toward: last_site)
  discard = queues[queue_index(leg, hop_count)].admit(packet)
  report_drop(try discard, leg, now)
}

fn report_drop(take discard: Discard, leg: Leg, at: Micros) -> Report {
  report(take discard.packet, at, :dropped(leg.hop, discard.why))
}

fn report(take packet: Packet, at: Micros, outcome: Outcome) -> Report {
  Packet { number, frame, losses } = take packet
  Report { number, frame, at, losses, outcome }
}
