// A slow model of the chain, which keeps one flat list of frames and visits every microsecond in
// which something is on the air. The two share only Air, which decides what's lost and has tests of
// its own. drawn_chain.tests and scenes/same_results.tests compare them.
import ./air { Air, Attempt }
import ./frames { DropReason, Frame, Outcome, Report }
import ./helpers { Event }
import ./plan { Leg, Plan }

type Traveler {
  number: Int,
  frame: Frame,
  site: Int,  // the last one that it reached
  to: Int,
  losses: Int = 0,
  failures: Int = 0,
  not_before: Int = 0,
  on_air_since: Int? = none,
  channel: Int = 0,  // the one that its latest attempt took
}

fn Traveler.leg(self) -> Leg {
  if @site < @to {
    Leg { hop: @site, direction: :outward }
  } else {
    Leg { hop: @site - 1, direction: :back }
  }
}

pub type Model {
  plan: Plan,
  air: Air,
  pub now: Int = 0,
  accepted: Int = 0,
  travelers: List<Traveler> = [],  // in the order that they reached their hops
  legs: List<Leg>,                 // in the order that settles ties
  channels: List<Int>,             // where each hop takes its next turn
  quiet_since: Map<Leg, Int> = Map(),
  pub reports: List<Report> = [],
}

pub fn Model.new(plan: Plan) -> Model {
  outward = List.filled_by(plan.hops.size, hop => Leg { hop, direction: :outward })
  back = List.filled_by(plan.hops.size, hop => Leg { hop, direction: :back })
  channels = plan.hops.map(hop => Int(hop.channel))
  Model { plan, air: Air.new(plan), legs: outward.reversed() + back, channels }
}

fn Model.report(edit self, traveler: Traveler, outcome: Outcome) {
  Traveler { number, frame, losses, .. } = traveler
  @reports.push(Report { number, frame, at: @now, losses, outcome })
}

fn Model.drop(edit self, traveler: Traveler, why: DropReason) {
  @report(traveler, :dropped(traveler.leg().hop, why))
}

fn Model.arrive(edit self, take traveler: Traveler) {
  if traveler.site == traveler.to { return @report(traveler, :delivered) }
  leg = traveler.leg()
  if @travelers.count(other => other.leg() == leg) == @plan.hops[leg.hop].queue_size {
    newest_data = @travelers.find_last_where(other => {
      other.leg() == leg and other.frame.class is :data and other.on_air_since is none
    })

    if traveler.frame.class is :data { return @drop(traveler, :queue_full) }
    displaced = @travelers.remove(newest_data else return @drop(traveler, :queue_full))
    @drop(displaced, :displaced)
  }

  @travelers.push(traveler)
}

fn Model.end_transmission(edit self, leg: Leg) {
  index =
    @travelers.find_where(each => each.leg() == leg and each.on_air_since is not none) else return
  var traveler = copy @travelers[index]
  start = traveler.on_air_since else panic("it's on the air")
  plan = copy @plan.hops[leg.hop]
  rate = if leg.direction is :outward { plan.rate } else { plan.back_rate else plan.rate }
  bits_sent = (@now - start - plan.overhead) * rate / 1_000_000
  if bits_sent < traveler.frame.size * 8 { return }

  @quiet_since[leg] = @now
  _ = @travelers.remove(index)
  attempt = Attempt {
    leg,
    channel: traveler.channel,
    frame_number: traveler.number,
    earlier_failures: traveler.failures,
    start,
    end: @now,
  }

  loss = @air.loss(attempt) else return @arrive(Traveler {
    number: traveler.number,
    frame: traveler.frame,
    site: traveler.site + (traveler.to - traveler.site).sign(),
    to: traveler.to,
    losses: traveler.losses,
  })

  traveler.losses += 1
  traveler.failures += 1
  if traveler.failures > plan.retries { return @drop(traveler, :lost(loss)) }
  traveler.on_air_since = none
  traveler.not_before = @now + plan.backoff * 2.pow(traveler.failures - 1)
  @travelers.insert(index, traveler)
}

fn Model.start_transmission(edit self, channel: Int) {
  if @travelers.any(each => each.channel == channel and each.on_air_since is not none) { return }

  var contenders = List<Int>()
  for leg in @legs {
    if @channels[leg.hop] != channel { continue }
    if @travelers.any(each => each.leg().hop == leg.hop and each.on_air_since is not none) {
      continue
    }

    first = @travelers.find_where(each => each.leg() == leg and each.frame.class is :voice)
      else @travelers.find_where(each => each.leg() == leg)
    if first is some(index) and @travelers[index].not_before <= @now { contenders.push(index) }
  }

  winner = copy contenders.min_by(index => {
    traveler = @travelers[index]
    leg = traveler.leg()
    rank = @legs.find(leg) else panic("every leg is listed")
    (traveler.frame.class is :data, @quiet_since.get(leg) else 0, rank)
  }) else return

  @travelers[winner].on_air_since = @now
  @travelers[winner].channel = channel
}

// Moves to the next microsecond, and ends its transmissions. With nothing on the air, the model
// skips to the next retry or to `limit`, since a backoff can be long.
fn Model.tick(edit self, limit: Int) {
  for channel in copy @channels { @start_transmission(channel) }
  @now = if @travelers.any(each => each.on_air_since is not none) {
    @now + 1
  } else {
    @travelers.map(each => each.not_before).filter(time => @now < time < limit).min() else limit
  }

  for leg in copy @legs { @end_transmission(leg) }
}

pub fn Model.advance(edit self, time: Int) {
  while @now < time { @tick(time) }
}

pub fn Model.wait(edit self, time: Int) {
  earlier = @reports.size
  while @now < time and not @reports[earlier..].any(each => each.outcome is :delivered) {
    @tick(time)
  }
}

fn Model.send(edit self, frame: Frame) {
  @advance(frame.sent)
  @accepted += 1
  (site, to) = if frame.trip is some(trip) { (trip.from, trip.to) } else { (0, @plan.hops.size) }
  @arrive(Traveler { number: @accepted, frame, site, to })
}

pub fn Model.obey(edit self, event: Event) {
  match event {
    :frame(frame) => @send(frame)
    :retune(retune) => {
      @advance(retune.time)
      @channels[retune.hop] = retune.channel
    }
  }
}

pub fn Model.end(edit self) {
  while not @travelers.is_empty() { @tick(Int.max_value()) }
}

pub fn model_reports(plan: Plan, events: [Event]) -> List<Report> {
  var model = Model.new(plan)
  for event in events { model.obey(event) }
  model.end()
  take model.reports
}
