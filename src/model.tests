// Compares the chain with a slow model, which keeps one flat list of frames and visits every
// microsecond in which something is on the air. The two share only Air, which decides what's lost
// and has tests of its own.
import random
import ./air { Air, Attempt }
import ./chain { Chain }
import ./frames { Class, DropReason, Frame, Outcome, Report, Trip }
import ./helpers { Event, apply, as_events, byte_a_microsecond, carry, run_until }
import ./plan { Bursts, HopPlan, Leg, Plan, Spell, certain, max_channel, max_retries }
import ./protocol { Retune }

type Traveler {
  number: Int,
  frame: Frame,
  site: Int,  // the last one that it reached
  to: Int,
  losses: Int = 0,
  failures: Int = 0,
  not_before: Int = 0,
  on_air_since: Int? = none,
  channel: Int = 0,  // the one that its latest attempt took
}

fn Traveler.leg(self) -> Leg {
  if @site < @to {
    Leg { hop: @site, direction: :outward }
  } else {
    Leg { hop: @site - 1, direction: :back }
  }
}

pub type Model {
  plan: Plan,
  air: Air,
  pub now: Int = 0,
  accepted: Int = 0,
  travelers: List<Traveler> = [],  // in the order that they reached their hops
  legs: List<Leg>,                 // in the order that settles ties
  channels: List<Int>,             // where each hop takes its next turn
  quiet_since: Map<Leg, Int> = Map(),
  pub reports: List<Report> = [],
}

pub fn Model.new(plan: Plan) -> Model {
  outward = List.filled_by(plan.hops.size, hop => Leg { hop, direction: :outward })
  back = List.filled_by(plan.hops.size, hop => Leg { hop, direction: :back })
  channels = plan.hops.map(hop => Int(hop.channel))
  Model { plan, air: Air.new(plan), legs: outward.reversed() + back, channels }
}

fn Model.report(edit self, traveler: Traveler, outcome: Outcome) {
  Traveler { number, frame, losses, .. } = traveler
  @reports.push(Report { number, frame, at: @now, losses, outcome })
}

fn Model.drop(edit self, traveler: Traveler, why: DropReason) {
  @report(traveler, :dropped(traveler.leg().hop + 1, why))
}

fn Model.arrive(edit self, take traveler: Traveler) {
  if traveler.site == traveler.to { return @report(traveler, :delivered) }
  leg = traveler.leg()
  if @travelers.count(other => other.leg() == leg) == @plan.hops[leg.hop].queue_size {
    newest_data = @travelers.find_last_where(other => {
      other.leg() == leg and other.frame.class is :data and other.on_air_since is none
    })

    if traveler.frame.class is :data { return @drop(traveler, :queue_full) }
    displaced = @travelers.remove(newest_data else return @drop(traveler, :queue_full))
    @drop(displaced, :displaced)
  }

  @travelers.push(traveler)
}

fn Model.end_transmission(edit self, leg: Leg) {
  index =
    @travelers.find_where(each => each.leg() == leg and each.on_air_since is not none) else return
  var traveler = copy @travelers[index]
  start = traveler.on_air_since else panic("it's on the air")
  plan = copy @plan.hops[leg.hop]
  rate = if leg.direction is :outward { plan.rate } else { plan.back_rate else plan.rate }
  bits_sent = (@now - start - plan.overhead) * rate / 1_000_000
  if bits_sent < traveler.frame.size * 8 { return }

  @quiet_since[leg] = @now
  _ = @travelers.remove(index)
  attempt = Attempt {
    leg,
    channel: traveler.channel,
    frame_number: traveler.number,
    earlier_failures: traveler.failures,
    start,
    end: @now,
  }

  loss = @air.loss(attempt) else return @arrive(Traveler {
    number: traveler.number,
    frame: traveler.frame,
    site: traveler.site + (traveler.to - traveler.site).sign(),
    to: traveler.to,
    losses: traveler.losses,
  })

  traveler.losses += 1
  traveler.failures += 1
  if traveler.failures > plan.retries { return @drop(traveler, :lost(loss)) }
  traveler.on_air_since = none
  traveler.not_before = @now + plan.backoff * 2.pow(traveler.failures - 1)
  @travelers.insert(index, traveler)
}

fn Model.start_transmission(edit self, channel: Int) {
  if @travelers.any(each => each.channel == channel and each.on_air_since is not none) { return }

  var contenders = List<Int>()
  for leg in @legs {
    if @channels[leg.hop] != channel { continue }
    if @travelers.any(each => each.leg().hop == leg.hop and each.on_air_since is not none) {
      continue
    }

    first = @travelers.find_where(each => each.leg() == leg and each.frame.class is :voice)
      else @travelers.find_where(each => each.leg() == leg)
    if first is some(index) and @travelers[index].not_before <= @now { contenders.push(index) }
  }

  winner = copy contenders.min_by(index => {
    traveler = @travelers[index]
    leg = traveler.leg()
    rank = @legs.find(leg) else panic("every leg is listed")
    (traveler.frame.class is :data, @quiet_since.get(leg) else 0, rank)
  }) else return

  @travelers[winner].on_air_since = @now
  @travelers[winner].channel = channel
}

// Moves to the next microsecond, and ends its transmissions. With nothing on the air, the model
// skips to the next retry or to `limit`, since a backoff can be long.
fn Model.tick(edit self, limit: Int) {
  for channel in copy @channels { @start_transmission(channel) }
  @now = if @travelers.any(each => each.on_air_since is not none) {
    @now + 1
  } else {
    @travelers.map(each => each.not_before).filter(time => @now < time < limit).min() else limit
  }

  for leg in copy @legs { @end_transmission(leg) }
}

pub fn Model.advance(edit self, time: Int) {
  while @now < time { @tick(time) }
}

pub fn Model.wait(edit self, time: Int) {
  earlier = @reports.size
  while @now < time and not @reports[earlier..].any(each => each.outcome is :delivered) {
    @tick(time)
  }
}

fn Model.send(edit self, frame: Frame) {
  @advance(frame.sent)
  @accepted += 1
  (site, to) = if frame.trip is some(trip) { (trip.from, trip.to) } else { (0, @plan.hops.size) }
  @arrive(Traveler { number: @accepted, frame, site, to })
}

pub fn Model.obey(edit self, event: Event) {
  match event {
    :frame(frame) => @send(frame)
    :retune(retune) => {
      @advance(retune.time)
      @channels[retune.hop] = retune.channel
    }
  }
}

pub fn Model.end(edit self) {
  while not @travelers.is_empty() { @tick(Int.max_value()) }
}

pub fn model_reports(plan: Plan, events: [Event]) -> List<Report> {
  var model = Model.new(plan)
  for event in events { model.obey(event) }
  model.end()
  take model.reports
}

// Returns three channels to choose from. Two differ in just one bit, so they're easily confused.
fn draw_channels(edit rng: random.Rng) -> [Int; 3] {
  first = rng.below(max_channel + 1)
  [first, first ^ (1 << rng.below(8)), rng.below(max_channel + 1)]
}

fn draw_hop(edit rng: random.Rng, channel: Int) -> HopPlan {
  var hop = HopPlan {
    channel,
    rate: byte_a_microsecond,
    queue_size: 1 + rng.below(4),
    overhead: rng.below(2),
    loss: rng.below(3) * certain / 5,
    bursts: if rng.below(2) == 0 { Bursts { length: 1 + rng.below(6), period: 30 } } else { none },
    retries: rng.below(4),
    backoff: rng.below(4),
  }

  if rng.below(3) == 0 { hop.rate = 3_000_000 + rng.below(40_000_000) }
  if rng.below(5) == 0 {
    // This one is bad enough to use many retries.
    hop.loss = certain - rng.below(3) * certain / 10
    hop.retries = max_retries - rng.below(2) * rng.below(12)
  }

  hop
}

// Small numbers make for full queues and many ties.
pub fn draw_test(seed: Int) -> (Plan, List<Frame>) {
  var rng = random.new(seed), plan = Plan { seed }, frames = List<Frame>(), sent = 0
  channels = draw_channels(edit rng)
  for _ in 0..rng.below(6) { plan.hops.push(draw_hop(edit rng, channels[rng.below(3)])) }
  for _ in 0..rng.below(4) {
    from = rng.below(100)
    until = from + 1 + rng.below(20)
    plan.spells.push(Spell {
      channel: channels[rng.below(3)],
      from,
      until,
      loss: certain / (1 + rng.below(2)),
    })
  }

  longest_gap = 1 + rng.below(12)
  for index in 0..rng.below(40) {
    sent += rng.below(longest_gap + 1)
    class: Class = if rng.below(3) == 0 { :voice } else { :data }
    frames.push(Frame { sent, class, size: 1 + rng.below(4), payload: [u8(index)] })
  }

  (plan, frames)
}

// The same test, in which most frames now go between two sites of their own, and some links are
// lopsided.
pub fn draw_two_way_test(seed: Int) -> (Plan, List<Frame>) {
  var (plan, frames) = draw_test(seed)
  var rng = random.stream(seed, 1)
  for edit frame in frames {
    from = rng.below(plan.hops.size + 1)
    to = rng.below(plan.hops.size + 1)
    if from != to { frame.trip = Trip { from, to } }
  }

  for edit hop in plan.hops {
    if rng.below(2) == 0 { hop.back_rate = 3_000_000 + rng.below(10_000_000) }
    if rng.below(2) == 0 { hop.back_loss = rng.below(4) * certain / 5 }
  }

  (plan, frames)
}

// Mixes moves in among a test's frames, and after them. Most are to a channel that matters.
pub fn with_moves(plan: Plan, frames: [Frame], seed: Int) -> List<Event> {
  var rng = random.stream(seed, 2), events = as_events(frames)
  if plan.hops.is_empty() { return events }
  channels = plan.hops.map(hop => hop.channel) + plan.spells.map(spell => spell.channel)
  for _ in 0..rng.below(40) {
    retune = Retune {
      time: rng.below((frames.last()?.sent else 0) + 30),
      hop: rng.below(plan.hops.size),
      channel: if rng.below(5) == 0 {
        rng.below(max_channel + 1)
      } else {
        channels[rng.below(channels.size)]
      },
    }

    events.insert(rng.below(events.size + 1), :retune(retune))
  }

  events.sorted_by(event => event.time())
}

// A test that goes one way or both, and moves its hops or doesn't.
pub fn draw_any_test(seed: Int) -> (Plan, List<Event>) {
  (plan, frames) = if each(false, true) { draw_two_way_test(seed) } else { draw_test(seed) }
  (plan, if each(false, true) { with_moves(plan, frames, seed) } else { as_events(frames) })
}

test "the chain agrees with the model" (seed: Int) {
  (plan, events) = draw_any_test(seed)
  expect carry(plan, events) == model_reports(plan, events)
}

test "the drawn moves often change what happens, and the chain agrees with the model" {
  var changed = 0
  for seed in 0..60 {
    (plan, frames) = draw_two_way_test(seed)
    events = with_moves(plan, frames, seed)
    reports = carry(plan, events)
    expect reports == model_reports(plan, events)
    changed += Int(reports != carry(plan, as_events(frames)))
  }

  expect changed >= 20
}

test "moving a hop away and back in one microsecond, or to where it is, changes nothing" (
  seed: Int,
) {
  (plan, frames) = draw_two_way_test(seed)
  goes_away = each(false, true)
  var events = List<Event>()
  for event in with_moves(plan, frames, seed) {
    if goes_away or event is :frame(_) { events.push(event) }
    if event is :retune(retune) {
      events.push(:retune(Retune { ..retune, channel: plan.hops[retune.hop].channel }))
    }
  }

  expect carry(plan, events) == carry(plan, as_events(frames))
}

test "where nothing spoils an attempt and there's room, no moves can lose a frame" (seed: Int) {
  (drawn, frames) = draw_two_way_test(seed)
  plan = Plan {
    hops: drawn.hops.map(hop => HopPlan {
      channel: hop.channel,
      rate: hop.rate,
      queue_size: 40,
      retries: 0,
    }),
  }

  reports = carry(plan, with_moves(plan, frames, seed))
  expect reports.size == frames.size
  expect reports.all(report => report.outcome is :delivered and report.losses == 0)
}

test "the drawn tests reach every outcome going back, where the chain agrees with the model" {
  var seen = Set<DropReason?>()
  for seed in 0..30 {
    (plan, frames) = draw_two_way_test(seed)
    reports = carry(plan, as_events(frames))
    expect reports == model_reports(plan, as_events(frames))
    for report in reports {
      if report.frame.trip is some(trip) and trip.to < trip.from {
        seen.add(if report.outcome is :dropped(_, why) { why } else { none })
      }
    }
  }

  expect seen.size == 6
}

test "the drawn tests reach every outcome" {
  var seen = Set<DropReason?>()
  for seed in 0..30 {
    (plan, frames) = draw_test(seed)
    for report in carry(plan, as_events(frames)) {
      seen.add(if report.outcome is :dropped(_, why) { why } else { none })
    }
  }

  expect seen.size == 6
}

// These seeds are always tried, so that a slip in a late retry doesn't depend on luck to be found.
test "the chain agrees with the model up to the last retry" {
  var most_losses = 0
  for seed in 0..30 {
    (plan, frames) = draw_test(seed)
    reports = carry(plan, as_events(frames))
    expect reports == model_reports(plan, as_events(frames))
    for report in reports {
      if report.outcome is :dropped(1, _) { most_losses = max(most_losses, report.losses) }
    }
  }

  expect most_losses == 16
}

test "pausing at every microsecond changes nothing" (seed: Int) {
  (plan, events) = draw_any_test(seed)
  var chain = Chain.new(plan), reports = List<Report>()
  for event in events {
    for time in chain.now..=event.time() { run_until(edit chain, time, edit reports) }
    apply(edit chain, event, edit reports)
  }

  for time in chain.now..chain.now + 50 { run_until(edit chain, time, edit reports) }
  run_until(edit chain, none, edit reports)
  expect reports == carry(plan, events)
}

test "each frame returns once, as it was sent, and in order within its class" (seed: Int) {
  (plan, events) = draw_any_test(seed)
  reports = carry(plan, events)
  expect as_events(reports.sorted_by(report => report.number).map(report => report.frame))
    == events.filter(event => event is :frame(_))
  expect reports.all(report => report.at >= report.frame.sent)
  expect reports.map(report => report.at).is_sorted()
  delivered = reports.filter(report => report.outcome is :delivered)
  for _, alike in delivered.group_by(report => (report.frame.class, report.frame.trip)) {
    expect alike.map(report => report.number).is_sorted()
  }
}
