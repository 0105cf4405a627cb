// Tries the chain on drawn tests: first against the slow model, and then against rules of its own.
import ./chain { Chain }
import ./draws { draw_any_test, draw_test, draw_two_way_test, with_moves }
import ./frames { DropReason, Report }
import ./helpers { Event, apply, as_events, carry, run_until }
import ./model { model_reports }
import ./plan { HopPlan, Plan }
import ./protocol { Retune }

test "the chain agrees with the model" (seed: Int) {
  (plan, events) = draw_any_test(seed)
  expect carry(plan, events) == model_reports(plan, events)
}

// These seeds are always tried, so that a slip in a late retry doesn't depend on luck to be found.
test "the chain agrees with the model up to the last retry" {
  var most_losses = 0
  for seed in 0..30 {
    (plan, events) = draw_test(seed, is_two_way: false, has_moves: false)
    reports = carry(plan, events)
    expect reports == model_reports(plan, events)
    for report in reports {
      if report.outcome is :dropped(0, _) { most_losses = max(most_losses, report.losses) }
    }
  }

  expect most_losses == 16
}

test "the drawn moves often change what happens, and the chain agrees with the model" {
  var changed = 0
  for seed in 0..60 {
    (plan, frames) = draw_two_way_test(seed)
    events = with_moves(plan, frames, seed)
    reports = carry(plan, events)
    expect reports == model_reports(plan, events)
    changed += Int(reports != carry(plan, as_events(frames)))
  }

  expect changed >= 20
}

test "the drawn tests reach every outcome each way, where the chain agrees with the model" {
  going_back = each(false, true)
  var seen = Set<DropReason?>()
  for seed in 0..30 {
    (plan, events) = draw_test(seed, is_two_way: going_back, has_moves: false)
    reports = carry(plan, events)
    expect reports == model_reports(plan, events)
    for report in reports {
      if going_back == (report.frame.trip is some(trip) and trip.to < trip.from) {
        seen.add(if report.outcome is :dropped(_, why) { why } else { none })
      }
    }
  }

  expect seen.size == 6
}

test "pausing at every microsecond changes nothing" (seed: Int) {
  (plan, events) = draw_any_test(seed)
  var chain = Chain.new(plan), reports = List<Report>()
  for event in events {
    for time in chain.now..=event.time() { run_until(edit chain, time, edit reports) }
    apply(edit chain, event, edit reports)
  }

  for time in chain.now..chain.now + 50 { run_until(edit chain, time, edit reports) }
  run_until(edit chain, none, edit reports)
  expect reports == carry(plan, events)
}

test "each frame returns once, as it was sent, and in order within its class" (seed: Int) {
  (plan, events) = draw_any_test(seed)
  reports = carry(plan, events)
  expect as_events(reports.sorted_by(report => report.number).map(report => report.frame))
    == events.filter(event => event is :frame(_))
  expect reports.all(report => report.at >= report.frame.sent)
  expect reports.map(report => report.at).is_sorted()
  delivered = reports.filter(report => report.outcome is :delivered)
  for _, alike in delivered.group_by(report => (report.frame.class, report.frame.trip)) {
    expect alike.map(report => report.number).is_sorted()
  }
}

test "moving a hop away and back in one microsecond, or to where it is, changes nothing" (
  seed: Int,
) {
  (plan, frames) = draw_two_way_test(seed)
  goes_away = each(false, true)
  var events = List<Event>()
  for event in with_moves(plan, frames, seed) {
    if goes_away or event is :frame(_) { events.push(event) }
    if event is :retune(retune) {
      events.push(:retune(Retune { ..retune, channel: plan.hops[retune.hop].channel }))
    }
  }

  expect carry(plan, events) == carry(plan, as_events(frames))
}

test "where nothing spoils an attempt and there's room, no moves can lose a frame" (seed: Int) {
  (drawn, frames) = draw_two_way_test(seed)
  plan = Plan {
    hops: drawn.hops.map(hop => HopPlan {
      channel: hop.channel,
      rate: hop.rate,
      queue_size: 40,
      retries: 0,
    }),
  }

  reports = carry(plan, with_moves(plan, frames, seed))
  expect reports.size == frames.size
  expect reports.all(report => report.outcome is :delivered and report.losses == 0)
}
