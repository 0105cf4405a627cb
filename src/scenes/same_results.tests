// A test's reply is the one that the slow model gives, however its script arrives, wherever it
// pauses, and whoever else is calling.
import codec
import random
import tasks
import server/scenarios
import /src/draws { draw_any_test, draw_test }
import /src/frames { Report }
import /src/helpers { Event, frame_line, hop_line, retune_line, spell_line, trip_fields }
import /src/main { with_server }
import /src/model { Model, model_reports }
import /src/plan { Plan }
import ./client { last_lines, lines_for_pieces }

fn description_of(plan: Plan) -> List<Text> {
  ["seed {plan.seed}"] + plan.hops.map(hop_line) + plan.spells.map(spell_line)
}

fn event_line(event: Event) -> Text {
  match event {
    :frame(frame) => frame_line(frame)
    :retune(retune) => retune_line(retune)
  }
}

fn script_for(plan: Plan, events: [Event]) -> Text {
  lines = description_of(plan) + events.map(event_line)
  "{lines.join("\n")}\nend\n"
}

// Writes a report as README.md describes it, up to its sites. Its hops are numbered from 1.
fn expected_line(report: Report) -> Text {
  Report { number, frame, at, losses, outcome } = report
  middle = "class={frame.class.name} sent={frame.sent} at={at} losses={losses}"
  :dropped(hop, why) =
    outcome else return "delivered {number} {middle} bytes={codec.hex(frame.payload)}"
  reason = match why {
    :queue_full => "queue_full"
    :displaced => "displaced"
    :lost(:noise) => "noise"
    :lost(:burst) => "burst"
    :lost(:interference) => "interference"
  }

  "dropped {number} {middle} hop={hop + 1} why={reason}"
}

fn expected_reply(plan: Plan, events: [Event]) -> List<Text> {
  lines =
    model_reports(plan, events).map(report => expected_line(report) + trip_fields(report.frame))
  delivered = lines.count(line => line.starts_with("delivered"))
  sent = events.count(event => event is :frame(_))
  lines + ["done delivered={delivered} dropped={sent - delivered}"]
}

// Returns a script with `wait` and `advance` lines among its events, and the model's reply to it.
fn with_pauses(plan: Plan, events: [Event], seed: Int) -> (Text, List<Text>) {
  var rng = random.new(seed), model = Model.new(plan), lines = description_of(plan)
  var times = List<(Size, Text)>()  // Each `time` line, and how many reports come before it.
  for next in 0..=events.size {
    for _ in 0..rng.below(if next < events.size { 4 } else { 20 }) {
      time = model.now + rng.below(if rng.below(2) == 0 { 4 } else { 40 })
      is_wait = rng.below(4) > 0
      var paused = copy model
      if is_wait { paused.wait(time) } else { paused.advance(time) }

      // A wait may name a time after the next event's, if it stops early enough.
      if events.get(next) is some(event) and event.time() < paused.now { continue }
      model = paused
      lines.push("{if is_wait { "wait" } else { "advance" }} {time}")
      times.push((model.reports.size, "time {model.now}"))
    }

    if events.get(next) is some(event) {
      model.obey(event)
      lines.push(event_line(event))
    }
  }

  var reply = expected_reply(plan, events)
  for (position, line) in reverse times { reply.insert(position, line) }
  ("{lines.join("\n")}\nend\n", reply)
}

test "the server agrees with the model, whether a script comes whole or in pieces" (seed: u32)
    with scenarios {
  (plan, events) = draw_any_test(seed)
  script = script_for(plan, events)
  expected = expected_reply(plan, events)
  with_server(() => {
    expect last_lines("whole", script) == expected
    expect lines_for_pieces("pieces", script, 120, seed) == expected
  })
}

test "wait and advance stop where the model does, and change no report" (seed: u32) with scenarios {
  (plan, events) = draw_any_test(seed)
  (script, expected) = with_pauses(plan, events, seed)
  with_server(() => { expect last_lines("a", script) == expected })
}

test "callers at the same time get what each would get alone" with scenarios {
  with_server(() => {
    chain = "hop channel=1 rate=8k queue=4 loss=50% burst=1ms every=5ms\n".repeat(2)
    scripts = [1, 1, 2].map(seed => "seed {seed}\n{chain}{"frame 0 data 01\n".repeat(4)}end\n")
    alone = tasks.map_index(3, max_tasks: 1, i => last_lines("alone-{i}", scripts[i]))
    expect alone[0] == alone[1] and alone[1] != alone[2]
    expect simulate(only: [], () => tasks.map_index(3, i => last_lines("together-{i}", scripts[i])))
      == alone
  })
}

test "callers whose pieces are interleaved each get their own reports" with scenarios {
  is_two_way = each(false, true)
  has_moves = each(false, true)
  tests = [3, 5, 8].map(seed => {
    (plan, events) = draw_test(seed, is_two_way, has_moves)
    expect plan.hops.size > 0 and events.any(event => event is :frame(_))
    (plan, events)
  })

  expected = tests.map(((plan, events)) => expected_reply(plan, events))
  with_server(() => {
    replies = simulate(only: [], () => tasks.map_index(3, i => {
      lines_for_pieces("caller-{i}", script_for(tests[i].0, tests[i].1), 300, i)
    }))

    expect replies == expected
  })
}
