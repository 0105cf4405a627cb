// What the tests share.
import codec
import ./chain { Chain }
import ./frames { Frame, Report, Timestamp }
import ./plan { Chance, HopPlan, Plan, Spell }
import ./protocol { Retune }

pub const byte_a_microsecond = 8_000_000

// Steps the chain until it pauses.
pub fn run_until(edit chain: Chain, limit: Timestamp?, edit reports: List<Report>) {
  loop {
    match chain.step(limit) {
      :reported(report) => reports.push(report)
      :moved => {}
      :paused => return
    }
  }
}

// The lines that decide a test's reports, once it has begun.
pub type Event = frame(Frame) | retune(Retune)

pub fn Event.time(self) -> Timestamp {
  match self {
    :frame(frame) => frame.sent
    :retune(retune) => retune.time
  }
}

pub fn as_events(frames: [Frame]) -> List<Event> { frames.map(frame => Event.frame(frame)) }

// Gives an event to a chain that has paused at its time.
pub fn apply(edit chain: Chain, event: Event, edit reports: List<Report>) {
  match event {
    :frame(frame) => if chain.accept(frame) is some(report) { reports.push(report) }
    :retune(retune) => chain.retune(retune.hop, retune.channel)
  }
}

// Runs a test to its end, and returns the reports in the order that they were made.
pub fn carry(plan: Plan, events: [Event]) -> List<Report> {
  var chain = Chain.new(plan), reports = List<Report>()
  for event in events {
    run_until(edit chain, event.time(), edit reports)
    apply(edit chain, event, edit reports)
  }

  run_until(edit chain, none, edit reports)
  reports
}

fn percent(chance: Chance) -> Text { "{chance / 10_000}.{(chance % 10_000).zero_pad(4)}%" }

// These four write a line as README.md describes it, without its ending. Its hops are numbered
// from 1.
pub fn hop_line(hop: HopPlan) -> Text {
  bursts = hop.bursts.map(each => " burst={each.length} every={each.period}") else ""
  "hop channel={hop.channel} rate={hop.rate} queue={hop.queue_size} overhead={hop.overhead}"
    + " loss={percent(hop.loss)} retries={hop.retries} backoff={hop.backoff}{bursts}"
    + (hop.back_rate.map(rate => " back_rate={rate}") else "")
    + (hop.back_loss.map(loss => " back_loss={percent(loss)}") else "")
}

pub fn spell_line(spell: Spell) -> Text {
  Spell { channel, from, until, loss } = spell
  "interference channel={channel} from={from} until={until} loss={percent(loss)}"
}

pub fn retune_line(retune: Retune) -> Text {
  "retune {retune.time} hop={retune.hop + 1} channel={retune.channel}"
}

pub fn frame_line(frame: Frame) -> Text {
  "frame {frame.sent} {frame.class.name} {codec.hex(frame.payload)} size={frame.size}"
    + trip_fields(frame)
}

pub fn trip_fields(frame: Frame) -> Text {
  frame.trip.map(trip => " from={trip.from} to={trip.to}") else ""
}
