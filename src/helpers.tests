// What the tests of the simulation share.
import ./chain { Chain }
import ./frames { Frame, FrameSize, Micros, Outcome, Report, Timestamp }
import ./plan { Plan }

pub const byte_a_microsecond = 8_000_000

pub fn data_frame(sent: Timestamp, size: FrameSize) -> Frame {
  Frame { sent, class: :data, size, payload: [1] }
}

pub fn voice_frame(sent: Timestamp, size: FrameSize) -> Frame {
  Frame { sent, class: :voice, size, payload: [2] }
}

// Steps the chain until it pauses.
pub fn run_until(edit chain: Chain, limit: Micros?, edit reports: List<Report>) {
  loop {
    match chain.step(limit) {
      :reported(report) => reports.push(report)
      :moved => {}
      :paused => return
    }
  }
}

// Carries frames through a chain to the end, and returns the reports in the order they were made.
pub fn carry(plan: Plan, frames: [Frame]) -> List<Report> {
  var chain = Chain.new(plan), reports = List<Report>()
  for frame in frames {
    run_until(edit chain, frame.sent, edit reports)
    if chain.accept(frame) is some(report) { reports.push(report) }
  }

  run_until(edit chain, none, edit reports)
  reports
}

// The same, with just the number, time and outcome of each report.
pub fn fates(plan: Plan, frames: [Frame]) -> List<(Int, Micros, Outcome)> {
  carry(plan, frames).map(report => (report.number, report.at, report.outcome))
}
