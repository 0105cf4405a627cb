// The server's lines, and the outbox that they all go through.
import codec
import server/listener { Connection, EndReason }
import ./caller
import ./frames { DropReason, Micros, Report }
import ./plan { hop_number }

pub type Reply = report(Report) | time(Micros) | done(delivered: Int, dropped: Int) | error(Text)

const batch_size = 64 << 10

// Replies go out in batches. An outbox is unique, since a copy could send its batch again.
pub unique type Outbox {
  unsent: Text = "",
  is_broken: Bool = false,  // A write has failed.
  pub readonly delivered: Int = 0,
  pub readonly dropped: Int = 0,
  pub readonly replies: ProofOnly<List<Reply>> = proof_only([]),
  pub readonly sent: ProofOnly<List<u8>> = proof_only([]),  // All that the connection has taken.
}
  // Each reply is spelled once and in order, and nothing else is sent.
  claim @sent + @unsent.bytes == transcript(@replies)
  claim @delivered == reports_in(@replies).count(report => report.outcome is :delivered)
  claim @dropped == reports_in(@replies).count(report => report.outcome is :dropped(_, _))
  claim every method {
    if old @is_broken { @is_broken }
  }

pub spec fn reports_in(replies: [Reply]) -> [Report] {
  replies.flat_map(reply => if reply is :report(report) { [report] } else { [] })
}

pub spec fn is_last_word(reply: Reply) -> Bool { reply is :done(_, _) | :error(_) }

pub spec fn transcript(replies: [Reply]) -> [u8] { replies.flat_map(reply => spelling(reply)) }

// A reply's line, as README.md describes it. It numbers the hops from 1 for itself, so that a slip
// in `hop_number` can't hide from it.
pub spec fn spelling(reply: Reply) -> [u8] {
  match reply {
    :report(report) => match report.outcome {
      :delivered => "delivered {details(report)} bytes={codec.hex_of(report.frame.payload)}{sites(report)}\n".bytes
      :dropped(hop, why) =>
        "dropped {details(report)} hop={hop + 1} why={word(why)}{sites(report)}\n".bytes
    }
    :time(time) => "time {time}\n".bytes
    :done(delivered, dropped) => "done delivered={delivered} dropped={dropped}\n".bytes
    :error(message) => "error {message}\n".bytes
  }
}

pub spec fn details(report: Report) -> Text {
  Report { number, frame, at, losses, .. } = report
  class = if frame.class is :voice { "voice" } else { "data" }
  "{number} class={class} sent={frame.sent} at={at} losses={losses}"
}

pub spec fn sites(report: Report) -> Text {
  if report.frame.trip is some(trip) { " from={trip.from} to={trip.to}" } else { "" }
}

pub spec fn word(why: DropReason) -> Text {
  match why {
    :queue_full => "queue_full"
    :displaced => "displaced"
    :lost(:noise) => "noise"
    :lost(:burst) => "burst"
    :lost(:interference) => "interference"
  }
}

pub fn Outbox.new() -> Outbox {
  claim result.replies.is_empty()

  Outbox {}
}

// Adds a reply to the batch, and sends the batch if that fills it.
pub fn Outbox.send(edit self, edit connection: Connection, reply: Reply) {
  claim @replies == old @replies + [reply]

  if reply is :report(report) {
    match report.outcome {
      :delivered => @delivered += 1
      :dropped(_, _) => @dropped += 1
    }
  }

  @unsent.add(reply_line(reply))
  @replies = proof_only(@replies + [reply])
  if @unsent.size >= batch_size { @flush(edit connection) }
}

pub fn Outbox.flush(edit self, edit connection: Connection) {
  claim @replies == old @replies
  claim if succeeds { @sent == transcript(@replies) }

  // `sent` grows by just what the connection takes.
  claim caller.write.calls.size <= 1
  claim before caller.write(_, bytes) { bytes == (old @unsent).bytes }
  claim if caller.write returned _ {
    @sent == old @sent + (old @unsent).bytes
  } else {
    @sent == old @sent
  }

  // A write that failed may have sent part of its batch, so nothing follows it.
  claim if caller.write failed _ { @is_broken }
  claim if old @is_broken { caller.write never called }

  if @unsent.is_empty() { return }
  if @is_broken { fail EndReason.aborted }
  caller.write(edit connection, @unsent) catch e {
    @is_broken = true
    fail e
  }

  @sent = proof_only(@sent + @unsent.bytes)
  @unsent.clear()
}

fn reply_line(reply: Reply) -> Text {
  claim result.bytes == spelling(reply)

  match reply {
    :report(report) => report_line(report)
    :time(time) => "time {time}\n"
    :done(delivered, dropped) => "done delivered={delivered} dropped={dropped}\n"
    :error(message) => "error {message}\n"
  }
}

fn report_line(report: Report) -> Text {
  Report { number, frame, at, losses, outcome } = report
  about = "{number} class={frame.class.name} sent={frame.sent} at={at} losses={losses}"
  ending = frame.trip.map(trip => " from={trip.from} to={trip.to}") else ""
  match outcome {
    :delivered => "delivered {about} bytes={codec.hex(frame.payload)}{ending}\n"
    :dropped(hop, why) => "dropped {about} hop={hop_number(hop)} why={reason_name(why)}{ending}\n"
  }
}

fn reason_name(why: DropReason) -> Str {
  match why {
    :queue_full => "queue_full"
    :displaced => "displaced"
    :lost(loss) => loss.name
  }
}
