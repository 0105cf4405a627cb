// Handles one connection, which runs one test.
import net
import tasks
import server/listener { Connection }
import ./caller { max_read_ahead }
import ./chain { Chain, times_reported }
import ./fields { BadLine }
import ./frames { Site, Timestamp }
import ./queue { Identity }
import ./plan { HopIndex, Plan, hop_number }
import ./planning { add_to_plan }
import ./progress { events_left, waits_left }
import ./protocol { Action, Command, Retune, max_line_size }
import ./replies { Outbox, is_last_word, reports_in, transcript }
import ./script { matches_plan, frames_in, moved_to }

part talk_terms

// Full queues of the largest frames take 45 MB each way, and the input's buffer triples as it
// grows.
const memory_per_connection = (96 << 20) + 3 * max_read_ahead

pub const options: listener.Options = listener.Options {
  files_per_connection: 0,
  memory_per_connection,
  http: true,         // A comment can look like HTTP. A real request ends the test as a bad line.
  idle_timeout: 60s,  // This is for a test's next line. A reply waits longer, in caller.stet.
  shutdown_timeout: 4s,
  limits: tasks.Limits { cpu: :per_slice(10s), memory: 2 * memory_per_connection },
}

type Session {
  chain: Chain = Chain.new(Plan {}),  // It has no hops until the description is complete.
  outbox: Outbox,
  lines_read: Int = 0,
  commands: ProofOnly<List<Command>> = proof_only([]),  // All that have been read.
}
  // The caller is told of each report that the chain makes, in order, and of no others.
  claim reports_in(@outbox.replies) == @chain.reports

pub fn handle_connection(edit connection: Connection) {
  // One outbox does all of the writing.
  claim Outbox.new.calls.size <= 1
  claim never uses caller.write except [Outbox.flush]
  claim never uses network except [caller.write, caller.see_off, Connection.read_line]
  claim never uses Connection.send
  claim never uses Connection.read_line except [Session.read_command]
  claim if succeeds { Session.serve returned _ }

  // Reports that were cut short end in a reset. With another reason, send_goodbye might add an
  // `error` line, which would tell the caller that it had them all.
  claim if fails { fails :aborted }

  var session = Session { outbox: Outbox.new() }
  session.serve(edit connection) catch _ { fail listener.EndReason.aborted }
}

// However a test ends, the frames that were accepted are carried to the end and reported.
fn Session.serve(edit self, edit connection: Connection) {
  proved require @is_new()
  claim if succeeds { @is_answered() }
  claim @has_obeyed_until_stopped()
  claim if succeeds and @outbox.replies.last() is some(:done(_, _)) { @has_obeyed_to_end() }

  // No input is thrown away until the answer is complete.
  claim before caller.see_off(_) { Session.conclude returned _ }

  problem = @run_test(edit connection)

  // A shutdown cancels a session that's between lines, and this lets it go on for a few seconds.
  as_cleanup(() => @conclude(edit connection, problem))
  caller.see_off(edit connection)
}

fn Session.conclude(edit self, edit connection: Connection, problem: Text?) {
  proved require @is_open()
  claim if succeeds { @is_answered() }
  claim if succeeds {
    (@outbox.replies.last() is some(:done(_, _))) == (problem is none)
  }

  claim @is_same_test(old self)

  @run_until(edit connection, none)
  @outbox.send(edit connection, match problem {
    some(message) => :error(message)
    none => :done(@outbox.delivered, @outbox.dropped)
  })

  @outbox.flush(edit connection)
  connection.mark_idle()  // Otherwise a shutdown takes the reply for unfinished, and resets it.
}

// Returns what stopped the test before its `end`, if anything did, in words for the caller. It only
// fails if nothing more can be sent.
fn Session.run_test(edit self, edit connection: Connection) -> Text? {
  proved require @is_new()
  claim @is_open() and @has_obeyed_until_stopped()
  claim if succeeds and result is none { @has_obeyed_to_end() }

  @obey_lines(edit connection) catch e {
    return match e {
      BadLine(complaint) => @bad_line(complaint.message)
      listener.EndReason(reason) => match reason {
        :too_long => @bad_line("a line may have at most {max_line_size} bytes")
        :closed => "the input stopped before end"
        :idle => "nothing came for too long"
        :draining => "the server is shutting down"
        :full => "the server is full"
        :aborted | :stopped(_) => fail reason
      }
    }
  }

  none
}

fn Session.bad_line(self, complaint: Str) -> Text { "line {@lines_read}: {complaint}" }

// Obeys the caller's lines, up to `end`.
fn Session.obey_lines(edit self, edit connection: Connection) {
  proved require @is_new()
  claim @is_open() and @has_obeyed_until_stopped()
  claim if succeeds { @has_obeyed_to_end() }

  var action = @read_description(edit connection)
  loop {
    invariant @is_open() and @commands.last() == some(:act(action))
    invariant @chain.is_paused()
    invariant @chain.given == frames_in(@earlier_commands())
    invariant matches_plan(@earlier_commands(), @chain.plan)
    invariant @has_moved_hops(@earlier_commands())

    match take action {
      :frame(frame) => {
        if frame.trip is some(trip) { @refuse_unknown_site(max(trip.from, trip.to)) }
        @move_clock(edit connection, frame.sent)
        if @chain.accept(frame) is some(report) { @outbox.send(edit connection, :report(report)) }
      }
      :retune(Retune { time, hop, channel }) => {
        @refuse_unknown_hop(hop)
        @move_clock(edit connection, time)
        @chain.retune(hop, channel)
      }
      :advance(time) => {
        @move_clock(edit connection, time)
        @outbox.send(edit connection, :time(time))
      }
      :wait(time) => @wait(edit connection, time)
      :end => return
    }

    // Stating this here makes the proof quicker and steadier.
    prove @has_obeyed(@commands) and matches_plan(@commands, @chain.plan)
    action = match take @read_command(edit connection) {
      :act(next) => next
      :describe(_) => fail BadLine { message: "the chain can't change once the test has begun" }
    }
  }
}

// Builds the chain that the caller describes, and returns the action that follows.
fn Session.read_description(edit self, edit connection: Connection) -> Action {
  proved require @is_new()
  claim @outbox.replies.is_empty() and @chain.given.is_empty()
  claim if fails { frames_in(@commands).is_empty() and @chain.wanted.is_empty() }
  claim if succeeds { @chain.is_paused() }
  claim if succeeds {
    @commands.last() == some(:act(result))
      and frames_in(@earlier_commands()).is_empty()
      and matches_plan(@earlier_commands(), @chain.plan)
      and @has_moved_hops(@earlier_commands())
  }

  var plan = Plan {}
  loop {
    invariant matches_plan(@commands, plan) and frames_in(@commands).is_empty()
    invariant @chain.wanted.is_empty() and every hop: Int { moved_to(@commands, hop) is none }

    match take @read_command(edit connection) {
      :describe(description) => add_to_plan(edit plan, description)
      :act(action) => {
        @chain = Chain.new(plan)
        return action
      }
    }
  }
}

fn Session.read_command(edit self, edit connection: Connection) -> Command {
  claim @outbox.replies == old @outbox.replies
  claim @chain.given == old @chain.given and @chain.plan == old @chain.plan
  claim @chain.wanted == old @chain.wanted
  claim if old @chain.is_paused() { @chain.is_paused() }
  claim if succeeds { @commands == old @commands + [result] } else { @commands == old @commands }

  // Each line is parsed as it was read, and the first that holds a command gives the result.
  claim before protocol.parse_line(line) { last Connection.read_line returned line }
  claim before Connection.read_line(_, _) {
    Connection.read_line.calls.size == protocol.parse_line.calls.size
      and protocol.parse_line never returned some(_)
  }

  claim if succeeds { last protocol.parse_line returned some(result) }

  // A shutdown's time is kept for the frames that were already accepted.
  claim before Connection.read_line(_, _) {
    listener.is_draining.calls.size > Connection.read_line.calls.size
      and last listener.is_draining returned false
  }

  loop {
    // The replies so far go out before any wait for the caller.
    if not connection.buffered().has('\n') { @outbox.flush(edit connection) }
    connection.mark_idle()  // A shutdown doesn't wait for a caller who is between lines.

    // The listener would go on returning lines that have arrived, until the time was all gone.
    if listener.is_draining() { fail listener.EndReason.draining }
    @lines_read += 1
    if protocol.parse_line(connection.read_line(max_line_size)) is some(command) {
      @commands = proof_only(@commands + [command])
      return command
    }
  }
}

fn Session.move_clock(edit self, edit connection: Connection, time: Timestamp) {
  proved require @chain.is_paused()
  claim if old @is_open() { @is_open() }
  claim @is_same_test(old self)
  claim if succeeds { @chain.now == time and @chain.is_paused() }

  @refuse_past(time)
  @run_until(edit connection, time)
}

// Moves the clock to `time`, or only as far as the first delivery, and says where it stopped.
fn Session.wait(edit self, edit connection: Connection, time: Timestamp) {
  proved require @chain.is_paused()
  claim if old @is_open() { @is_open() }
  claim @is_same_test(old self)
  claim if succeeds { old @chain.now <= @chain.now <= time }

  // The caller hears of no delivery too late to answer it, and only a delivery stops it early.
  claim if succeeds {
    @chain.is_paused() and @outbox.replies.last() == some(:time(@chain.now))
  }

  claim if succeeds { @has_only_delivered_now(old self) }
  claim if succeeds and @chain.now < time { @has_delivered(old self) }

  @refuse_past(time)
  @run_until(edit connection, time, stops_at_delivery: true)

  // More transmissions may end in the same microsecond.
  @run_until(edit connection, @chain.now)
  @outbox.send(edit connection, :time(@chain.now))
}

fn Session.refuse_unknown_site(self, site: Site) {
  last_site = @chain.hop_count  // The sites are numbered from 0.
  if site > last_site {
    fail BadLine { message: "there's no site {site}, since the last is {last_site}" }
  }
}

fn Session.refuse_unknown_hop(self, hop: HopIndex) {
  hop_count = @chain.hop_count
  if hop >= hop_count {
    fail BadLine { message: "there's no hop {hop_number(hop)}, since the chain has {hop_count}" }
  }
}

fn Session.refuse_past(self, time: Timestamp) {
  if time < @chain.now {
    fail BadLine { message: "the time can't go back from {@chain.now} to {time}" }
  }
}

// Runs the chain up to a time, or until it's empty, and sends its reports.
fn Session.run_until(
  edit self,
  edit connection: Connection,
  limit: Timestamp?,
  stops_at_delivery: Bool = false,
) {
  claim if old @is_open() { @is_open() }
  claim @is_same_test(old self)
  claim if succeeds and limit is some(time) and time >= old @chain.now {
    old @chain.now <= @chain.now <= time
      and (@chain.now == time or (stops_at_delivery and @has_delivered(old self)))
      and (stops_at_delivery or @chain.all_end_after(time))
      and if (old @chain).all_started_before(time) { @chain.all_started_before(@chain.now) }
  }

  claim @keeps_reports(old self)
  claim if succeeds and (stops_at_delivery or limit == old @chain.now) {
    @has_only_delivered_now(old self)
  }

  claim if succeeds and limit is none and not stops_at_delivery {
    @chain.reports.size == @chain.given.size
      and every id: Identity { times_reported(@chain.reports, id) == @chain.times_given(id) }
  }

  loop {
    // This is the proof that a run ends.
    decreases (events_left(@chain.queues), waits_left(@chain.queues, @chain.now, limit))
    invariant if stops_at_delivery { not @has_delivered(old self) }

    invariant if limit is some(time) and time >= old @chain.now {
      old @chain.now <= @chain.now <= time
        and if (old @chain).all_started_before(time) { @chain.all_started_before(time) }
    }

    match @chain.step(limit) {
      :reported(report) => {
        @outbox.send(edit connection, :report(report))
        if stops_at_delivery and report.outcome is :delivered { return }
      }
      :moved => {}
      :paused => return
    }

    // A long chain can take seconds to empty, and mustn't hold up other callers.
    if not tasks.yield_now() { fail listener.EndReason.aborted }
  }
}

// The listener calls this whenever a connection ends, unless handle_connection returned normally.
pub fn send_goodbye(socket: net.Conn, reason: listener.EndReason) {
  match reason {
    :full => _ = Net.write(socket, "error the server is full\n")
    :draining => _ = Net.write(socket, "error the server is shutting down\n")
    :idle | :too_long | :stopped(_) | :closed | :aborted => {}
  }
}
