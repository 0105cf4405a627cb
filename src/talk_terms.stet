// The terms that talk.stet's claims use. None of this runs.
part of talk

spec fn Session.is_new(self) -> Bool {
  @commands.is_empty()
    and @outbox.replies.is_empty()
    and @chain.given.is_empty()
    and @chain.wanted.is_empty()
}

// Returns the commands before the one in hand, which has been read but may not have been obeyed.
spec fn Session.earlier_commands(self) -> [Command] { @commands[..max(@commands.size - 1, 0)] }

// Says that the chain was given just these commands' frames and moves, and is the one that they
// describe.
spec fn Session.has_obeyed(self, commands: [Command]) -> Bool {
  @chain.given == frames_in(commands)
    and (@chain.given.is_empty() or matches_plan(commands, @chain.plan))
    and @has_moved_hops(commands)
}

spec fn Session.has_moved_hops(self, commands: [Command]) -> Bool {
  every hop, channel in @chain.wanted {
    channel == (moved_to(commands, hop) else @chain.plan.hops[hop].channel)
  }
}

// A test that ends early may do so without obeying its last command.
spec fn Session.has_obeyed_until_stopped(self) -> Bool {
  @has_obeyed(@commands) or @has_obeyed(@earlier_commands())
}

spec fn Session.has_obeyed_to_end(self) -> Bool {
  @has_obeyed(@commands) and @commands.last() is some(:act(:end))
}

spec fn Session.is_same_test(self, before: Session) -> Bool {
  @commands == before.commands
    and @chain.given == before.chain.given
    and @chain.plan == before.chain.plan
    and @chain.wanted == before.chain.wanted
}

spec fn Session.keeps_reports(self, before: Session) -> Bool {
  earlier = before.chain.reports
  earlier.size <= @chain.reports.size
    and every index, report in earlier { @chain.reports[index] == report }
}

// These two are about the reports that were made since `before`.
spec fn Session.has_delivered(self, before: Session) -> Bool {
  any index, report in @chain.reports {
    index >= before.chain.reports.size and report.outcome is :delivered
  }
}

spec fn Session.has_only_delivered_now(self, before: Session) -> Bool {
  every index, report in @chain.reports {
    if index >= before.chain.reports.size and report.outcome is :delivered {
      report.at == @chain.now
    }
  }
}

spec fn Session.is_open(self) -> Bool {
  every reply in @outbox.replies { not is_last_word(reply) }
}

// Says that the connection has taken a whole answer: a line for each frame, and then one last line.
spec fn Session.is_answered(self) -> Bool {
  replies = @outbox.replies
  reports = reports_in(replies)
  last = replies.last() else return false
  @outbox.sent == transcript(replies)
    and (every id: Identity { times_reported(reports, id) == @chain.times_given(id) })
    and (every reply in replies[..replies.size - 1] { not is_last_word(reply) })
    and match last {
      :done(delivered, dropped) => delivered == reports.count(each => each.outcome is :delivered)
        and delivered + dropped == @chain.given.size
      :error(_) => true
      :report(_) | :time(_) => false
    }
}
