// Proves that no reply depends on another writer's draft. Each proof asks the same thing of two
// states that differ by such a draft. Nothing calls this code.
import ./calendar { Period }
import ./commands
import ./proposal { Proposal, ProposalId }
import ./protocol { FinanceCommand, Report, WriterCommand }
import ./rejection { Rejection }
import ./reports
import ./state {
  State, hidden_draft_amends_nothing, hidden_draft_replaces_nothing, hidden_draft_is_not_listed,
}
import ./units { Name }

// A refusal could give a draft away too, so it's compared like any other reply.
type Outcome<T> = replied(T) | refused(Rejection)

// ## Reading

fn report_outcome(state: State, user: Name, report: Report) -> Outcome<List<Text>> {
  :replied(reports.rows(state, user, report) catch reason { return :refused(reason) })
}

fn solve_outcome(state: State, id: ProposalId, person: Name, months: Period) -> Outcome<Text> {
  :replied(reports.solve(state, id, person, months) catch reason { return :refused(reason) })
}

pub proof fn no_report_tells(
  one: State,
  other: State,
  secret: ProposalId,
  user: Name,
  report: Report,
) {
  require one.differs_by_draft(other, secret) and secret.writer != user

  claim if report_outcome(one, user, report) returns first
      and report_outcome(other, user, report) returns second {
    first == second
  }

  hidden_draft_is_not_listed(one, other, secret, user)
}

pub proof fn solving_never_tells(
  one: State,
  other: State,
  secret: ProposalId,
  id: ProposalId,
  person: Name,
  months: Period,
) {
  require one.differs_by_draft(other, secret) and secret.writer != id.writer

  claim if solve_outcome(one, id, person, months) returns first
      and solve_outcome(other, id, person, months) returns second {
    first == second
  }

  hidden_draft_is_not_listed(one, other, secret, id.writer)
  prove identical(one.stored(id), other.stored(id))
  if one.stored(id) is some(asked) { rates_agree(one, other, secret, asked) }
}

proof fn rates_agree(one: State, other: State, secret: ProposalId, draft: Proposal) {
  require one.differs_by_draft(other, secret)

  claim if one.current_rates(draft) returns first and other.current_rates(draft) returns second {
    identical(first, second)
  }

  claim if one.current_rates(draft) fails first and other.current_rates(draft) fails second {
    first == second
  }
}

// ## Writing

fn writer_outcome(edit state: State, id: ProposalId, command: WriterCommand) -> Outcome<Text> {
  :replied(commands.run_for_writer(edit state, id, command) catch reason {
    return :refused(reason)
  })
}

fn finance_outcome(edit state: State, user: Name, command: FinanceCommand) -> Outcome<Text> {
  :replied(commands.run_for_finance(edit state, user, command) catch reason {
    return :refused(reason)
  })
}

// The replies are the same and the draft is left alone. The states still differ by just that draft,
// so no later request can tell either.
pub fn no_writer_command_tells(
  edit one: State,
  edit other: State,
  secret: ProposalId,
  id: ProposalId,
  command: WriterCommand,
) -> Bool fails nothing {
  proved require one.differs_by_draft(other, secret) and secret.writer != id.writer

  claim result
  claim identical(one.stored(secret), (old one).stored(secret))
  claim one.differs_by_draft(other, secret)

  prove identical(one.stored(id), other.stored(id))
  proof {
    hidden_draft_replaces_nothing(one, other, secret, id)
    if one.stored(id) is some(asked) { rates_agree(one, other, secret, asked) }
    if command is :amend(award, _, _) {
      prove identical(one.stored(id.sibling(award)), other.stored(id.sibling(award)))
      hidden_draft_amends_nothing(one, other, secret, id.sibling(award))
    }

    if one.award_amended_by(id) is some(award) {
      prove identical(one.stored(award), other.stored(award))
    }
  }

  are_alike = writer_outcome(edit one, id, command) == writer_outcome(edit other, id, command)

  // These two read other proposals, and the search runs out unless each is proved by itself.
  prove if command is :amend(_, _, _) { are_alike }
  prove if command is :submit { are_alike }
  prove are_alike by { cases command }
  prove identical(one.stored(id), other.stored(id)) by { cases command }
  prove one.differs_only_at(old one, id) and other.differs_only_at(old other, id)
  are_alike
}

pub fn no_finance_command_tells(
  edit one: State,
  edit other: State,
  secret: ProposalId,
  user: Name,
  command: FinanceCommand,
) -> Bool fails nothing {
  proved require one.differs_by_draft(other, secret) and secret.writer != user

  claim result
  claim identical(one.stored(secret), (old one).stored(secret))
  claim one.differs_by_draft(other, secret)

  proof hidden_draft_is_not_listed(one, other, secret, user)
  proof {
    if command is :revoke(award) { hidden_draft_amends_nothing(one, other, secret, award) }
    if command is :award(id, _) and id != secret {
      prove identical(one.stored(id), other.stored(id))
    }
  }

  are_alike = finance_outcome(edit one, user, command) == finance_outcome(edit other, user, command)
  prove are_alike
  prove one.has_same_origin(other)
  prove every id: ProposalId { id == secret or identical(one.stored(id), other.stored(id)) }

  are_alike
}
