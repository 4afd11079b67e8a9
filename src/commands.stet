// The commands that write. Each one edits a copy of the State, which is discarded if the command is
// rejected, and returns its reply.
import ./funder { Funder }
import ./plan { Plan }
import ./proposal { ProposalId }
import ./protocol { FinanceCommand, WriterCommand }
import ./state { State }
import ./units { Name, two_places }

pub fn run_for_writer(edit state: State, id: ProposalId, command: WriterCommand) -> Text {
  // A writer can't make an award or undo one, or touch any proposal but the one that they named.
  claim state.is_awarded(id) == (old state).is_awarded(id)
  claim every other: ProposalId {
    other == id or identical(state.stored(other), (old state).stored(other))
  }

  claim every person: Name {
    every month: Int {
      state.awarded(person, month) == (old state).awarded(person, month)
    }
  }

  claim identical(state.funders, (old state).funders)
  claim if succeeds and ((old state).stored(id)?.keeps_closed_months() else true) {
    state.stored(id)?.keeps_closed_months() else true
  }

  match command {
    :create(funder, period) => {
      state.check_has_funder(funder)
      state.add_draft(id, Plan(funder, period))
    }
    :amend(award, from, last) => state.add_amendment(id, award, from, last)
    :assign(person, months, effort) => {
      state.check_has_person(person)
      state.edit_draft(id, draft => draft.assign(person, months, effort))
    }
    :set_expense(label, expense) => state.edit_draft(id, draft => draft.set_expense(label, expense))
    :drop_expense(label) => state.edit_draft(id, draft => draft.drop_expense(label))
    :set_ceiling(ceiling) => state.edit_draft(id, draft => { draft.plan.ceiling = ceiling })
    :move(first) => state.edit_draft(id, draft => draft.move_to(first))
    :delete => state.delete_draft(id)
    :submit => return "OK total={two_places(state.submit(id))}"
    :withdraw => state.return_to_draft(id.writer, id)
  }

  "OK"
}

pub fn run_for_finance(edit state: State, user: Name, command: FinanceCommand) -> Text {
  // Nothing is awarded but the proposal that an AWARD names, and only at any total that it names.
  claim every id: ProposalId {
    if state.is_awarded(id) and not (old state).is_awarded(id) {
      command is :award(named, expected_total)
        and named == id
        and if expected_total is some(total) { state.comes_to(id, total) } else { true }
    }
  }

  // A funder's exclusions change only when they're named, and then to just those.
  claim every funder: Name {
    if succeeds and command is :set_funder(name, _, some(named)) and name == funder {
      state.exclusions(funder) == named
    } else {
      state.exclusions(funder) == (old state).exclusions(funder)
    }
  }

  claim if succeeds and command is :set_funder(name, overhead, _) {
    state.funders.row(name)?.overhead == overhead
  }

  match command {
    :set_person(name, pay) => state.set_person(name, pay)
    :set_funder(name, overhead, named) => {
      excluded = named else state.funders.get(name)?.excluded else []
      state.set_funder(name, Funder { overhead, excluded })
    }
    :decline(id) => state.return_to_draft(user, id)
    :award(id, expected_total) => state.award(user, id, expected_total)
    :revoke(id) => state.revoke(user, id)
  }

  "OK"
}
