// The commands that write. Each one edits a copy of the State, which is discarded if the command is
// rejected, and returns its reply.
import ./protocol { FinanceCommand }
import ./state { State }

pub fn run_for_finance(edit state: State, command: FinanceCommand) -> Text {
  match command {
    :set_person(name, pay) => state.set_person(name, pay)
    :set_funder(name, funder) => state.set_funder(name, funder)
  }

  "OK"
}
