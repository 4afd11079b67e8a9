// Runs a request's line against a State as a session does, but with no server or disk.
import ./commands
import ./proposal { ProposalId }
import ./protocol
import ./reports
import ./state { State }
import ./units { Name }

// Returns a report's rows, or the one line that answers anything else. A request that's refused
// fails with its Rejection, and changes nothing.
pub fn run(edit state: State, user: Name, line: Str) -> List<Text> {
  var next = copy state
  reply = match protocol.parse(line, user) {
    :write(name, command) =>
      commands.run_for_writer(edit next, ProposalId { writer: user, name }, command)
    :finance(command) => commands.run_for_finance(edit next, user, command)
    :open_cursor(report) => return reports.rows(state, user, report)
    :solve(name, person, period) =>
      return [reports.solve(state, ProposalId { writer: user, name }, person, period)]
    else => panic("the tests send nothing else")
  }

  state = next
  [reply]
}

// For a test's set-up, which fails the test if it's refused.
pub fn set_up(edit state: State, user: Name, line: Str) {
  expect run(edit state, user, line) succeeds
}

pub fn is_accepted(edit state: State, user: Name, line: Str) -> Bool {
  _ = run(edit state, user, line) catch _ { return false }
  true
}
