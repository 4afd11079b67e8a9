// One signed-in connection. A write gets its reply only once it's on disk.
import cores
import server/rules
import ./commands
import ./cursors { Cursors }
import ./proposal { ProposalId }
import ./protocol { Request }
import ./rejection { Rejection }
import ./reply { Reply }
import ./reports
import ./state { State, database }
import ./units { Name }

pub type Role = writer | finance

pub unique type Session { pub readonly user: Name, role: Role, cursors: Cursors = Cursors() }

pub fn Session.new(user: Name, role: Role) -> Session { Session { user, role } }

pub fn Session.respond(edit self, request: Request) -> Reply {
  // It only ever acts as the user who signed in, and in their role.
  claim before commands.run_for_writer(_, id, _) { id.writer == old @user }
  claim before commands.run_for_finance(_, user, _) {
    user == old @user and (old @role) is :finance
  }

  claim before reports.solve(_, id, _, _) { id.writer == old @user }
  claim before reports.rows(_, user, _) { user == old @user }
  claim before Cursors.open(_, user, _) { user == old @user }
  claim @user == old @user and @role == old @role

  // What's saved can always be read. A report is refused only if building it fails, or if there's
  // no cursor to hold it.
  claim if request is :open_cursor(_) and fails { read_state failed _ or Cursors.open failed _ }

  match request {
    :write(name, command) => {
      id = ProposalId { writer: @user, name }
      line = database.change(
        rules.no_caller(),
        (state, _) => commands.run_for_writer(edit state, id, command),
      )
      Reply(line)
    }
    :finance(command) => {
      if @role is not :finance { fail Rejection.forbidden("only finance staff can do that") }
      line = database.change(
        rules.no_caller(),
        (state, _) => commands.run_for_finance(edit state, @user, command),
      )
      Reply(line)
    }
    :solve(name, person, months) => {
      id = ProposalId { writer: @user, name }
      Reply(read_state(state => reports.solve(state, id, person, months)))
    }
    :open_cursor(report) => {
      rows = read_state(state => reports.rows(state, @user, report))
      row_count = rows.size
      Reply("OK cursor={@cursors.open(@user, rows)} rows={row_count}")
    }
    :fetch(cursor, size) => Reply.of_page(@cursors.fetch(cursor, size))
    :close_cursor(cursor) => {
      @cursors.close(cursor)
      Reply("OK")
    }
    :quit => Reply("OK bye", ends_session: true)
  }
}

// Reads the State at one moment. That can take seconds, so other sessions are served meanwhile.
fn read_state<T: Copy + Owned>(look: pure fn(State) -> T fails Rejection) -> T {
  state = database.state()
  cores.compute(() => look(state)) else fail Rejection.busy
}
