// One signed-in connection. A write gets its reply only once it's on disk.
import cores
import server/rules
import ./commands
import ./cursors { Cursors, Page }
import ./proposal { ProposalId }
import ./protocol { Request }
import ./quota { Reservation }
import ./rejection { Rejection }
import ./reports
import ./state { State, database }
import ./units { Name }

pub type Role = writer | finance

pub unique type Session { pub readonly user: Name, role: Role, cursors: Cursors = Cursors() }

pub fn Session.new(user: Name, role: Role) -> Session { Session { user, role } }

// Keep a Reply until its text is sent, since `room` counts its rows toward the user's quota.
pub unique type Reply { pub text: Text, pub room: Reservation? = none }

// The reply's text doesn't have its last newline yet.
pub fn Session.respond(edit self, request: Request) -> Reply {
  // It only ever acts as the user who signed in, and in their role.
  claim before commands.run_for_writer(_, id, _) { id.writer == old @user }
  claim before commands.run_for_finance(_, user, _) {
    user == old @user and (old @role) is :finance
  }

  claim before reports.solve(_, id, _, _) { id.writer == old @user }
  claim before reports.rows(_, user, _) { user == old @user }
  claim before Cursors.open(_, user, _) { user == old @user }
  claim @user == old @user and @role == old @role

  // What's saved can always be read. A report is refused only if building it fails, or if there's
  // no cursor to hold it.
  claim if request is :open_cursor(_) and fails { read_state failed _ or Cursors.open failed _ }

  text = match request {
    :write(name, command) => {
      id = ProposalId { writer: @user, name }
      database.change(
        rules.no_caller(),
        (state, _) => commands.run_for_writer(edit state, id, command),
      )
    }
    :finance(command) => {
      if @role is not :finance { fail Rejection.forbidden("only finance staff can do that") }
      database.change(
        rules.no_caller(),
        (state, _) => commands.run_for_finance(edit state, @user, command),
      )
    }
    :solve(name, person, months) => {
      id = ProposalId { writer: @user, name }
      read_state(state => reports.solve(state, id, person, months))
    }
    :open_cursor(report) => {
      rows = read_state(state => reports.rows(state, @user, report))
      row_count = rows.size
      "OK cursor={@cursors.open(@user, rows)} rows={row_count}"
    }
    :fetch(cursor, size) => return page_reply(@cursors.fetch(cursor, size))
    :close_cursor(cursor) => {
      @cursors.close(cursor)
      "OK"
    }
    :quit => "OK bye"
  }

  Reply { text }
}

// Reads the State at one moment. That can take seconds, so other sessions are served meanwhile.
fn read_state<T: Copy + Owned>(look: pure fn(State) -> T fails Rejection) -> T {
  state = database.state()
  cores.compute(() => look(state)) else fail Rejection.busy
}

fn page_reply(take page: Page) -> Reply {
  var text = ""
  for row in page.rows { text.add("ROW {row}\n") }
  Reply { text: text + "OK left={page.rows_left}", room: page.room }
}
