// One signed-in connection. A write gets its reply only once it's on disk.
import server/rules
import ./commands
import ./protocol { Request }
import ./rejection { Rejection }
import ./state { database }
import ./units { Name }

pub type Role = writer | finance

pub type Session { user: Name, role: Role }

pub fn Session.new(user: Name, role: Role) -> Session { Session { user, role } }

// Returns the reply, without its last newline.
pub fn Session.respond(edit self, request: Request) -> Text {
  match request {
    :finance(command) => {
      if @role is not :finance { fail Rejection.forbidden("only finance staff can do that") }
      database.change(
        rules.no_caller(),
        (state, _) => commands.run_for_finance(edit state, command),
      )
    }
    :quit => "OK bye"
  }
}
