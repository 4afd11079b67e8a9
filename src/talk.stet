// Handles one connection: it signs the client in, and then answers each line.
import error
import net
import server/auth_throttle
import server/config
import server/listener
import ./protocol
import ./rejection { Rejection }
import ./reply { Reply }
import ./session { Role, Session }
import ./units { Name }

const max_line_size = 1_024
const signed_in_idle_timeout = 1h  // A writer may think for a long time.

pub const options: listener.Options = listener.Options {
  request_read_timeout: 30s,
  shutdown_timeout: 4s,
  files_per_connection: 0,
  memory_per_connection: 1 << 20,  // Large cursors also count toward their user's quota.
}

// Who may sign in, and which of them are finance staff.
pub data Users { tokens: config.Tokens, finance: List<Name> }

pub fn handle_connection(edit connection: listener.Connection, users: Users) {
  var session = sign_in(edit connection, users) else return
  connection.idle_timeout = signed_in_idle_timeout
  loop {
    connection.mark_idle()  // A shutdown doesn't wait for a connection that is between requests.
    line = connection.read_line(max_line_size)
    if line.trim().is_empty() { continue }

    reply = answer(edit session, line)
    connection.send(reply.text)
    connection.flush()  // The next request may already be here, and take seconds.
    if reply.ends_session { return }
  }
}

fn sign_in(edit connection: listener.Connection, users: Users) -> Session? {
  connection.mark_idle()
  token = protocol.parse_login(connection.read_line(max_line_size)) else {
    connection.send("ERR login begin with LOGIN token\n")
    return none
  }

  match auth_throttle.verify_token_text(connection.socket, token, users.tokens) {
    :valid(name) => {
      user = Name.of(name) else panic("main checks each user's name")
      role: Role = if users.finance.has(user) { :finance } else { :writer }
      connection.send("OK user={user} role={role.name}\n")
      return Session(user, role)
    }
    :invalid => connection.send("ERR login that token isn't valid\n")
    :try_later => connection.send("ERR login too many tries, so try later\n")
  }

  none
}

fn answer(edit session: Session, line: [u8]) -> Reply {
  session.respond(protocol.parse(line, session.user)) catch e {
    match e {
      // A client that's speaking another protocol mustn't have its later lines run as commands.
      Rejection(reason) => Reply("ERR {reason}", ends_session: reason is :unknown)
      error.Error(failure) => {
        Log.line("can't save a change: {failure}")
        if failure.had_no_effect() {
          Reply("ERR unsaved nothing changed, so try later")
        } else {
          Reply("ERR down the change may or may not have been saved", ends_session: true)
        }
      }
    }
  }
}

// The listener calls this whenever a connection ends, unless handle_connection returned normally.
pub fn send_goodbye(socket: net.Conn, reason: listener.EndReason) {
  match reason {
    :full => _ = Net.write(socket, "ERR busy the server is full, so try later\n")
    :too_long => _ = Net.write(socket, "ERR long a line can have {max_line_size} bytes\n")
    :draining | :idle | :stopped(_) | :closed | :aborted => {}
  }
}
