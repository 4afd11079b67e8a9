// What a scene does to a server that's running, and how it reads the answers.
import tasks
import server/scenarios { power_loss, start, write_bytes }
import ../row_fields { field_in }

pub fn sign_in(connection: Str, user: Str) {
  expect send(connection, "LOGIN token-of-sixteen-{user}").starts_with("OK user={user}")
}

// Sends a request on the named connection, which stays open. Returns the reply, which is empty if
// there wasn't one.
pub fn send(connection: Str, request: Str) -> Text {
  write_bytes(connection, "{request}\n", 10s).bytes().utf8_lossy().trim_end()
}

pub fn send_all(connection: Str, requests: List<Text>) {
  for request in requests { expect send(connection, request).starts_with("OK") }
}

// Opens a cursor, and returns all of its rows.
pub fn report(connection: Str, request: Str) -> List<Text> {
  opened = send(connection, request)
  cursor = opened.strip_prefix("OK cursor=") else panic("no cursor: {opened}")
  lines = send(connection, "FETCH {cursor.cut(' ').0} 1000")
  expect lines.ends_with("OK left=0")
  lines.lines().filter_map(line => line.strip_prefix("ROW ").map(row => Text(row)))
}

pub fn status_of(connection: Str, proposal: Str) -> Text {
  field_in(report(connection, "SHOW {proposal}")[0], "status") else panic("a proposal has one")
}

// The total of each grant year, and then of the whole budget.
pub fn totals(connection: Str, proposal: Str) -> List<Text> {
  report(connection, "BUDGET {proposal}").filter_map(row => field_in(row, "total"))
}

// Cuts the power, starts the server again, and signs everyone back in.
pub fn restart() {
  power_loss()
  start([])
  for user in ["ann", "bo", "fay"] {
    scenarios.close(user)
    sign_in(user, user)
  }
}

// Sends each request at the same moment, on a connection of its own.
pub fn race(requests: List<(Text, Text)>) -> List<Text> {
  for i, (user, _) in requests { sign_in("racer-{i}", user) }
  simulate(only: [], () => tasks.map_index(requests.size, i => send("racer-{i}", requests[i].1)))
}
