// These tests run the real main on a simulated network, disk and clock. Those here are about
// connections and request lines, and src/scenes/ has a file for each other topic.
import server/scenarios { checkpoint, send_sigterm, wait, write_bytes }
import ./scenes/client { report, send, send_all, sign_in, status_of }
import ./scenes/office { with_office }

with scenarios

// Starts a server with this setting of TOKENS, and with Fay in finance. Nobody is signed in.
pub fn with_fresh_server(tokens: Str, scenario: fn()) {
  settings = [tokens, "--listen", "127.0.0.1:8090", "--finance", "fay"]
  scenarios.run(main, settings: settings, scenario)
}

// Starts a server for the writers Ann and Bo, and for Fay in finance. Each is signed in on a
// connection that has their name.
pub fn with_server(scenario: fn()) {
  tokens = "TOKENS=ann:token-of-sixteen-ann,bo:token-of-sixteen-bo,fay:token-of-sixteen-fay"
  with_fresh_server(tokens, () => {
    for user in ["ann", "bo", "fay"] { sign_in(user, user) }
    scenario()
  })
}

// Sends some lines, and expects the server to give just this reply and hang up.
fn expect_last_reply(connection: Str, lines: Str, expected: Str) {
  reply = write_bytes(connection, "{lines}\n", 10s)
  expect reply.bytes().utf8_lossy() == "{expected}\n"
  expect reply.is_closed()
}

// ## Connections

test "a client has to sign in first" {
  with_server(() => {
    expect send("new", "login token-of-sixteen-fay") == "OK user=fay role=finance"
    expect_last_reply("rude", "PERSON maya 1 0 0 2027-07\nQUIT", "ERR login begin with LOGIN token")
    expect_last_reply("lost", "HELLO token-of-sixteen-fay", "ERR login begin with LOGIN token")
    expect_last_reply("thief", "LOGIN guess\nQUIT", "ERR login that token isn't valid")
  })
}

test "QUIT, a line that isn't a command and a line that's too long each end the connection" {
  with_server(() => {
    expect_last_reply("ann", "\r\nQUIT\r\nQUIT", "OK bye")
    expect_last_reply("bo", "HELLO\nQUIT", "ERR unknown there's no such command")
    expect_last_reply("fay", "x".repeat(1_025), "ERR long a line can have 1024 bytes")
  })
}

test "a shutdown doesn't wait for an idle client" {
  with_server(() => {
    since = checkpoint()
    send_sigterm()
    expect since.exit_codes() == [0]
    expect checkpoint().at - since.at < 1000
  })
}

// Expects the server to hang up after this long, to within a second, and to send nothing.
fn expect_silent_hang_up(connection: Str, unfinished_line: Str, delay: Duration) {
  early = write_bytes(connection, unfinished_line, delay - 1s)
  expect early.bytes().is_empty() and not early.is_closed()
  late = write_bytes(connection, "", 2s)
  expect late.bytes().is_empty() and late.is_closed()
}

test "a client has a minute to sign in, and can then be silent for longer" {
  with_server(() => {
    expect_silent_hang_up("stranger", "", 60s)
    wait(30s)
    expect send("ann", "QUIT") == "OK bye"
  })
}

// ## Request lines

test "a line that's left unfinished for 30 s ends the connection, and isn't run" {
  with_office(() => {
    send_all("ann", ["NEW a ford 2027-04 2028-09"])
    expect_silent_hang_up("ann", "DELETE a", 30s)
    sign_in("later", "ann")
    expect status_of("later", "a") == "draft"
  })
}

test "a line can have 1,024 bytes before its newline" {
  with_office(() => {
    send_all("ann", ["NEW a ford 2027-04 2028-09"])
    expect send("ann", "CEILING a none".pad_end(1_024)) == "OK"
  })
}

test "a command and a view can be in any case of letters, but `none` can't" {
  with_office(() => {
    send_all("ann", ["new a ford 2027-04 2028-09", "Effort a maya 2027-04 2028-09 50"])
    expect send("ann", "CEILING a NONE")
      == "ERR bad expected a number with up to two decimal places"
    expect report("ann", "budget a STAFF") == report("ann", "BUDGET a staff")
  })
}

test "a malformed command is explained, and the session goes on" {
  with_server(() => {
    for (request, reply) in [
      ("PERSON maya", "ERR usage PERSON name salary benefits% raise% next-raise-month"),
      ("PERSON Maya 1 0 0 2027-07", "ERR bad expected a name"),
      ("PERSON maya 1.005 0 0 2027-07", "ERR bad expected a number"),
      ("PERSON maya 100000000.01 0 0 2027-07", "ERR bad expected an amount"),
      ("PERSON maya 1 200.01 0 2027-07", "ERR bad expected a rate"),
      ("PERSON maya 1 0 0 2027-13", "ERR bad expected a month"),
    ] {
      expect send("fay", request).starts_with(reply)
    }
  })
}

test "a dot for thousands is refused, and saves nothing" {
  with_server(() => {
    refusal = "ERR bad expected a number with up to two decimal places"
    for request in [
      "PERSON kim 60.000 25 3 2027-07",
      "PERSON kim 60000 25.000 3 2027-07",
      "FUNDER ford 10.000 equipment",
    ] {
      expect send("fay", request) == refusal
    }

    expect report("ann", "PEOPLE") == [] and report("ann", "FUNDERS") == []
    send_all("fay", ["PERSON kim 60000.00 25.0 3 2027-07", "FUNDER ford 10 equipment"])
    send_all("ann", ["NEW k ford 2027-01 2027-12", "EFFORT k kim 2027-01 2027-12 50"])
    for request in [
      "EXPENSE k fee other 2027-01 2027-01 1.250",
      "CEILING k 85.000",
      "EFFORT k kim 2027-01 2027-12 40.000",
    ] {
      expect send("ann", request) == refusal
    }

    expect send("ann", "SUBMIT k") == "OK total=41868.75"
    expect send("fay", "AWARD ann/k 41868.750") == refusal
    expect send("fay", "AWARD ann/k 41868.75") == "OK"
  })
}
