// What the server has saved after a crash, a power failure or trouble with its disk.
import server/scenarios { set_disk_fault }
import ../main { with_server }
import ./client { report, restart, send, send_all, sign_in, status_of }
import ./office { extension, propose, reading_draft, with_clinic, with_office }

with scenarios

test "a write that can't be saved says so, and works later" {
  with_server(() => {
    set_disk_fault(:full)
    expect send("fay", "PERSON maya 1 0 0 2027-07") == "ERR unsaved nothing changed, so try later"
    set_disk_fault(:ok)
    expect send("fay", "PERSON maya 1 0 0 2027-07") == "OK"
  })
}

test "a write is confirmed once it's saved, though more requests are waiting behind it" {
  with_server(() => {
    set_disk_fault(:slow(1s))
    expect send("fay", "FUNDER a 10\nFUNDER b 10\nFUNDER c 10") == "OK"
    set_disk_fault(:ok)
  })
}

test "drafts, submitted rates and awards survive a power failure" {
  with_office(() => {
    send_all("ann", reading_draft + ["SUBMIT reading", "NEW next ford 2029-01 2029-12"])
    propose("bo", "rival", "2028-09 2029-08", "51")
    send_all("fay", ["AWARD ann/reading", "PERSON maya 1 0 0 2027-07"])
    requests = ["PEOPLE", "FUNDERS", "PROPOSALS", "SHOW reading", "BUDGET reading months"]
    before = requests.map(request => report("ann", request))

    restart()
    expect requests.map(request => report("ann", request)) == before
    expect send("fay", "AWARD bo/rival").starts_with("ERR overcommitted")
  })
}

// A write that got no reply may still be on its way to the disk. Writes are saved in order, so Bo
// makes one that nobody else can see, and waits for it.
fn wait_for_unanswered_write() {
  sign_in("behind", "bo")
  send_all("behind", ["NEW behind ford 2027-01 2027-01"])
}

// This runs many times, each with a different fault inside `simulate`: a crash, a power loss, a
// full disk or a failed sync.
test "whatever fails, a confirmed award is kept, and its time isn't awarded again" {
  with_office(() => {
    for writer in ["ann", "bo"] { propose(writer, "a", "2027-01 2027-12", "60") }
    reply = simulate(() => send("fay", "AWARD ann/a"))
    if reply.is_empty() { wait_for_unanswered_write() }

    sign_in("later", "fay")
    was_saved = status_of("later", "ann/a") == "awarded"
    if reply == "OK" { expect was_saved }
    if reply.starts_with("ERR unsaved") { expect not was_saved }
    expect send("later", "AWARD bo/a")
      == if was_saved {
        "ERR overcommitted person=maya month=2027-01 awarded=60.00 wanted=60.00"
      } else {
        "OK"
      }
  })
}

test "whatever fails, just one of an award and its amendment holds the staff's time" {
  with_clinic(() => {
    send_all("ann", extension + ["SUBMIT c2"])
    propose("bo", "rival", "2027-12 2027-12", "80")
    reply = simulate(() => send("fay", "AWARD ann/c2"))
    if reply.is_empty() { wait_for_unanswered_write() }

    sign_in("later", "fay")
    was_saved = status_of("later", "ann/c2") == "awarded"
    if reply == "OK" { expect was_saved }
    if reply.starts_with("ERR unsaved") { expect not was_saved }

    (status, held) = if was_saved { ("replaced", 25) } else { ("awarded", 60) }
    expect status_of("later", "ann/clinic") == status
    expect send("later", "AWARD bo/rival")
      == "ERR overcommitted person=maya month=2027-12 awarded={held}.00 wanted=80.00"
    if not was_saved {
      expect send("later", "REVOKE ann/clinic") == "ERR pending amendment=ann/c2"
    }
  })
}

// All that's stored, as Ann sees it.
fn everything(connection: Str) -> List<Text> {
  ["PEOPLE", "FUNDERS", "PROPOSALS", "SHOW reading", "BUDGET reading", "BUDGET won"].flat_map(
    request => report(connection, request)
  )
}

fn with_proposals(scenario: fn()) {
  with_office(() => {
    send_all("ann", reading_draft + ["NEW spare ford 2027-01 2027-01"])
    for name in ["sent", "won"] { propose("ann", name, "2027-01 2027-01", "10") }
    send_all("fay", ["AWARD ann/won"])
    scenario()
  })
}

test "whatever fails, each kind of write is saved whole or not at all, as its reply says" {
  (user, request) = each(
    ("ann", "NEW next ford 2029-01 2029-12"),
    ("ann", "AMEND won longer 2027-02 2027-03"),
    ("ann", "EFFORT reading lee 2027-04 2027-06 25"),
    ("ann", "EXPENSE reading trip travel 2027-05 2027-05 900"),
    ("ann", "DROP reading van"),
    ("ann", "CEILING reading 90000"),
    ("ann", "MOVE reading 2027-11"),
    ("ann", "DELETE spare"),
    ("ann", "SUBMIT reading"),
    ("ann", "WITHDRAW sent"),
    ("fay", "PERSON maya 1 0 0 2027-07"),
    ("fay", "FUNDER ford 20 supplies"),
    ("fay", "DECLINE ann/sent"),
    ("fay", "REVOKE ann/won"),
  )

  var before = List<Text>(), after = List<Text>()
  with_proposals(() => {
    before = everything("ann")
    send_all(user, [request])
    after = everything("ann")
  })

  expect after != before
  with_proposals(() => {
    reply = simulate(() => send(user, request))
    if reply.is_empty() { wait_for_unanswered_write() }
    sign_in("later", "ann")
    found = everything("later")
    expect found == before or found == after
    if reply.starts_with("OK") { expect found == after }
    if reply.starts_with("ERR") and not reply.starts_with("ERR down") { expect found == before }
  })
}
