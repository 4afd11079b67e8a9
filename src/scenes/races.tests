// Requests that come at the same moment. Each test runs many times, in different orders.
import server/scenarios
import ../units { two_places }
import ./client { race, report, send_all, status_of, totals }
import ./office { extension, propose, with_clinic, with_office }

with scenarios

// ## Drafts

test "two sessions that edit one draft at once both keep their edits" {
  with_office(() => {
    send_all("ann", ["NEW a ford 2027-01 2027-12"])
    replies =
      race([("ann", "EFFORT a maya 2027-01 2027-12 5"), ("ann", "EFFORT a lee 2027-01 2027-12 5")])
    expect replies == ["OK", "OK"]
    expect report("ann", "SHOW a").count(row => row.starts_with("effort")) == 2
  })
}

test "a move that races with an edit and a submission ends as their replies say" {
  with_office(() => {
    send_all("ann", ["NEW a ford 2027-01 2027-01", "EFFORT a maya 2027-01 2027-01 100"])
    replies = race([
      ("ann", "MOVE a 2027-07"),
      ("ann", "EXPENSE a van equipment 2027-01 2027-01 1000"),
      ("ann", "SUBMIT a"),
    ])

    too_late = "ERR status the proposal's status is pending"
    (was_moved, has_van) = (replies[0] == "OK", replies[1] == "OK")
    expect was_moved or replies[0] == too_late
    expect has_van or replies[1] == too_late or (was_moved and replies[1].starts_with("ERR bad"))

    (month, staff) = if was_moved { ("2027-07", 7_081_25) } else { ("2027-01", 6_875_00) }
    expect replies[2] == "OK total={two_places(staff + if has_van { 1_000_00 } else { 0 })}"
    rows = report("ann", "SHOW a")
    expect rows.size == if has_van { 3 } else { 2 }
    expect rows.all(row => row.contains(" first={month} last={month} "))
  })
}

// ## Awards

test "when two awards want the same time at once, only one gets it" {
  with_office(() => {
    for writer in ["ann", "bo"] { propose(writer, "a", "2027-01 2027-12", "60") }
    expect race([("fay", "AWARD ann/a"), ("fay", "AWARD bo/a")]).sorted()
      == ["ERR overcommitted person=maya month=2027-01 awarded=60.00 wanted=60.00", "OK"]
  })
}

test "an award that races with a resubmission is for the total that it names, or isn't made" {
  with_office(() => {
    propose("ann", "a", "2027-01 2027-12", "10")

    // Fay's request comes at the same moment as one of Ann's three, or after them all.
    enlarge: List<Text> = ["WITHDRAW a", "EFFORT a maya 2027-01 2027-12 90", "SUBMIT a"]
    done = each(0..=enlarge.size)
    send_all("ann", enlarge[..done])
    reply = race([("fay", "AWARD ann/a 8373.75"), ("ann", enlarge[done..].join("\n"))])[0]

    found = (status_of("fay", "ann/a"), totals("fay", "ann/a")[1])
    if reply == "OK" {
      expect found == ("awarded", "8373.75")
    } else {
      expect reply == "ERR missing there's no such proposal"
        or reply == "ERR mismatch total=75363.75 expected=8373.75"
      expect found == ("pending", "75363.75")
    }
  })
}

test "an award that races with a withdrawal and an exclusion ends as its replies say" {
  with_office(() => {
    propose("ann", "a", "2027-01 2027-01", "100")
    replies =
      race([("fay", "AWARD ann/a"), ("ann", "WITHDRAW a"), ("fay", "FUNDER ford 10 salary")])

    total = report("ann", "BUDGET a")[1]
    if replies[0] == "OK" {
      expect replies[1..] == ["ERR status the proposal's status is awarded", "OK"]
      expect total.ends_with("overhead=625.00 total=6875.00")
    } else {
      expect replies[0].starts_with("ERR missing") or replies[0].starts_with("ERR stale")
      expect replies[1..] == ["OK", "OK"]
      expect total.ends_with("overhead=125.00 total=6375.00")
    }
  })
}

// ## Amendments

test "when two sessions amend one award at once, only one gets a draft" {
  with_clinic(() => {
    expect race([("ann", "AMEND clinic a 2027-10"), ("ann", "AMEND clinic b 2027-10")]).sorted()
      == ["ERR exists you already have an amendment of that award", "OK"]
  })
}

test "when an amendment is submitted as its award is revoked, only one of them goes through" {
  with_clinic(() => {
    send_all("ann", extension)
    replies = race([("ann", "SUBMIT c2"), ("fay", "REVOKE ann/clinic")])
    if replies[1] == "OK" {
      expect replies[0].starts_with("ERR outdated")
    } else {
      expect replies == ["OK total=56368.13", "ERR pending amendment=ann/c2"]
    }
  })
}

test "a rival that races with an amendment's award never gets the time that the grant keeps" {
  with_clinic(() => {
    send_all("ann", extension + ["SUBMIT c2"])
    propose("bo", "rival", "2027-09 2027-09", "41")
    replies =
      race([("fay", "AWARD ann/c2"), ("fay", "AWARD bo/rival"), ("fay", "REVOKE ann/clinic")])
    expect replies[..2]
      == ["OK", "ERR overcommitted person=maya month=2027-09 awarded=60.00 wanted=41.00"]
    expect replies[2] == "ERR pending amendment=ann/c2"
      or replies[2] == "ERR status the proposal's status is replaced"
  })
}
