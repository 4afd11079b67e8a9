// Changing an award by AMEND. The tests of moving an amendment are in moves.tests.
import server/scenarios { start }
import ../main { with_server }
import ./client { report, restart, send, send_all, sign_in, status_of, totals }
import ./office { extension, hire_a_hundred, propose, with_clinic, with_office }

with scenarios

// ## Drafting

test "an amendment starts as a private copy of its award, at the award's rates and total" {
  with_clinic(() => {
    expect send("ann", "AMEND clinic c2 2027-10 2028-03") == "OK"
    shown = report("ann", "SHOW c2")
    expect shown[0]
      == "proposal id=ann/c2 status=draft funder=ford first=2027-01 last=2028-03 ceiling=56842.50"
        + " amends=ann/clinic from=2027-10"
    expect shown[1..] == report("ann", "SHOW clinic")[1..]
    expect report("ann", "PROPOSALS")[0] == shown[0]
    expect totals("ann", "c2") == ["56842.50", "0.00", "56842.50"]
    expect send("fay", "BUDGET ann/c2") == "ERR missing there's no such proposal"
  })
}

test "an amendment starts with no ceiling if its award is above the highest" {
  (extra, ceiling) = each(("0", "1000000000000.00"), ("0.01", "none"))
  with_server(() => {
    send_all("fay", ["FUNDER big 0"])
    send_all("ann", ["NEW a big 2027-01 2035-04", "EXPENSE a extra other 2027-01 2027-01 {extra}"])
    send_all("ann", List.filled_by(100, i => "EXPENSE a e{i} other 2027-01 2035-04 100000000"))
    send_all("ann", ["SUBMIT a"])
    send_all("fay", ["AWARD ann/a"])
    send_all("ann", ["AMEND a b 2027-01"])
    expect report("ann", "SHOW b")[0].contains(" ceiling={ceiling} ")
  })
}

test "AMEND is refused as missing, status, exists and bad, in that order" {
  with_clinic(() => {
    send_all("ann", ["NEW idea ford 2027-01 2027-12"])
    for (user, request, reply) in [
      ("bo", "AMEND clinic c2 2027-10", "ERR missing"),
      ("bo", "AMEND ann/clinic c2 2027-10", "ERR bad expected a name"),
      ("ann", "AMEND nothing idea 2026-01 2020-01", "ERR missing"),
      ("ann", "AMEND idea clinic 2026-01 2020-01", "ERR status the proposal's status is draft"),
      ("ann", "AMEND clinic idea 2026-01 2020-01", "ERR exists"),
      ("ann", "AMEND clinic clinic 2027-10", "ERR exists"),
      ("ann", "AMEND clinic c2 2026-12", "ERR bad"),
      ("ann", "AMEND clinic c2 2028-01", "ERR bad"),
      ("ann", "AMEND clinic c2 2027-10 2027-09", "ERR bad"),
      ("ann", "AMEND clinic c2 2027-01 2026-12", "ERR bad"),
      ("ann", "AMEND clinic c2 2027-10 2037-01", "ERR bad"),
      ("ann", "AMEND clinic c2", "ERR usage AMEND award proposal from-month [last-month]"),
      ("ann", "AMEND clinic c2 2036-12 2036-12", "OK"),
      ("ann", "AMEND clinic c3 2027-10", "ERR exists"),
      ("ann", "SUBMIT c2", "OK"),
      ("ann", "AMEND clinic c3 2026-01", "ERR exists"),
      ("ann", "WITHDRAW c2", "OK"),
      ("ann", "DELETE c2", "OK"),
      ("ann", "AMEND clinic c3 2027-01 2027-01", "OK"),
    ] {
      expect send(user, request).starts_with(reply)
    }
  })
}

test "the months before an amendment's `from` are closed" {
  with_clinic(() => {
    send_all("ann", ["AMEND clinic c2 2027-10 2028-03"])
    before = report("ann", "SHOW c2")
    for request in [
      "EFFORT c2 maya 2027-09 2027-12 60",
      "EFFORT c2 lee 2026-12 2026-12 0",
      "SOLVE c2 maya 2027-09 2028-03",
      "DROP c2 rent",
      "EXPENSE c2 rent other 2027-10 2028-03 500",
      "EXPENSE c2 rent other 2027-01 2028-03 400",
      "EXPENSE c2 rent other 2027-01 2027-12 0",
      "EXPENSE c2 rent other 2027-01 2027-08 500",
      "EXPENSE c2 rent supplies 2027-01 2027-12 500",
      "EXPENSE c2 trip travel 2027-09 2027-10 0.01",
    ] {
      expect send("ann", request) == "ERR locked the months before 2027-10 are closed"
    }

    expect send("ann", "DROP c2 trip") == "ERR missing there's no such expense"
    expect report("ann", "SHOW c2") == before
    send_all("ann", [
      "EXPENSE c2 rent other 2027-01 2028-03 500",
      "EXPENSE c2 rent other 2027-01 2027-09 500",
      "EXPENSE c2 trip travel 2027-10 2027-10 900",
      "EXPENSE c2 trip supplies 2027-01 2027-10 0",
      "DROP c2 trip",
      "EFFORT c2 maya 2027-10 2027-10 0",
    ])
  })
}

test "an extension is solved and submitted at its award's rates" {
  with_clinic(() => {
    send_all("ann", extension[..2])
    expect send("ann", "SOLVE c2 maya 2027-10 2028-03")
      == "OK effort=26.11 total=56839.75 free=100.00"
    send_all("ann", extension[2..])
    expect report("ann", "BUDGET c2 months")[..9] == report("ann", "BUDGET clinic months")[..9]
    expect totals("ann", "c2") == ["49407.19", "6960.94", "56368.13"]
    expect send("ann", "SUBMIT c2") == "OK total=56368.13"
  })
}

test "only someone who isn't on the award gets today's pay, which is fixed at SUBMIT" {
  (user, request) = each(("ann", "WITHDRAW c2"), ("fay", "DECLINE ann/c2"))
  with_clinic(() => {
    // Maya keeps the award's pay, even once she has been taken off the draft.
    send_all("ann", ["AMEND clinic c2 2027-01 2027-01", "EFFORT c2 maya 2027-01 2027-01 0"])
    expect send("ann", "SOLVE c2 maya 2027-01 2027-01")
      .starts_with("OK effort=100.00 total=7425.00")
    send_all("ann", ["EFFORT c2 maya 2027-01 2027-01 100", "EFFORT c2 lee 2027-01 2027-01 100"])
    expect send("ann", "SUBMIT c2") == "OK total=12705.00"
    send_all("fay", ["PERSON lee 96000 20 0 2028-01"])
    expect totals("fay", "ann/c2") == ["12705.00", "12705.00"]

    send_all(user, [request])
    expect report("ann", "SHOW c2")[0].ends_with("amends=ann/clinic from=2027-01")
    expect send("ann", "SUBMIT c2") == "OK total=17985.00"
  })
}

// Ann's award `big` has the most people that a proposal can, for two months.
fn with_full_award(scenario: fn()) {
  with_office(() => {
    hire_a_hundred()
    send_all("ann", ["NEW big ford 2027-01 2027-02"])
    send_all("ann", List.filled_by(100, i => "EFFORT big p{i} 2027-01 2027-02 10"))
    expect send("ann", "SUBMIT big") == "OK total=22000.00"
    send_all("fay", ["AWARD ann/big"])
    scenario()
  })
}

test "someone who's only in closed months still counts toward an amendment's 100 people" {
  with_full_award(() => {
    send_all("ann", ["AMEND big big2 2027-02", "EFFORT big2 p0 2027-02 2027-02 0"])
    for request in ["EFFORT big2 maya 2027-02 2027-02 1", "SOLVE big2 maya 2027-02 2027-02"] {
      expect send("ann", request) == "ERR full there's no room for more staff"
    }

    expect send("ann", "DELETE big2") == "OK"
  })
}

test "only an award's own writer can amend it, and they can with a new token" {
  with_full_award(() => {
    start(["TOKENS=ann:a-new-token-for-ann,fay:token-of-sixteen-fay"])
    expect send("old", "LOGIN token-of-sixteen-ann") == "ERR login that token isn't valid"
    sign_in("finance", "fay")
    expect send("finance", "AMEND big big2 2027-02") == "ERR missing there's no such proposal"
    send_all("new", ["LOGIN a-new-token-for-ann", "AMEND big big2 2027-02"])
    expect send("new", "SUBMIT big2") == "OK total=22000.00"
  })
}

// ## Taking the award's place

// The clinic's extension is pending, and so is a proposal for 80% of Maya's December and January.
fn submit_extension_and_youth() {
  send_all("ann", extension + ["SUBMIT c2"])
  send_all("ann", ["NEW youth ford 2027-12 2028-01", "EFFORT youth maya 2027-12 2028-01 80"])
  expect send("ann", "SUBMIT youth") == "OK total=13800.00"
}

test "an award counts in full, and its amendment only for what it adds" {
  with_clinic(() => {
    submit_extension_and_youth()
    december = "conflict person=maya month=2027-12 awarded=60.00 pending=80.00 total=140.00"
      + " proposals=ann/clinic,ann/youth"
    january = "conflict person=maya month=2028-01 awarded=0.00 pending=105.00 total=105.00"
      + " proposals=ann/c2,ann/youth"
    expect report("ann", "CONFLICTS 2027-01 2028-12") == [december, january]
    expect report("ann", "CHECK c2") == [january]
    expect report("ann", "CHECK clinic") == [december]

    send_all("ann", ["WITHDRAW c2", "EFFORT c2 maya 2027-12 2027-12 60.01"])
    expect report("ann", "CONFLICTS 2027-01 2028-12") == [december]
    expect report("ann", "CHECK c2") == [
      "conflict person=maya month=2027-12 awarded=60.00 pending=80.01 total=140.01"
        + " proposals=ann/c2,ann/clinic,ann/youth",
      january,
    ]
  })
}

// The extension has replaced the clinic, and `youth` is awarded the rest of Maya's time.
fn with_extended_clinic(scenario: fn()) {
  with_clinic(() => {
    submit_extension_and_youth()
    expect send("fay", "REVOKE ann/clinic") == "ERR pending amendment=ann/c2"
    expect send("fay", "AWARD ann/c2 56842.50") == "ERR mismatch total=56368.13 expected=56842.50"
    expect send("fay", "AWARD ann/c2 56368.13") == "OK"
    send_all("ann", ["WITHDRAW youth", "EFFORT youth maya 2027-12 2028-01 75"])
    expect send("ann", "SUBMIT youth") == "OK total=12937.50"
    expect send("fay", "AWARD ann/youth") == "OK"
    scenario()
  })
}

test "an amendment replaces its award, which can then be read but never changed" {
  with_extended_clinic(() => {
    restart()
    expect report("ann", "PROPOSALS")[..2] == [
      "proposal id=ann/c2 status=awarded funder=ford first=2027-01 last=2028-03 ceiling=56842.50",
      "proposal id=ann/clinic status=replaced funder=ford first=2027-01 last=2027-12 ceiling=none"
        + " by=ann/c2",
    ]
    expect totals("fay", "ann/clinic") == ["56842.50", "56842.50"]
    for (user, request) in [
      ("fay", "REVOKE ann/clinic"),
      ("fay", "AWARD ann/clinic"),
      ("fay", "DECLINE ann/clinic"),
      ("ann", "DELETE clinic"),
      ("ann", "AMEND clinic c3 2027-10"),
      ("ann", "WITHDRAW clinic"),
      ("ann", "SUBMIT clinic"),
      ("ann", "CEILING clinic 1"),
      ("ann", "MOVE clinic 2027-02"),
      ("ann", "EFFORT clinic maya 2027-12 2027-12 1"),
    ] {
      expect send(user, request) == "ERR status the proposal's status is replaced"
    }
  })
}

test "a replaced award has no part in any conflict" {
  with_extended_clinic(() => {
    propose("bo", "more", "2027-12 2027-12", "1")
    expect report("bo", "CONFLICTS 2027-01 2028-12") == [
      "conflict person=maya month=2027-12 awarded=100.00 pending=1.00 total=101.00"
        + " proposals=ann/c2,ann/youth,bo/more",
    ]
    expect report("bo", "CHECK ann/clinic") == []
  })
}

test "an amendment that adds to its award can be over its ceiling, overcommitted or stale" {
  with_extended_clinic(() => {
    send_all("ann", [
      "AMEND c2 c3 2028-01",
      "EFFORT c3 maya 2028-01 2028-03 30",
      "EFFORT c3 lee 2028-01 2028-03 10",
    ])
    expect send("ann", "SUBMIT c3") == "ERR ceiling total=59014.32 ceiling=56368.13"
    send_all("ann", ["CEILING c3 none"])
    expect send("ann", "SUBMIT c3") == "OK total=59014.32"
    expect report("ann", "CHECK c3") == [
      "conflict person=maya month=2028-01 awarded=100.00 pending=5.00 total=105.00"
        + " proposals=ann/c2,ann/c3,ann/youth",
    ]
    expect send("fay", "AWARD ann/c3")
      == "ERR overcommitted person=maya month=2028-01 awarded=75.00 wanted=30.00"

    send_all("fay", ["FUNDER ford 15 equipment benefits"])
    expect send("fay", "AWARD ann/c3").starts_with("ERR stale")

    // Ending the grant early spends less on benefits, so it keeps its overhead on them.
    send_all("fay", ["DECLINE ann/c3"])
    send_all("ann", ["DELETE c3", "AMEND c2 c3 2027-11 2027-11"])
    expect report("ann", "SHOW c3")
      .has("expense label=rent category=other first=2027-01 last=2027-11 monthly=500.00")
    expect send("ann", "SUBMIT c3") == "OK total=47086.88"
    expect send("fay", "AWARD ann/c3") == "OK"
  })
}

test "a pending amendment stops its award from being revoked, and a draft doesn't" {
  (user, request) = each(("ann", "WITHDRAW c2"), ("fay", "DECLINE ann/c2"))
  with_clinic(() => {
    send_all("ann", extension + ["SUBMIT c2"])
    expect send("fay", "REVOKE ann/clinic") == "ERR pending amendment=ann/c2"
    propose("bo", "clinic", "2027-01 2027-12", "10")
    send_all("fay", ["AWARD bo/clinic", "REVOKE bo/clinic"])

    send_all(user, [request])
    expect send("fay", "REVOKE ann/clinic") == "OK"
  })
}

// ## Outdated drafts

fn expect_outdated(name: Str) {
  for request in ["SUBMIT {name}", "CHECK {name}", "SOLVE {name} maya 2028-01 2028-01"] {
    expect send("ann", request)
      == "ERR outdated the award that this amends has been revoked or changed"
  }
}

test "an outdated amendment can go on once its award is back, and is then an ordinary award" {
  with_extended_clinic(() => {
    send_all("ann", ["AMEND youth y2 2028-01"])
    send_all("fay", ["FUNDER ford 15 equipment benefits", "REVOKE ann/youth"])
    expect_outdated("y2")
    expect totals("ann", "y2") == ["12937.50", "12937.50"]

    send_all("fay", ["FUNDER ford 15 equipment", "AWARD ann/youth"])
    expect send("ann", "SUBMIT y2") == "OK total=12937.50"
    send_all("fay", ["AWARD ann/y2", "REVOKE ann/y2"])
    expect report("fay", "PROPOSALS")[2..] == [
      "proposal id=ann/y2 status=pending funder=ford first=2027-12 last=2028-01 ceiling=12937.50",
      "proposal id=ann/youth status=replaced funder=ford first=2027-12 last=2028-01 ceiling=none"
        + " by=ann/y2",
    ]
  })
}

test "a draft amendment outlives its award, and can still be read, edited and deleted" {
  with_clinic(() => {
    send_all("ann", extension)
    for (user, request) in [
      ("fay", "REVOKE ann/clinic"),
      ("ann", "WITHDRAW clinic"),
      ("ann", "DELETE clinic"),
    ] {
      send_all(user, [request])
      expect_outdated("c2")
      expect totals("ann", "c2") == ["49407.19", "6960.94", "56368.13"]
      expect send("ann", "DROP c2 rent").starts_with("ERR locked")
      send_all("ann", ["EFFORT c2 maya 2027-10 2028-03 25"])
    }

    expect send("ann", "DELETE c2") == "OK"
  })
}

test "a draft amendment is outdated unless its award comes back with the same plan and rates" {
  (user, change) = each(
    ("ann", "SHOW clinic"),
    ("ann", "EFFORT clinic maya 2027-12 2027-12 59.99"),
    ("ann", "EXPENSE clinic rent supplies 2027-01 2027-12 500"),
    ("ann", "CEILING clinic 60000"),
    ("fay", "PERSON maya 60000.01 25 3 2027-07"),
    ("fay", "FUNDER ford 10 none"),
  )
  with_clinic(() => {
    send_all("ann", extension)
    send_all("fay", ["REVOKE ann/clinic", "DECLINE ann/clinic"])
    send_all("fay", ["PERSON maya 60000 25 3 2027-07", "FUNDER ford 10 equipment"])
    send_all(user, [change])
    send_all("ann", ["SUBMIT clinic"])
    send_all("fay", ["AWARD ann/clinic"])
    expect send("ann", "AMEND clinic c3 2027-10").starts_with("ERR exists")
    if change == "SHOW clinic" {
      expect send("ann", "SUBMIT c2") == "OK total=56368.13"
    } else {
      expect_outdated("c2")
    }
  })
}

test "a draft amendment is outdated if its award comes back with another start" {
  with_clinic(() => {
    send_all("ann", extension)
    send_all("fay", ["REVOKE ann/clinic", "DECLINE ann/clinic"])
    send_all("fay", ["PERSON maya 60000 25 3 2027-07", "FUNDER ford 10 equipment"])
    send_all("ann", ["MOVE clinic 2027-02", "SUBMIT clinic"])
    send_all("fay", ["AWARD ann/clinic"])
    expect_outdated("c2")

    send_all("fay", ["REVOKE ann/clinic", "DECLINE ann/clinic"])
    send_all("ann", ["MOVE clinic 2027-01", "SUBMIT clinic"])
    send_all("fay", ["AWARD ann/clinic"])
    expect send("ann", "SUBMIT c2") == "OK total=56368.13"
  })
}

// ## Later exclusions

// Ann's `g` won overhead on a year's rent, which Ford has excluded since. Her draft `g2` extends
// it.
fn with_excluded_rent(scenario: fn()) {
  with_server(() => {
    send_all("fay", ["FUNDER ford 10 none"])
    send_all("ann", ["NEW g ford 2027-01 2027-12", "EXPENSE g rent other 2027-01 2027-12 500"])
    expect send("ann", "SUBMIT g") == "OK total=6600.00"
    send_all("fay", ["AWARD ann/g", "FUNDER ford 10 other"])
    send_all("ann", ["AMEND g g2 2027-10 2028-03"])
    scenario()
  })
}

// Submits `g2` with its award's rent, and a trip.
fn submit_trip() {
  send_all("ann", [
    "CEILING g2 none",
    "EXPENSE g2 rent other 2027-01 2027-12 500",
    "EXPENSE g2 trip travel 2028-02 2028-02 1000",
  ])
  expect send("ann", "SUBMIT g2") == "OK total=7700.00"
}

test "a stale amendment stays a draft, whatever its ceiling" {
  with_excluded_rent(() => {
    stale = "ERR stale this spends more than its award on other, which the funder now excludes"
    send_all("ann", ["EXPENSE g2 rent other 2027-01 2028-03 500"])
    expect send("ann", "SUBMIT g2") == stale
    send_all("ann", ["CEILING g2 none"])
    expect send("ann", "SUBMIT g2") == stale
    expect status_of("ann", "g2") == "draft" and totals("ann", "g2")[2] == "8250.00"
    submit_trip()
  })
}

test "AWARD gives the true reason why an amendment is stale, and another once it's revoked" {
  with_excluded_rent(() => {
    submit_trip()
    send_all("fay", ["FUNDER ford 10 travel other"])
    expect send("fay", "AWARD ann/g2")
      == "ERR stale this spends more than its award on travel, which the funder now excludes"
    send_all("fay", ["FUNDER ford 10 other", "AWARD ann/g2 7700", "REVOKE ann/g2"])
    expect send("fay", "AWARD ann/g2")
      == "ERR stale this charges overhead on other, which the funder now excludes"
  })
}

// ## The names of successors

test "a name that a replaced award gives as its successor stays taken, for that writer alone" {
  with_excluded_rent(() => {
    submit_trip()
    send_all("ann", ["NEW k ford 2027-01 2027-12", "SUBMIT k"])
    send_all("fay", ["AWARD ann/k", "AWARD ann/g2", "REVOKE ann/g2"])
    send_all("ann", ["WITHDRAW g2", "DELETE g2"])
    restart()
    expect report("ann", "PROPOSALS")[0].ends_with(" by=ann/g2")
    for request in ["NEW g2 ford 2030-01 2030-02", "AMEND k g2 2027-06", "AMEND k g2 2026-01"] {
      expect send("ann", request).starts_with("ERR exists ")
    }

    expect send("ann", "SHOW g2") == "ERR missing there's no such proposal"
    expect send("fay", "NEW g2 ford 2030-01 2030-02") == "OK"

    // An amendment that was never awarded frees its name.
    send_all("ann", ["AMEND k k2 2027-06", "DELETE k2", "NEW k2 ford 2030-01 2030-02"])
  })
}
