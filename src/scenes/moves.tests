// Giving a draft another start: MOVE.
import server/scenarios
import ./client { report, restart, send, send_all, totals }
import ./office { extension, propose, with_clinic, with_office }

with scenarios

// Ann's draft `reading` runs for 18 months from April 2027, and is just under its ceiling.
fn with_april_draft(scenario: fn()) {
  with_office(() => {
    send_all("ann", [
      "NEW reading ford 2027-04 2028-09",
      "EFFORT reading maya 2027-04 2028-09 50",
      "EFFORT reading lee 2027-06 2027-08 20",
      "EXPENSE reading van equipment 2027-05 2027-05 20000",
      "EXPENSE reading rent other 2027-04 2028-09 500",
      "CEILING reading 97000",
    ])
    expect totals("ann", "reading")[2] == "96808.54"
    scenario()
  })
}

test "a moved draft takes its effort and expenses with it, and is still moved after a restart" {
  with_april_draft(() => {
    expect send("ann", "MOVE reading 2027-11") == "OK"
    restart()
    expect report("ann", "SHOW reading") == [
      "proposal id=ann/reading status=draft funder=ford first=2027-11 last=2029-04 ceiling=97000.00",
      "effort person=maya first=2027-11 last=2029-04 effort=50.00",
      "effort person=lee first=2028-01 last=2028-03 effort=20.00",
      "expense label=van category=equipment first=2027-12 last=2027-12 monthly=20000.00",
      "expense label=rent category=other first=2027-11 last=2029-04 monthly=500.00",
    ]
  })
}

test "raises stay on the calendar, so a move can take a draft over its ceiling" {
  with_april_draft(() => {
    expect send("ann", "MOVE reading 2027-11") == "OK"
    expect report("ann", "BUDGET reading")[0]
      == "year year=1 first=2027-11 last=2028-10 salary=33609.00 benefits=8282.25"
        + " equipment=20000.00 other=6000.00 eligible=47891.25 overhead=4789.13 total=72680.38"
    expect totals("ann", "reading")[1] == "25181.07"
    expect send("ann", "SUBMIT reading") == "ERR ceiling total=97861.45 ceiling=97000.00"
    expect send("ann", "SOLVE reading maya 2027-11 2029-04")
      == "OK effort=49.33 total=96993.21 free=100.00"
    expect send("ann", "EFFORT reading lee 2027-10 2027-10 5").starts_with("ERR bad")
  })
}

test "a draft that's moved back, or to where it already starts, is as it was" {
  with_april_draft(() => {
    requests = ["SHOW reading", "BUDGET reading months"]
    before = requests.map(request => report("ann", request))
    send_all("ann", ["MOVE reading 2027-11", "MOVE reading 2026-12"])
    total = report("ann", "BUDGET reading")[2]
    expect total.starts_with("total first=2026-12 last=2028-05 ")
    expect total.ends_with(" total=96077.38")
    for _ in 0..2 {
      expect send("ann", "MOVE reading 2027-04") == "OK"
      expect requests.map(request => report("ann", request)) == before
    }
  })
}

test "a draft can be moved out of a conflict, but not while it's pending or awarded" {
  with_april_draft(() => {
    send_all("ann", ["CEILING reading none"])
    send_all("fay", ["NEW clinic ford 2026-07 2027-05", "EFFORT clinic maya 2026-07 2027-05 60"])
    expect send("fay", "SUBMIT clinic") == "OK total=45375.00"
    send_all("fay", ["AWARD clinic"])
    conflicts = ["2027-04", "2027-05"].map(month => {
      "conflict person=maya month={month} awarded=60.00 pending=50.00 total=110.00"
        + " proposals=ann/reading,fay/clinic"
    })

    expect report("ann", "CHECK reading") == conflicts
    expect send("ann", "MOVE reading 2027-05") == "OK"
    expect report("ann", "CHECK reading") == conflicts[1..]

    expect send("ann", "SUBMIT reading") == "OK total=97017.88"
    expect send("ann", "MOVE reading 2027-06") == "ERR status the proposal's status is pending"
    send_all("ann", ["WITHDRAW reading", "MOVE reading 2027-06"])
    expect report("ann", "CHECK reading") == []
    expect send("ann", "SUBMIT reading") == "OK total=97227.22"
    send_all("fay", ["AWARD ann/reading"])
    for first in ["2027-07", "2027-06", "2199-12"] {
      expect send("ann", "MOVE reading {first}") == "ERR status the proposal's status is awarded"
    }
  })
}

test "a draft can be moved to either end of the calendar, and only by its writer" {
  with_office(() => {
    send_all("ann", ["NEW far ford 2027-01 2036-12", "EXPENSE far audit other 2036-12 2036-12 100"])
    before = report("ann", "SHOW far")
    for (user, request, reply) in [
      ("ann", "MOVE far 2190-02", "ERR bad expected a period that ends by 2199-12"),
      ("ann", "MOVE far 1999-12", "ERR bad expected a month"),
      ("ann", "MOVE far 2027-13", "ERR bad expected a month"),
      ("ann", "MOVE ann/far 2028-01", "ERR bad expected a name"),
      ("ann", "MOVE far", "ERR usage MOVE proposal first-month"),
      ("fay", "MOVE far 2028-01", "ERR missing there's no such proposal"),
      ("fay", "MOVE far 2190-02", "ERR missing there's no such proposal"),
    ] {
      expect send(user, request).starts_with(reply)
    }

    expect report("ann", "SHOW far") == before
    send_all("ann", ["MOVE far 2000-01", "MOVE far 2190-01"])
    expect report("ann", "SHOW far")[1]
      == "expense label=audit category=other first=2199-12 last=2199-12 monthly=100.00"
    expect send("ann", "SUBMIT far") == "OK total=110.00"
  })
}

test "an amendment of a grant that's under way keeps its start" {
  with_clinic(() => {
    send_all("ann", extension)
    before = report("ann", "SHOW c2")
    for first in ["2026-12", "2027-02", "2027-10", "2030-01"] {
      expect send("ann", "MOVE c2 {first}") == "ERR locked the months before 2027-10 are closed"
    }

    expect send("ann", "MOVE c2 2199-12").starts_with("ERR bad")
    expect send("ann", "MOVE c2 2027-01") == "OK"
    expect report("ann", "SHOW c2") == before
  })
}

test "an amendment from its award's first month can put off the start, but not bring it forward" {
  with_clinic(() => {
    send_all("ann", ["AMEND clinic c2 2027-01", "CEILING c2 none"])
    before = report("ann", "SHOW c2")
    send_all("ann", ["MOVE c2 2027-07", "MOVE c2 2027-01"])
    expect send("ann", "MOVE c2 2026-12") == "ERR locked the months before 2027-01 are closed"
    expect report("ann", "SHOW c2") == before

    // It's still at the award's rates, with all twelve months after Maya's raise.
    send_all("ann", ["MOVE c2 2027-07"])
    expect send("ann", "SUBMIT c2") == "OK total=57585.00"
    expect report("ann", "SHOW c2")[0]
      .ends_with("first=2027-07 last=2028-06 ceiling=none amends=ann/clinic from=2027-01")

    // The award keeps the months that are given up until the amendment takes its place.
    propose("bo", "spring", "2027-01 2027-06", "100")
    expect send("fay", "AWARD bo/spring").starts_with("ERR overcommitted person=maya month=2027-01")
    send_all("fay", ["AWARD ann/c2", "AWARD bo/spring"])
  })
}
