// Making an award and taking it back: AWARD and REVOKE.
import server/scenarios
import ../samples { Salary }
import ../units { Amount, Effort, Rate, two_places }
import ./client { restart, send, send_all, status_of, totals }
import ./office { propose, reading_draft, with_office }

with scenarios

test "awards can fill a person's time, but not pass it, even for one month" {
  with_office(() => {
    propose("ann", "a", "2027-01 2027-12", "60")
    propose("bo", "fits", "2027-07 2028-06", "40")
    propose("bo", "over", "2027-12 2028-11", "0.01")
    propose("bo", "later", "2028-07 2029-06", "100")
    expect send("ann", "AWARD ann/a").starts_with("ERR forbidden")
    send_all("fay", ["AWARD ann/a", "AWARD bo/fits", "AWARD bo/later"])
    expect send("fay", "AWARD bo/over")
      == "ERR overcommitted person=maya month=2027-12 awarded=100.00 wanted=0.01"

    send_all("fay", ["REVOKE ann/a"])
    expect send("fay", "AWARD bo/over").starts_with("ERR overcommitted person=maya month=2028-07")
    send_all("fay", ["REVOKE bo/later", "AWARD bo/over"])
  })
}

test "an award can't be repeated, edited or withdrawn" {
  with_office(() => {
    propose("ann", "a", "2027-01 2027-12", "10")
    expect send("fay", "REVOKE ann/a") == "ERR status the proposal's status is pending"
    expect send("fay", "AWARD ann/a") == "OK"
    for (user, request) in [
      ("fay", "AWARD ann/a"),
      ("fay", "DECLINE ann/a"),
      ("ann", "WITHDRAW a"),
      ("ann", "DELETE a"),
      ("ann", "EFFORT a maya 2027-01 2027-12 100"),
    ] {
      expect send(user, request) == "ERR status the proposal's status is awarded"
    }
  })
}

test "overhead on a category that has been excluded since has to go before the award" {
  with_office(() => {
    send_all("ann", reading_draft + ["SUBMIT reading"])
    propose("bo", "no-supplies", "2027-01 2027-12", "10")
    send_all("fay", ["FUNDER ford 10 equipment supplies", "AWARD bo/no-supplies"])
    expect send("fay", "AWARD ann/reading")
      == "ERR stale this charges overhead on supplies, which the funder now excludes"
    expect send("ann", "WITHDRAW reading") == "OK"
    expect send("ann", "SUBMIT reading") == "OK total=84340.54"
    expect send("fay", "AWARD ann/reading") == "OK"
  })
}

test "`stale` names the first category at fault, whatever order FUNDER gave them in" {
  with_office(() => {
    send_all("ann", [
      "NEW s ford 2027-01 2027-12",
      "EXPENSE s rent other 2027-01 2027-12 500",
      "EXPENSE s trip travel 2027-06 2027-06 1000",
    ])
    expect send("ann", "SUBMIT s") == "OK total=7700.00"
    for (excluded, named) in [("other travel", "travel"), ("other", "other")] {
      send_all("fay", ["FUNDER ford 10 {excluded}"])
      expect send("fay", "AWARD ann/s")
        == "ERR stale this charges overhead on {named}, which the funder now excludes"
    }
  })
}

// ## Awards that name a total

// Ann submits `reading` at 8,373.75, and then again with nine times as much of Maya's time.
fn submit_and_enlarge() {
  send_all("ann", ["NEW reading ford 2027-01 2027-12", "EFFORT reading maya 2027-01 2027-12 10"])
  expect send("ann", "SUBMIT reading") == "OK total=8373.75"
  send_all("ann", ["WITHDRAW reading", "EFFORT reading maya 2027-01 2027-12 90"])
  expect send("ann", "SUBMIT reading") == "OK total=75363.75"
}

test "a budget isn't awarded if its total differs from the one that finance names" {
  with_office(() => {
    submit_and_enlarge()
    for total in ["8373.75", "75363.74", "75363.76"] {
      expect send("fay", "AWARD ann/reading {total}")
        == "ERR mismatch total=75363.75 expected={total}"
    }

    expect status_of("fay", "ann/reading") == "pending"
  })
}

test "the total to name is the one that was submitted, whatever has happened to pay since" {
  with_office(() => {
    submit_and_enlarge()
    send_all("fay", ["PERSON maya 72000 25 3 2028-07"])
    expect send("fay", "AWARD ann/reading 89100") == "ERR mismatch total=75363.75 expected=89100.00"
    expect send("fay", "AWARD ann/reading 75363.75") == "OK"

    restart()
    expect status_of("fay", "ann/reading") == "awarded"
    expect send("fay", "AWARD ann/reading 1") == "ERR status the proposal's status is awarded"
  })
}

test "a mismatch comes after forbidden, missing and status, and before overcommitted and stale" {
  with_office(() => {
    submit_and_enlarge()
    send_all("fay", ["PERSON maya 72000 25 3 2028-07", "AWARD ann/reading 75363.75"])
    send_all("ann", ["NEW youth ford 2027-01 2027-12", "EFFORT youth maya 2027-01 2027-12 20"])
    for request in ["AWARD ann/youth 19800", "AWARD ann/youth 1", "AWARD ann/nothing 1"] {
      expect send("fay", request) == "ERR missing there's no such proposal"
    }

    send_all("fay", ["NEW own ford 2027-01 2027-12"])
    expect send("fay", "AWARD own 1") == "ERR status the proposal's status is draft"

    mismatch = "ERR mismatch total=19800.00 expected=19000.00"
    expect send("ann", "SUBMIT youth") == "OK total=19800.00"
    expect send("fay", "AWARD ann/youth 19000") == mismatch
    expect send("fay", "AWARD ann/youth 19800")
      == "ERR overcommitted person=maya month=2027-01 awarded=90.00 wanted=20.00"

    send_all("fay", ["FUNDER ford 10 equipment benefits"])
    expect send("fay", "AWARD ann/youth 19000") == mismatch
    expect send("fay", "AWARD ann/youth 19800.0")
      == "ERR stale this charges overhead on benefits, which the funder now excludes"
    expect send("ann", "AWARD ann/youth 19000") == "ERR forbidden only finance staff can do that"
  })
}

test "a malformed total awards nothing" {
  with_office(() => {
    send_all("fay", ["PERSON maya 72000 25 3 2028-07"])
    propose("ann", "youth", "2027-01 2027-12", "20")
    for total in ["19800.001", "-1", "none", "19,800", "99999999999999999999"] {
      expect send("fay", "AWARD ann/youth {total}")
        == "ERR bad expected a number with up to two decimal places"
    }

    expect send("fay", "AWARD ann/youth 19800 1") == "ERR usage AWARD writer/proposal [total]"
    expect status_of("fay", "ann/youth") == "pending"
  })
}

test "a total can be 0, or above the highest ceiling" {
  with_office(() => {
    send_all("ann", ["NEW empty ford 2027-01 2027-12"])
    expect send("ann", "SUBMIT empty") == "OK total=0.00"
    expect send("fay", "AWARD ann/empty 0.01") == "ERR mismatch total=0.00 expected=0.01"
    send_all("fay", ["AWARD ann/empty 0", "REVOKE ann/empty", "AWARD ann/empty"])

    send_all("fay", ["FUNDER big 200"])
    send_all("ann", ["NEW huge big 2027-01 2036-12"])
    for i in 1..=28 {
      send_all("ann", ["EXPENSE huge e{i} other 2027-01 2036-12 100000000"])
    }

    expect send("ann", "SUBMIT huge") == "OK total=1008000000000.00"
    expect send("fay", "AWARD ann/huge 0") == "ERR mismatch total=1008000000000.00 expected=0.00"
    expect send("fay", "AWARD ann/huge 1008000000000") == "OK"
  })
}

test "a resubmission that costs exactly the same is awarded" {
  with_office(() => {
    propose("ann", "a", "2027-01 2027-02", "10")
    was_read = totals("fay", "ann/a")[1]
    _ = resubmit(["EFFORT a maya 2027-01 2027-01 20", "EFFORT a maya 2027-02 2027-02 0"])
    expect send("fay", "AWARD ann/a {was_read}") == "OK"
  })
}

// What can happen to a pending proposal between finance's reading it and awarding it.
type Interlude =
  | resubmit
  | change_effort(Effort)
  | change_expense(Amount)
  | change_pay(Salary)
  | change_overhead(Rate)

type Interludes = List<Interlude> where it.size <= 6

// Withdraws `a`, edits it and submits it again. Returns the total that SUBMIT gives.
fn resubmit(edits: List<Text>) -> Text {
  send_all("ann", ["WITHDRAW a"] + edits)
  send("ann", "SUBMIT a").strip_prefix("OK total=") else panic("it has no ceiling")
}

test "whatever has happened since finance read a total, only that total is awarded" (
  interludes: Interludes,
) {
  with_office(() => {
    propose("ann", "a", "2027-01 2027-12", "10")
    was_read = totals("fay", "ann/a")[1]
    var sent = copy was_read
    for interlude in interludes {
      match interlude {
        :resubmit => sent = resubmit([])
        :change_effort(effort) =>
          sent = resubmit(["EFFORT a maya 2027-01 2027-12 {two_places(effort)}"])
        :change_expense(amount) =>
          sent = resubmit(["EXPENSE a van equipment 2027-01 2027-01 {two_places(amount)}"])
        :change_pay(salary) => send_all("fay", ["PERSON maya {two_places(salary)} 25 3 2027-07"])
        :change_overhead(rate) => send_all("fay", ["FUNDER ford {two_places(rate)} equipment"])
      }
    }

    if sent != was_read {
      expect send("fay", "AWARD ann/a {was_read}")
        == "ERR mismatch total={sent} expected={was_read}"
    }

    expect send("fay", "AWARD ann/a {sent}") == "OK"
    expect status_of("fay", "ann/a") == "awarded"
    expect totals("fay", "ann/a")[1] == sent
  })
}
