// Sending a proposal and taking it back: SUBMIT, WITHDRAW and DECLINE.
import server/scenarios
import ./client { report, send, send_all }
import ./office { reading_draft, with_office }

with scenarios

test "a submitted proposal is seen by everyone, and its budget stays as it was sent" {
  with_office(() => {
    send_all("ann", reading_draft)
    sent = report("ann", "BUDGET reading months")
    expect send("ann", "SUBMIT reading") == "OK total=84400.54"
    send_all("fay", ["PERSON maya 90000 30 5 2027-01", "FUNDER ford 50 none"])
    for request in [
      "EFFORT reading maya 2027-04 2027-04 1",
      "DROP reading van",
      "CEILING reading 1",
      "DELETE reading",
      "SUBMIT reading",
    ] {
      expect send("ann", request) == "ERR status the proposal's status is pending"
    }

    expect report("bo", "BUDGET ann/reading months") == sent
    expect report("bo", "PROPOSALS")[0].starts_with("proposal id=ann/reading status=pending")
  })
}

test "a proposal that's withdrawn or declined is its writer's draft again" {
  (user, request) = each(("ann", "WITHDRAW reading"), ("fay", "DECLINE ann/reading"))
  with_office(() => {
    send_all("ann", reading_draft + ["SUBMIT reading"])
    expect send("bo", "DECLINE ann/reading").starts_with("ERR forbidden")
    expect send("bo", "WITHDRAW reading").starts_with("ERR missing")
    expect send(user, request) == "OK"
    expect report("bo", "PROPOSALS") == []
    expect send("ann", "WITHDRAW reading") == "ERR status the proposal's status is draft"
    expect send("ann", "DROP reading van") == "OK"
  })
}

test "a proposal can't be submitted over its ceiling" {
  with_office(() => {
    send_all("ann", reading_draft + ["CEILING reading 84400.53"])
    expect send("ann", "SUBMIT reading") == "ERR ceiling total=84400.54 ceiling=84400.53"
    send_all("ann", ["CEILING reading 84400.54", "SUBMIT reading"])
  })
}
