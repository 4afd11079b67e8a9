// Writing a draft: NEW, EFFORT, EXPENSE, DROP, CEILING and DELETE.
import server/scenarios
import ./client { report, send, send_all, sign_in }
import ./office { with_office }

with scenarios

test "a writer builds a draft, and finds it again in their next session" {
  with_office(() => {
    send_all("ann", [
      "NEW reading ford 2027-04 2028-09",
      "EFFORT reading maya 2027-04 2028-09 50",
      "EFFORT reading maya 2027-08 2027-08 0",
      "EFFORT reading maya 2028-04 2028-09 12.5",
      "EXPENSE reading books supplies 2027-04 2028-09 1",
      "EXPENSE reading trip travel 2027-05 2027-05 900",
      "EXPENSE reading books supplies 2027-04 2028-03 100",
      "DROP reading trip",
      "CEILING reading 90000",
      "QUIT",
    ])
    sign_in("later", "ann")
    expect report("later", "SHOW reading") == [
      "proposal id=ann/reading status=draft funder=ford first=2027-04 last=2028-09 ceiling=90000.00",
      "effort person=maya first=2027-04 last=2027-07 effort=50.00",
      "effort person=maya first=2027-09 last=2028-03 effort=50.00",
      "effort person=maya first=2028-04 last=2028-09 effort=12.50",
      "expense label=books category=supplies first=2027-04 last=2028-03 monthly=100.00",
    ]
    expect send("later", "CEILING reading none") == "OK"
    expect report("later", "PROPOSALS")[0].ends_with("ceiling=none")
    expect send("later", "DELETE reading") == "OK"
    expect report("later", "PROPOSALS") == []
  })
}

test "an edit that makes no sense is rejected, and leaves the draft as it was" {
  with_office(() => {
    send_all("ann", ["NEW a ford 2027-01 2027-12"])
    before = report("ann", "SHOW a")
    for (request, reply) in [
      ("NEW a ford 2027-01 2027-06", "ERR exists"),
      ("NEW b nobody 2027-01 2027-06", "ERR missing there's no such funder"),
      ("NEW b ford 2027-02 2027-01", "ERR bad expected a first and a last month"),
      ("NEW b ford 2027-01 2037-01", "ERR bad expected a first and a last month"),
      ("EFFORT a nobody 2027-01 2027-12 5", "ERR missing there's no such person"),
      ("EFFORT b maya 2027-01 2027-12 5", "ERR missing there's no such proposal"),
      ("EFFORT a maya 2027-01 2027-12 100.01", "ERR bad expected an effort"),
      ("EFFORT a maya 2027-01 2028-01 5", "ERR bad expected months within"),
      ("EXPENSE a x salary 2027-01 2027-01 5", "ERR bad expected a category other than"),
      ("EXPENSE a x benefits 2027-01 2027-01 5", "ERR bad expected a category other than"),
      ("DROP a x", "ERR missing there's no such expense"),
    ] {
      expect send("ann", request).starts_with(reply)
    }

    expect report("ann", "SHOW a") == before
  })
}
