// Setting people's pay and funders' terms: PERSON and FUNDER.
import server/scenarios
import ../main { with_server }
import ./client { report, restart, send, send_all }
import ./office { with_office }

with scenarios

test "only finance staff can set pay" {
  with_server(() => {
    expect send("ann", "PERSON maya 60000 25 3 2027-07")
      == "ERR forbidden only finance staff can do that"
    expect send("fay", "PERSON maya 60000 25 3 2027-07") == "OK"
  })
}

test "finance staff set each funder's overhead rate and exclusions" {
  with_server(() => {
    expect send("ann", "FUNDER ford 99").starts_with("ERR forbidden")
    expect send("fay", "FUNDER ford 10 snacks").starts_with("ERR bad expected one of salary, ")
    expect send("fay", "FUNDER ford 12.5 equipment travel equipment") == "OK"
    expect send("fay", "FUNDER city 0") == "OK"
    expect report("ann", "FUNDERS") == [
      "funder name=city overhead=0.00 excluded=",
      "funder name=ford overhead=12.50 excluded=travel,equipment",
    ]
  })
}

test "changing a funder's rate keeps its exclusions" {
  with_office(() => {
    send_all("fay", ["FUNDER ford 12"])
    restart()
    expect report("ann", "FUNDERS") == ["funder name=ford overhead=12.00 excluded=equipment"]
    send_all("ann", ["NEW v ford 2027-01 2027-12", "EXPENSE v van equipment 2027-05 2027-05 20000"])
    expect send("ann", "SUBMIT v") == "OK total=20000.00"
  })
}

test "categories replace a funder's exclusions, and `none` by itself clears them" {
  with_office(() => {
    send_all("fay", ["FUNDER ford 12 travel"])
    for words in ["none travel", "travel none", "none none", "NONE"] {
      expect send("fay", "FUNDER ford 15 {words}").starts_with("ERR bad ")
    }

    expect report("ann", "FUNDERS") == ["funder name=ford overhead=12.00 excluded=travel"]
    send_all("fay", ["FUNDER ford 10 none", "FUNDER gates 8"])
    restart()
    expect report("ann", "FUNDERS")
      == ["funder name=ford overhead=10.00 excluded=", "funder name=gates overhead=8.00 excluded="]
  })
}
