// Who could be overcommitted: CONFLICTS and CHECK.
import server/scenarios
import ./client { report, send, send_all }
import ./office { propose, with_office }

with scenarios

test "conflicts are the months in which pending proposals could take more than all of someone" {
  with_office(() => {
    propose("ann", "won", "2027-01 2027-12", "50")
    send_all("fay", ["AWARD ann/won"])
    propose("ann", "exact", "2027-06 2028-01", "50")
    expect report("bo", "CONFLICTS 2027-01 2036-12") == []

    propose("bo", "more", "2027-12 2028-11", "50.01")
    december = "conflict person=maya month=2027-12 awarded=50.00 pending=100.01 total=150.01"
      + " proposals=ann/exact,ann/won,bo/more"
    january = "conflict person=maya month=2028-01 awarded=0.00 pending=100.01 total=100.01"
      + " proposals=ann/exact,bo/more"
    expect report("bo", "CONFLICTS 2027-01 2036-12") == [december, january]
    expect report("bo", "CONFLICTS 2028-01 2028-01 maya") == [january]
    expect report("bo", "CONFLICTS 2027-01 2036-12 lee") == []
    expect send("bo", "CONFLICTS 2027-01 2036-12 nobody") == "ERR missing there's no such person"

    send_all("fay", ["DECLINE bo/more"])
    expect report("bo", "CONFLICTS 2027-01 2036-12") == []
  })
}

test "a writer can check a draft before submitting it, and nobody else sees it counted" {
  with_office(() => {
    propose("bo", "a", "2027-01 2027-02", "60")
    propose("bo", "b", "2027-01 2027-01", "60")
    send_all("ann", ["NEW mine ford 2027-01 2027-12", "EFFORT mine maya 2027-02 2027-12 41"])
    expect report("ann", "CHECK mine") == [
      "conflict person=maya month=2027-02 awarded=0.00 pending=101.00 total=101.00 proposals=ann/mine,bo/a",
    ]
    expect report("ann", "CHECK mine 2026-01 2028-12 maya") == report("ann", "CHECK mine")
    expect report("ann", "CHECK mine 2027-01 2027-12 lee") == []
    expect send("ann", "CHECK mine 2027-01 2027-12 nobody") == "ERR missing there's no such person"
    expect send("bo", "CHECK ann/mine 2027-01 2027-12 maya")
      == "ERR missing there's no such proposal"
    expect report("bo", "CHECK a") == [
      "conflict person=maya month=2027-01 awarded=0.00 pending=120.00 total=120.00 proposals=bo/a,bo/b",
    ]
  })
}
