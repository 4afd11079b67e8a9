// Finding the most effort that fits a ceiling: SOLVE.
import server/scenarios
import ./client { report, send, send_all }
import ./office { propose, reading_draft, with_office }

with scenarios

test "the effort that's solved for fills the ceiling, and the draft is left to its writer" {
  with_office(() => {
    send_all("ann", reading_draft)
    solve = "SOLVE reading lee 2027-04 2028-03"
    expect send("ann", solve) == "ERR missing there's no such ceiling"

    // A year of Lee costs 48,000 * 1.2 * 1.1 = 63,360, and 15,599.46 is left.
    send_all("ann", ["CEILING reading 100000"])
    expect send("ann", solve) == "OK effort=24.62 total=99999.77 free=100.00"
    expect report("ann", "BUDGET reading")[2].ends_with("total=84400.54")
    send_all("ann", ["EFFORT reading lee 2027-04 2028-03 24.62"])
    expect report("ann", "BUDGET reading")[2].ends_with("total=99999.77")
    expect send("ann", solve) == "OK effort=24.62 total=99999.77 free=100.00"

    send_all("ann", ["CEILING reading 1000000"])
    expect send("ann", solve) == "OK effort=100.00 total=147760.54 free=100.00"
    send_all("ann", ["CEILING reading 84400.54"])
    expect send("ann", solve) == "OK effort=0.00 total=84400.54 free=100.00"
    send_all("ann", ["CEILING reading 84400.53"])
    expect send("ann", solve) == "ERR ceiling total=84400.54 ceiling=84400.53"
  })
}

test "solving says how much of the person's time awards have left" {
  with_office(() => {
    propose("bo", "won", "2027-12 2028-06", "70")
    propose("bo", "hoped", "2027-01 2027-12", "20")
    send_all("fay", ["AWARD bo/won"])
    send_all("ann", ["NEW a ford 2027-01 2027-12", "CEILING a 1000000"])
    expect send("ann", "SOLVE a maya 2027-01 2027-12")
      == "OK effort=100.00 total=83737.50 free=30.00"
    expect send("ann", "SOLVE a maya 2027-01 2027-11").ends_with("free=100.00")
  })
}
