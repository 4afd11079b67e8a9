// Reading a report a page at a time: FETCH and CLOSE.
import server/scenarios
import ../main { with_server }
import ./client { send }

with scenarios

test "a cursor belongs to its connection, and keeps the rows that it was opened with" {
  with_server(() => {
    expect send("fay", "PERSON maya 60000 25 3 2027-07") == "OK"
    expect send("fay", "PERSON lee 48000.5 0 0 2028-01") == "OK"
    expect send("ann", "PEOPLE") == "OK cursor=1 rows=2"
    expect send("ann", "FETCH 1 1") == """
      ROW person name=lee salary=48000.50 benefits=0.00 raise=0.00 next_raise=2028-01
      OK left=1
      """
    expect send("bo", "FETCH 1") == "ERR missing there's no such cursor"

    expect send("fay", "PERSON maya 70000 25 3 2027-07") == "OK"
    expect send("ann", "FETCH 1") == """
      ROW person name=maya salary=60000.00 benefits=25.00 raise=3.00 next_raise=2027-07
      OK left=0
      """
    expect send("ann", "CLOSE 1") == "ERR missing there's no such cursor"
    expect send("ann", "PEOPLE\nCLOSE 2") == "OK cursor=2 rows=2\nOK"
  })
}
