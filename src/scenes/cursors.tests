// Reading a report a page at a time: FETCH and CLOSE.
import server/scenarios
import ../main { with_server }
import ./client { send, send_all }
import ./office { hire_a_hundred, with_office }

with scenarios

test "a cursor belongs to its connection, and keeps the rows that it was opened with" {
  with_server(() => {
    expect send("fay", "PERSON maya 60000 25 3 2027-07") == "OK"
    expect send("fay", "PERSON lee 48000.5 0 0 2028-01") == "OK"
    expect send("ann", "PEOPLE") == "OK cursor=1 rows=2"
    expect send("ann", "FETCH 1 1") == """
      ROW person name=lee salary=48000.50 benefits=0.00 raise=0.00 next_raise=2028-01
      OK left=1
      """
    expect send("bo", "FETCH 1") == "ERR missing there's no such cursor"

    expect send("fay", "PERSON maya 70000 25 3 2027-07") == "OK"
    expect send("ann", "FETCH 1") == """
      ROW person name=maya salary=60000.00 benefits=25.00 raise=3.00 next_raise=2027-07
      OK left=0
      """
    expect send("ann", "CLOSE 1") == "ERR missing there's no such cursor"
    expect send("ann", "PEOPLE\nCLOSE 2") == "OK cursor=2 rows=2\nOK"
  })
}

test "a page has 100 rows unless it says, and even an empty cursor stays open until it's fetched" {
  with_office(() => {
    send_all("fay", ["PERSON star 100000000 0 0.01 2028-01"])
    hire_a_hundred()
    expect send("bo", "PEOPLE") == "OK cursor=1 rows=103"
    for size in [0, 1_001] {
      expect send("bo", "FETCH 1 {size}") == "ERR bad expected from 1 to 1000 rows"
    }

    for (size, end) in [(100, "OK left=3"), (3, "OK left=0")] {
      page = send("bo", "FETCH 1")
      lines = page.lines()
      expect lines[..size].all(line => line.starts_with("ROW person ")) and lines[size..] == [end]
    }

    expect send("bo", "CONFLICTS 2027-01 2027-12") == "OK cursor=2 rows=0"
    expect send("bo", "FETCH 2") == "OK left=0"
    expect send("bo", "FETCH 2") == "ERR missing there's no such cursor"
  })
}
