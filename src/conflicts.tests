// lifecycle.tests compares both reports with a plain model.
import ./requests { run, set_up }

test "a CHECK that's too long can be asked for in parts" {
  var state = State.new()
  decade = "2027-01 2036-12"
  set_up(edit state, "fay", "FUNDER ford 10")
  for i in 0..100 { set_up(edit state, "fay", "PERSON p{i} 60000 25 3 2027-07") }

  // Ten pending proposals take all of everyone's time, and a draft wants more.
  names = List.filled_by(10, i => "a-proposal-with-a-long-name-{i}")
  for name in names + ["mine"] {
    set_up(edit state, "ann", "NEW {name} ford {decade}")
    for i in 0..100 { set_up(edit state, "ann", "EFFORT {name} p{i} {decade} 10") }
  }

  for name in names { set_up(edit state, "ann", "SUBMIT {name}") }

  expect run(edit state, "ann", "CHECK mine") fails :long
  expect run(edit state, "ann", "CONFLICTS {decade} p0").size == 0
  expect run(edit state, "ann", "CHECK mine {decade} p0").size == 120
  expect run(edit state, "ann", "CHECK mine 2036-01 2036-12").size == 100 * 12
}
