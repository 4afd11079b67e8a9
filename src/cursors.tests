import ./quota { Ledger }

test "pages of any size give each row once, in order" (rows: List<Text>, size: PageSize)
    with Quota = Ledger() {
  var cursors = Cursors(), seen = List<Text>()
  id = cursors.open("ann", rows)
  loop {
    page = cursors.fetch(id, size)
    expect page.rows.size == min(size, rows.size - seen.size)
    seen.extend(page.rows)
    expect page.rows_left == rows.size - seen.size
    if page.rows_left == 0 { break }
  }

  expect seen == rows
  expect cursors.fetch(id, size) fails :missing(_)
}

test "closing a cursor makes room for another" with Quota = Ledger() {
  var cursors = Cursors()
  for id in 1..=8 { expect cursors.open("ann", ["row"]) == id }
  expect cursors.open("ann", ["row"]) fails :full(_)
  cursors.close(3)
  expect cursors.open("ann", ["row"]) == 9
}

// ## A user's room

test "a cursor gives its room back when it's closed, read to the end or left behind" {
  with Quota = Ledger() {
    whole_quota: List<Text> = ["x".repeat(quota.max_bytes_per_user)]
    var first = Cursors(), second = Cursors()
    id = first.open("ann", whole_quota)
    expect second.open("ann", ["row"]) fails :full(_)
    expect second.open("bo", ["row"]) succeeds

    match each(0..3) {
      0 => first.close(id)
      1 => _ = first.fetch(id, 1)
      else => first = Cursors()
    }

    expect second.open("ann", whole_quota) succeeds
  }
}

type Few = Int where 1 <= it <= 3
type Step = open(rows: List<Text>) | fetch(which: Size, size: Few) | close(which: Size)

// The user has room for just this many more bytes.
fn expect_room(user: Name, bytes: Size) {
  expect Quota.reserve(user, bytes + 1) is none
  expect Quota.reserve(user, bytes) is not none
}

test "a user's room is taken by just their open cursors and their unsent rows" (steps: List<Step>)
    with Quota = Ledger() {
  var cursors = Cursors(), open = List<(Int, Int)>()  // Each cursor's id and bytes.
  for step in steps {
    match step {
      :open(rows) => if open.size < max_cursors {
        open.push((cursors.open("ann", rows), rows.sum(row => row.size)))
      }
      :close(which) => if not open.is_empty() { cursors.close(open.remove(which % open.size).0) }
      :fetch(which, size) => if not open.is_empty() {
        // The page is sent by the end of this block. Rows of an open cursor don't count twice.
        page = cursors.fetch(open[which % open.size].0, size)
        var unsent = 0
        if page.rows_left == 0 {
          _ = open.remove(which % open.size)
          unsent = page.rows.sum(row => row.size)
        }

        expect_room("ann", quota.max_bytes_per_user - open.sum(each => each.1) - unsent)
      }
    }

    expect_room("ann", quota.max_bytes_per_user - open.sum(each => each.1))
  }
}
