type Few = Int where 1 <= it <= 3
type Step = open(rows: List<Text>) | fetch(which: Size, size: Few) | close(which: Size)

// The user has room for just this many more bytes.
fn expect_room(user: Name, bytes: Size) {
  expect Quota.reserve(user, bytes + 1) is none
  expect Quota.reserve(user, bytes) is not none
}

test "a user's room is taken by just their open cursors and their unsent rows" (steps: List<Step>)
    with Quota = Ledger() {
  var cursors = Cursors(), open = List<(Int, Int)>()  // Each cursor's id and bytes.
  for step in steps {
    match step {
      :open(rows) => if open.size < max_cursors {
        open.push((cursors.open("ann", rows), rows.sum(row => row.size)))
      }
      :close(which) => if not open.is_empty() { cursors.close(open.remove(which % open.size).0) }
      :fetch(which, size) => if not open.is_empty() {
        // The page is sent by the end of this block. Rows of an open cursor don't count twice.
        page = cursors.fetch(open[which % open.size].0, size)
        var unsent = 0
        if page.rows_left == 0 {
          _ = open.remove(which % open.size)
          unsent = page.rows.sum(row => row.size)
        }

        expect_room("ann", quota.max_bytes_per_user - open.sum(each => each.1) - unsent)
      }
    }

    expect_room("ann", quota.max_bytes_per_user - open.sum(each => each.1))
  }
}
