// A session's open cursors. Each holds the rows of one report as they were when it was opened, so
// its pages agree with each other whatever changes meanwhile.
import ./rejection { Rejection }

const max_cursors = 8

pub type PageSize = Int where 1 <= it <= 1_000

pub data Page { rows: List<Text>, rows_left: Size }

type Cursor { rows: List<Text>, position: Size = 0 } where position <= rows.size

// Ids count from 1, and a session never reuses one.
pub type Cursors { by_id: Map<Int, Cursor> = Map(), last_id: Int = 0 }

pub fn Cursors.new() -> Cursors { Cursors {} }

pub fn Cursors.open(edit self, take rows: List<Text>) -> Int {
  if @by_id.size >= max_cursors { fail Rejection.full("cursors") }
  @last_id += 1
  @by_id[@last_id] = Cursor { rows }
  @last_id
}

// A cursor closes when it has given its last page.
pub fn Cursors.fetch(edit self, id: Int, size: PageSize) -> Page {
  edit cursor = @by_id.get(id) else fail Rejection.missing("cursor")
  rows = copy cursor.rows[cursor.position..].first_items(size)
  cursor.position += rows.size
  rows_left = cursor.rows.size - cursor.position
  if rows_left == 0 { @close(id) }
  Page { rows, rows_left }
}

pub fn Cursors.close(edit self, id: Int) {
  if @by_id.swap_remove(id) is none { fail Rejection.missing("cursor") }
}

test "pages of any size give each row once, in order" (rows: List<Text>, size: PageSize) {
  var cursors = Cursors(), seen = List<Text>()
  id = cursors.open(rows)
  loop {
    page = cursors.fetch(id, size)
    expect page.rows.size == min(size, rows.size - seen.size)
    seen.extend(page.rows)
    expect page.rows_left == rows.size - seen.size
    if page.rows_left == 0 { break }
  }

  expect seen == rows
  expect cursors.fetch(id, size) fails :missing(_)
}

test "closing a cursor makes room for another" {
  var cursors = Cursors()
  for id in 1..=8 { expect cursors.open(["row"]) == id }
  expect cursors.open(["row"]) fails :full(_)
  cursors.close(3)
  expect cursors.open(["row"]) == 9
}
