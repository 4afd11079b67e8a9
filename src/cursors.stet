// A session's open cursors. Each holds the rows of one report as they were when it was opened, so
// its pages agree with each other whatever changes meanwhile.
import ./quota { Quota, Reservation }
import ./rejection { Rejection }
import ./units { Name }

const max_cursors = 8

pub type PageSize = Int where 1 <= it <= 1_000

// A page's rows count toward its user's quota until they're sent. An open cursor has room for all
// of its rows, so only the last page needs `room` of its own.
pub unique type Page { pub rows: List<Text>, pub rows_left: Size, pub room: Reservation? = none }

unique type Cursor { rows: List<Text>, room: Reservation, position: Size = 0 }
  where position <= rows.size

// Ids count from 1, and a session never reuses one.
pub unique type Cursors { by_id: Map<Int, Cursor> = Map(), last_id: Int = 0 }

pub fn Cursors.new() -> Cursors { Cursors {} }

pub fn Cursors.open(edit self, user: Name, take rows: List<Text>) -> Int {
  if @by_id.size >= max_cursors { fail Rejection.full("cursors") }
  room = Quota.reserve(user, rows.sum(row => row.size)) else fail Rejection.full("cursors")
  @last_id += 1
  @by_id[@last_id] = Cursor { rows, room }
  @last_id
}

// A cursor closes when it has given its last page.
pub fn Cursors.fetch(edit self, id: Int, size: PageSize) -> Page {
  edit cursor = @by_id.get(id) else fail Rejection.missing("cursor")
  rows = copy cursor.rows[cursor.position..].first_items(size)
  cursor.position += rows.size
  rows_left = cursor.rows.size - cursor.position
  if rows_left > 0 { return Page { rows, rows_left } }

  Cursor { room, .. } = @by_id.swap_remove(id) else panic("it was just read")
  Quota.shrink(room, rows.sum(row => row.size))
  Page { rows, rows_left, room }
}

pub fn Cursors.close(edit self, id: Int) {
  if @by_id.swap_remove(id) is none { fail Rejection.missing("cursor") }
}
