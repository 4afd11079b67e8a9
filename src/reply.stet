// What the server sends back for one request.
import ./cursors { Page }
import ./quota { Reservation }

// Keep a Reply until its text is sent, since `room` counts its rows toward the user's quota.
pub unique type Reply {
  pub readonly text: Text,  // whole lines, ready to send
  pub readonly ends_session: Bool = false,
  room: Reservation? = none,
}

// A reply of one line.
pub fn Reply.new(take line: Text, ends_session: Bool = false) -> Reply {
  line.push('\n')
  Reply { text: line, ends_session }
}

pub fn Reply.of_page(take page: Page) -> Reply {
  var text = ""
  for row in page.rows { text.add("ROW {row}\n") }
  text.add("OK left={page.rows_left}\n")
  Reply { text, room: page.room }
}
