// README.md's examples have to run as they're shown.
import server/scenarios
import ../main { with_fresh_server }
import ./client { send }

with scenarios

const readme: [u8] = embed "../../README.md"

data Exchange { user: Text, request: Text, reply: List<Text> = [] }

// An example's lines are indented. Each request follows its user's prompt, and its reply comes
// next.
fn exchanges_in(text: Str) -> List<Exchange> {
  var exchanges = List<Exchange>()
  for line in text.lines() {
    shown = line.strip_prefix("    ") else continue
    if shown.cut_text("> ") is (user, some(request)) {
      exchanges.push(Exchange { user, request })
    } else if shown.cut(' ').0 is "OK" | "ERR" | "ROW" {
      exchanges[exchanges.size - 1].reply.push(shown)
    }
  }

  exchanges
}

test "the examples in README.md run in order on one new server" {
  text = readme.utf8_lossy()
  tokens = text.words().first_where(word => word.starts_with("TOKENS=")) else panic("it sets them")
  exchanges = exchanges_in(text)
  expect not exchanges.is_empty()
  with_fresh_server(tokens, () => {
    for each in exchanges {
      expect send(each.user, each.request) == each.reply.join("\n")
    }
  })
}
