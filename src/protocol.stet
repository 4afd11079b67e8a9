// Parses a line into a request. README.md describes the commands.
import ./calendar { Month }
import ./cursors { PageSize }
import ./funder { Category, Funder }
import ./pay { Pay }
import ./rejection { Rejection }
import ./units { Amount, Name, Rate }

pub type Request =
  | finance(FinanceCommand)
  | open_cursor(Report)
  | fetch(cursor: Int, size: PageSize)
  | close_cursor(cursor: Int)
  | quit

// The changes that only finance staff may make.
pub type FinanceCommand = set_person(name: Name, pay: Pay) | set_funder(name: Name, funder: Funder)

pub type Report = people | funders

const default_page_size = 100

const forms: List<Text> = [
  "PERSON name salary benefits% raise% next-raise-month",
  "FUNDER name overhead% [excluded-category...]",
  "PEOPLE",
  "FUNDERS",
  "FETCH cursor [rows]",
  "CLOSE cursor",
  "QUIT",
]

// Returns the token in a LOGIN line, or none for any other line.
pub fn parse_login(line: [u8]) -> Text? {
  [verb, token] = (try line.utf8()).words().list() else return none
  if verb.upper_ascii() == "LOGIN" { token } else { none }
}

pub fn parse(line: [u8]) -> Request {
  words = (line.utf8() else fail Rejection.unknown).words().list()
  verb = (words.first() else fail Rejection.unknown).upper_ascii()
  match (verb[..], words[1..]) {
    ("PERSON", [name, salary, benefits, raise, next_raise]) => {
      pay = Pay {
        salary: parse_amount(salary),
        benefits: parse_rate(benefits),
        raise: parse_rate(raise),
        next_raise: parse_month(next_raise),
      }

      :finance(:set_person(parse_name(name), pay))
    }
    ("FUNDER", [name, overhead, ..]) => {
      named = words[3..].map(word => parse_category(word))
      excluded = Category.all.filter(category => named.has(category))
      :finance(:set_funder(parse_name(name), Funder { overhead: parse_rate(overhead), excluded }))
    }
    ("PEOPLE", []) => :open_cursor(:people)
    ("FUNDERS", []) => :open_cursor(:funders)
    ("FETCH", [cursor]) => :fetch(parse_count(cursor), default_page_size)
    ("FETCH", [cursor, size]) => :fetch(parse_count(cursor), parse_page_size(size))
    ("CLOSE", [cursor]) => :close_cursor(parse_count(cursor))
    ("QUIT", []) => :quit
    else => {
      form = forms.first_where(each => each.cut(' ').0 == verb) else fail Rejection.unknown
      fail Rejection.usage(form)
    }
  }
}

fn parse_name(word: Str) -> Name {
  Name.of(word) else fail Rejection.bad("a name of up to 32 of a-z, 0-9, dot, dash and underscore")
}

fn parse_month(word: Str) -> Month {
  calendar.read_month(word) else fail Rejection.bad("a month from 2000-01 to 2199-12")
}

fn parse_category(word: Str) -> Category {
  Category.from_name(word)
    else fail Rejection.bad("one of {Category.all.map(category => category.name).join(", ")}")
}

fn parse_hundredths(word: Str) -> Int {
  units.read_hundredths(word) else fail Rejection.bad("a number with up to two decimal places")
}

fn parse_amount(word: Str) -> Amount {
  Amount.of(parse_hundredths(word)) else fail Rejection.bad("an amount of up to 100000000")
}

fn parse_rate(word: Str) -> Rate {
  Rate.of(parse_hundredths(word)) else fail Rejection.bad("a rate of up to 200")
}

fn parse_count(word: Str) -> Int {
  word.parse_digits(10) else fail Rejection.bad("a whole number")
}

fn parse_page_size(word: Str) -> PageSize {
  PageSize.of(parse_count(word)) else fail Rejection.bad("from 1 to 1000 rows")
}
