// Parses a line into a request. README.md describes the commands.
import ./calendar { Month, Period }
import ./cursors { PageSize }
import ./funder { Category }
import ./pay { Pay }
import ./plan { Expense }
import ./proposal { ProposalId }
import ./rejection { Rejection }
import ./units { Amount, Ceiling, Effort, Name, Rate }

pub type Request =
  | write(proposal: Name, command: WriterCommand)
  | finance(FinanceCommand)
  | solve(proposal: Name, person: Name, months: Period)
  | open_cursor(Report)
  | fetch(cursor: Int, size: PageSize)
  | close_cursor(cursor: Int)
  | quit

// The changes that a writer may make to a proposal of their own.
pub type WriterCommand =
  | create(funder: Name, period: Period)
  | amend(award: Name, from: Month, last: Month?)
  | assign(person: Name, months: Period, effort: Effort)
  | set_expense(label: Name, expense: Expense)
  | drop_expense(label: Name)
  | set_ceiling(Ceiling?)
  | move(first: Month)
  | delete
  | submit
  | withdraw

// The changes that only finance staff may make.
pub type FinanceCommand =
  | set_person(name: Name, pay: Pay)
  | set_funder(name: Name, overhead: Rate, excluded: List<Category>?)  // none if it doesn't say
  | decline(ProposalId)
  | award(id: ProposalId, expected_total: Int?)
  | revoke(ProposalId)

pub type Report =
  | people
  | funders
  | proposals
  | plan(ProposalId)
  | budget(ProposalId, View)
  | conflicts(months: Period, person: Name?)
  | check(id: ProposalId, months: Period?, person: Name?)

pub type View = years | months | staff

const default_page_size = 100

const forms: List<Text> = [
  "PERSON name salary benefits% raise% next-raise-month",
  "FUNDER name overhead% [excluded-category...|none]",
  "NEW proposal funder first-month last-month",
  "AMEND award proposal from-month [last-month]",
  "EFFORT proposal person first-month last-month effort%",
  "EXPENSE proposal label category first-month last-month monthly-amount",
  "DROP proposal label",
  "CEILING proposal amount|none",
  "MOVE proposal first-month",
  "DELETE proposal",
  "SOLVE proposal person first-month last-month",
  "SUBMIT proposal",
  "WITHDRAW proposal",
  "DECLINE writer/proposal",
  "AWARD writer/proposal [total]",
  "REVOKE writer/proposal",
  "SHOW proposal",
  "BUDGET proposal [years|months|staff]",
  "CONFLICTS first-month last-month [person]",
  "CHECK proposal [first-month last-month [person]]",
  "PROPOSALS",
  "PEOPLE",
  "FUNDERS",
  "FETCH cursor [rows]",
  "CLOSE cursor",
  "QUIT",
]

// Returns the token in a LOGIN line, or none for any other line.
pub fn parse_login(line: [u8]) -> Text? {
  [verb, token] = (try line.utf8()).words().list() else return none
  if verb.upper_ascii() == "LOGIN" { token } else { none }
}

pub fn parse(line: [u8], user: Name) -> Request {
  words = (line.utf8() else fail Rejection.unknown).words().list()
  verb = (words.first() else fail Rejection.unknown).upper_ascii()
  match (verb[..], words[1..]) {
    ("PERSON", [name, salary, benefits, raise, next_raise]) => {
      pay = Pay {
        salary: parse_amount(salary),
        benefits: parse_rate(benefits),
        raise: parse_rate(raise),
        next_raise: parse_month(next_raise),
      }

      :finance(:set_person(parse_name(name), pay))
    }
    ("FUNDER", [name, overhead, ..]) => {
      excluded = parse_exclusions(words[3..])
      :finance(:set_funder(parse_name(name), parse_rate(overhead), excluded))
    }
    ("NEW", [name, funder, first, last]) =>
      :write(parse_name(name), :create(parse_name(funder), parse_period(first, last)))
    ("AMEND", [award, name, from]) =>
      :write(parse_name(name), :amend(parse_name(award), parse_month(from), none))
    ("AMEND", [award, name, from, last]) =>
      :write(parse_name(name), :amend(parse_name(award), parse_month(from), parse_month(last)))
    ("EFFORT", [name, person, first, last, effort]) => :write(
      parse_name(name),
      :assign(parse_name(person), parse_period(first, last), parse_effort(effort)),
    )
    ("EXPENSE", [name, label, category, first, last, monthly]) => {
      expense = Expense {
        category: parse_category(category),
        period: parse_period(first, last),
        monthly: parse_amount(monthly),
      }

      :write(parse_name(name), :set_expense(parse_name(label), expense))
    }
    ("DROP", [name, label]) => :write(parse_name(name), :drop_expense(parse_name(label)))
    ("CEILING", [name, "none"]) => :write(parse_name(name), :set_ceiling(none))
    ("CEILING", [name, amount]) => :write(parse_name(name), :set_ceiling(parse_ceiling(amount)))
    ("MOVE", [name, first]) => :write(parse_name(name), :move(parse_month(first)))
    ("DELETE", [name]) => :write(parse_name(name), :delete)
    ("SOLVE", [name, person, first, last]) =>
      :solve(parse_name(name), parse_name(person), parse_period(first, last))
    ("SUBMIT", [name]) => :write(parse_name(name), :submit)
    ("WITHDRAW", [name]) => :write(parse_name(name), :withdraw)
    ("DECLINE", [id]) => :finance(:decline(parse_id(id, user)))
    ("AWARD", [id]) => :finance(:award(parse_id(id, user), none))
    ("AWARD", [id, total]) => :finance(:award(parse_id(id, user), parse_hundredths(total)))
    ("REVOKE", [id]) => :finance(:revoke(parse_id(id, user)))
    ("SHOW", [id]) => :open_cursor(:plan(parse_id(id, user)))
    ("BUDGET", [id]) => :open_cursor(:budget(parse_id(id, user), :years))
    ("BUDGET", [id, view]) => :open_cursor(:budget(parse_id(id, user), parse_view(view)))
    ("CONFLICTS", [first, last]) => :open_cursor(:conflicts(parse_period(first, last), none))
    ("CONFLICTS", [first, last, person]) =>
      :open_cursor(:conflicts(parse_period(first, last), parse_name(person)))
    ("CHECK", [id]) => :open_cursor(:check(parse_id(id, user), none, none))
    ("CHECK", [id, first, last]) =>
      :open_cursor(:check(parse_id(id, user), parse_period(first, last), none))
    ("CHECK", [id, first, last, person]) =>
      :open_cursor(:check(parse_id(id, user), parse_period(first, last), parse_name(person)))
    ("PROPOSALS", []) => :open_cursor(:proposals)
    ("PEOPLE", []) => :open_cursor(:people)
    ("FUNDERS", []) => :open_cursor(:funders)
    ("FETCH", [cursor]) => :fetch(parse_count(cursor), default_page_size)
    ("FETCH", [cursor, size]) => :fetch(parse_count(cursor), parse_page_size(size))
    ("CLOSE", [cursor]) => :close_cursor(parse_count(cursor))
    ("QUIT", []) => :quit
    else => {
      form = forms.first_where(each => each.cut(' ').0 == verb) else fail Rejection.unknown
      fail Rejection.usage(form)
    }
  }
}

fn parse_name(word: Str) -> Name {
  Name.of(word) else fail Rejection.bad("a name of up to 32 of a-z, 0-9, dot, dash and underscore")
}

// A proposal is written as writer/name, or just by its name if it's the user's own.
fn parse_id(word: Str, user: Name) -> ProposalId {
  match word.cut('/') {
    (writer, some(name)) => ProposalId { writer: parse_name(writer), name: parse_name(name) }
    (name, none) => ProposalId { writer: user, name: parse_name(name) }
  }
}

fn parse_month(word: Str) -> Month {
  calendar.read_month(word) else fail Rejection.bad("a month from 2000-01 to 2199-12")
}

fn parse_period(first: Str, last: Str) -> Period {
  calendar.period_between(parse_month(first), parse_month(last))
    else fail Rejection.bad("a first and a last month that span from 1 to 120 months")
}

fn parse_category(word: Str) -> Category {
  Category.from_name(word)
    else fail Rejection.bad("one of {Category.all.map(category => category.name).join(", ")}")
}

// Returns none if there are no words, which isn't the same as a list with no categories.
fn parse_exclusions(words: [Str]) -> List<Category>? {
  if words.is_empty() { return none }
  if words is ["none"] { return List<Category>() }
  named = words.map(word => parse_category(word))
  Category.all.filter(category => named.has(category))
}

fn parse_view(word: Str) -> View {
  View.from_name(word.lower_ascii()) else fail Rejection.bad("years, months or staff")
}

fn parse_hundredths(word: Str) -> Int {
  units.read_hundredths(word) else fail Rejection.bad("a number with up to two decimal places")
}

fn parse_amount(word: Str) -> Amount {
  Amount.of(parse_hundredths(word)) else fail Rejection.bad("an amount of up to 100000000")
}

fn parse_ceiling(word: Str) -> Ceiling {
  Ceiling.of(parse_hundredths(word)) else fail Rejection.bad("a ceiling of up to 1000000000000")
}

fn parse_effort(word: Str) -> Effort {
  Effort.of(parse_hundredths(word)) else fail Rejection.bad("an effort of up to 100")
}

fn parse_rate(word: Str) -> Rate {
  Rate.of(parse_hundredths(word)) else fail Rejection.bad("a rate of up to 200")
}

fn parse_count(word: Str) -> Int {
  word.parse_digits(10) else fail Rejection.bad("a whole number")
}

fn parse_page_size(word: Str) -> PageSize {
  PageSize.of(parse_count(word)) else fail Rejection.bad("from 1 to 1000 rows")
}

test "any line is parsed or rejected" (form: Size, arguments: List<Text>) {
  verb = forms[form % forms.size].cut(' ').0
  _ = parse("{verb} {arguments.join(" ")}", "ann") catch e {
    expect e is :usage(_) | :bad(_) | :unknown
  }
}

type Digit = Int where 0 <= it <= 9
type Places = List<Digit> where it.size <= 5

// Each place where a request has an amount or a percentage.
const lines_with_numbers = [
  "PERSON kim # 25 3 2027-07",
  "PERSON kim 60000 # 3 2027-07",
  "PERSON kim 60000 25 # 2027-07",
  "FUNDER ford # equipment",
  "EFFORT k kim 2027-01 2027-12 #",
  "EXPENSE k fee other 2027-01 2027-12 #",
  "CEILING k #",
  "AWARD ann/k #",
]

test "a number is read at its value if it has up to two places, and is otherwise refused" (
  tens: Digit,
  ones: Digit,
  places: Places,
) {
  word = "{tens}{ones}.{places.map(digit => "{digit}").join("")}"
  for form in lines_with_numbers {
    line = form.replace("#", word)
    if places.size <= 2 {
      expect parse(line, "ann") succeeds
      expect parse_hundredths(word)
        == 1_000 * tens + 100 * ones + 10 * (places.get(0) else 0) + (places.get(1) else 0)
    } else {
      expect parse(line, "ann") fails :bad("a number with up to two decimal places")
    }
  }
}
