// Names, money and percentages. Each range is part of its type, so it's checked once, where a value
// is read from a request or from the disk.

pub const max_amount = 100_000_000_00  // A hundred million, in cents.
pub const hundred_percent = 100_00     // Percentages are counted in hundredths.

pub type Name = Text where is_name(it)

// A yearly salary or a monthly expense, in cents.
pub type Amount = Int where 0 <= it <= max_amount

// The most that a funder will award, in cents.
pub type Ceiling = Int where 0 <= it <= 10_000 * max_amount

// A share of one person's time in one month.
pub type Effort = Int where 0 <= it <= hundred_percent

// A raise, or a rate for benefits or overhead. Some institutions' overhead is over 100%.
pub type Rate = Int where 0 <= it <= 2 * hundred_percent

fn is_name(text: Str) -> Bool {
  1 <= text.size <= 32 and text.bytes.all(c => c is 'a'..='z' | '0'..='9' | '-' | '_' | '.')
}

// The whole number that's nearest to a fraction, with a half going up.
pub spec fn nearest(number: Int, divisor: Int) -> Int {
  require divisor > 0

  claim -divisor < 2 * (result * divisor - number) <= divisor

  number.floor_div(divisor) + if 2 * number.floor_mod(divisor) >= divisor { 1 } else { 0 }
}

pub fn divide_to_nearest(number: Int, divisor: Int) -> Int {
  require divisor > 0

  claim result == nearest(number, divisor)

  (2 * number + divisor).floor_div(2 * divisor)
}

// A percentage of an amount, to the nearest cent.
pub fn share(cents: Int, rate: Rate) -> Int { divide_to_nearest(cents * rate, hundred_percent) }

type Hundredths = Decimal(2)

// Reads money as cents, or a percentage as hundredths. It never rounds, and refuses a third place
// even if that's 0, since 60.000 may mean sixty thousand.
pub fn read_hundredths(word: Str) -> Int? {
  if not word.bytes.all(c => c is '0'..='9' | '.') { return none }
  if word.cut('.').1 is some(places) and places.size > 2 { return none }
  Hundredths.read(word)?.units
}

pub fn two_places(hundredths: Int) -> Text { Hundredths.units(hundredths).text() }

expect read_hundredths("12.5") == 1250
expect read_hundredths(each("", ".", "-1", "1e3", "1.005", "1,000", "99999999999999999999")) is none
expect two_places(5) == "0.05"
