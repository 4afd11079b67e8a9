// Months, counted from January of the year 0 so that they can be added and compared as numbers.
import time

pub type Month = Int where 2000 * 12 <= it < 2200 * 12

// Reads a month such as 2027-03.
pub fn read_month(word: Str) -> Month? {
  parsed = try time.YearMonth.parse(word)
  Month.of(parsed.year * 12 + parsed.month - 1)
}

pub fn month_text(month: Month) -> Text { "{month / 12}-{(month % 12 + 1).zero_pad(2)}" }

expect read_month(each("1999-12", "2200-01", "2027-13", "2027-00", "2027-3")) is none

test "a month reads back as it's written" (month: Month) {
  expect read_month(month_text(month)) == month
}
