// Months, counted from January of the year 0 so that they can be added and compared as numbers.
import time

pub type Month = Int where 2000 * 12 <= it < 2200 * 12

const max_period_months = 120

// Both ends are included.
pub data Period { first: Month, last: Month } where first <= last < first + max_period_months

pub fn period_between(first: Month, last: Month) -> Period? {
  if first <= last < first + max_period_months { Period { first, last } } else { none }
}

pub fn Period.has(self, month: Int) -> Bool { @first <= month <= @last }

// The period that's this many months later, or earlier if that's negative. Returns none if it would
// run off the calendar.
pub fn Period.shifted(self, months: Int) -> Period? {
  Period { first: try Month.of(@first + months), last: try Month.of(@last + months) }
}

pub fn Period.months_in_common(self, other: Period) -> Int {
  claim result == range_list(@first, @last + 1).count(month => other.first <= month <= other.last)

  prove every end in @first..=@last + 1 {
    range_list(@first, end).count(month => other.first <= month <= other.last)
      == max(min(end, other.last + 1) - max(@first, other.first), 0)
  }

  max(min(@last, other.last) - max(@first, other.first) + 1, 0)
}

pub fn Period.months(self) -> List<Month> {
  claim result.size == @last - @first + 1
  claim every i, month in result { month == @first + i }

  List.filled_by(@last - @first + 1, i => @first + i)
}

// Splits a proposal's period into years that count from its own first month. The last may be short.
pub fn Period.grant_years(self) -> List<Period> {
  // They follow one another with no gap, from the first month to the last.
  claim result.size > 0 and result[0].first == @first and result[result.size - 1].last == @last
  claim every i in 1..result.size { result[i].first == result[i - 1].last + 1 }
  claim every i, year in result {
    year.first == @first + 12 * i and year.last < year.first + 12
  }

  List.filled_by((@last - @first) / 12 + 1, i => {
    first = @first + 12 * i
    Period { first, last: min(first + 11, @last) }
  })
}

// Reads a month such as 2027-03.
pub fn read_month(word: Str) -> Month? {
  parsed = try time.YearMonth.parse(word)
  Month.of(parsed.year * 12 + parsed.month - 1)
}

pub fn month_text(month: Month) -> Text { "{month / 12}-{(month % 12 + 1).zero_pad(2)}" }

expect read_month(each("1999-12", "2200-01", "2027-13", "2027-00", "2027-3")) is none

test "a month reads back as it's written" (month: Month) {
  expect read_month(month_text(month)) == month
}
