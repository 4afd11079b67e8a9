// What a person costs.
import ./calendar { Month }
import ./rejection { Rejection }
import ./units { Amount, Rate, hundred_percent, max_amount, nearest, share }

pub data Pay {
  salary: Amount,  // For a year at full time, until `next_raise`.
  benefits: Rate,  // As a share of salary.
  raise: Rate,
  next_raise: Month,  // The raise is given again every twelve months after this.
}

// The yearly salary that's in force in a month. Each raise is rounded to the cent.
pub spec fn Pay.salary_due(self, month: Int) -> Int {
  claim result >= 0

  @after_raises((month - @next_raise).floor_div(12) + 1)
}

spec fn Pay.after_raises(self, count: Int) -> Int {
  claim result >= 0

  if count <= 0 { return @salary }
  before = @after_raises(count - 1)
  before + nearest(before * @raise, hundred_percent)
}

pub fn Pay.salary_in(self, month: Month) -> Amount {
  claim succeeds == (@salary_due(month) <= max_amount)
  claim if succeeds { result == @salary_due(month) }

  var salary = @salary
  for due in @next_raise..=month by 12 {
    invariant salary == @after_raises((due - @next_raise) / 12)

    proof raises_never_cut_pay(self, (due - @next_raise) / 12 + 1, (month - @next_raise) / 12 + 1)
    salary = Amount.of(salary + share(salary, @raise)) else fail Rejection.range
  }

  salary
}

proof fn raises_never_cut_pay(pay: Pay, fewer: Int, more: Int) {
  require 0 <= fewer <= more

  claim pay.after_raises(fewer) <= pay.after_raises(more)

  if fewer < more { raises_never_cut_pay(pay, fewer, more - 1) }
}
