// What a person costs.
import ./calendar { Month }
import ./rejection { Rejection }
import ./units { Amount, Rate, share }

pub data Pay {
  salary: Amount,  // For a year at full time, until `next_raise`.
  benefits: Rate,  // As a share of salary.
  raise: Rate,
  next_raise: Month,  // The raise is given again every twelve months after this.
}

// The yearly salary that's in force in a month. Each raise is rounded to the cent.
pub fn Pay.salary_in(self, month: Month) -> Amount {
  var salary = @salary
  for _ in @next_raise..=month by 12 {
    salary = Amount.of(salary + share(salary, @raise)) else fail Rejection.range
  }

  salary
}
