// What a person costs.
import ./calendar { Month }
import ./units { Amount, Rate }

pub data Pay {
  salary: Amount,  // For a year at full time, until `next_raise`.
  benefits: Rate,  // As a share of salary.
  raise: Rate,
  next_raise: Month,  // The raise is given again every twelve months after this.
}
