// What makes a proposal an amendment, until it's awarded.
import ./calendar { Month }
import ./plan { Expense, Plan }
import ./pricing { Rates }
import ./units { Name }

pub data Amendment {
  award: Name,  // It has the same writer.
  from: Month,  // The months before this are closed.
  // The award's plan and rates are copied, since a draft can outlive its award.
  plan: Plan,
  rates: Rates,
}

// What an expense spends in the closed months. An expense of 0 is the same as none.
pub fn Amendment.closed_part(self, expense: Expense?) -> Expense? {
  spent = try expense
  if spent.monthly > 0 { spent.through(@from - 1) } else { none }
}
