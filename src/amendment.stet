// What makes a proposal an amendment, until it's awarded.
import ./calendar { Month }
import ./plan { Plan }
import ./pricing { Rates }
import ./units { Name }

pub data Amendment {
  award: Name,  // It has the same writer.
  from: Month,  // The months before this are closed.
  // The award's plan and rates are copied, since a draft can outlive its award.
  plan: Plan,
  rates: Rates,
}
