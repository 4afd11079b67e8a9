// Finds the most effort that fits a ceiling.
part proofs/solver

import ./budget { Budget }
import ./calendar { Period }
import ./costs { Costs, allowed }
import ./funder { Category }
import ./plan { Assignment, Plan }
import ./pricing { Rates, direct_cost, is_price_of, person_cost, staff_costs }
import ./units { Ceiling, Effort, Name, hundred_percent }

// One person's effort in some months of a plan, which is to be the same in each of them.
pub data Unknown { plan: Plan, rates: Rates, person: Name, months: Period }

fn Unknown.plan_at(self, effort: Effort) -> Plan {
  // It's the same plan, with this effort in just the months that were asked about.
  claim if succeeds {
    result.differs_only_for(@plan, @person)
      and every month in @plan.period.first..=@plan.period.last {
        result.effort(@person, month)
          == if @months.has(month) { effort } else { @plan.effort(@person, month) }
      }
  }

  var trial = copy @plan
  trial.assign(@person, @months, effort)
  trial
}

// It prices the whole budget, so the answer allows for raises, exclusions and rounding.
pub fn Unknown.total_at(self, effort: Effort) -> Int {
  Budget(@plan_at(effort), @rates).costs.total
}

// Returns none if the plan is over the ceiling even without this effort. More effort never costs
// less, which is what lets this halve the range.
pub fn Unknown.most_effort(self, ceiling: Ceiling) -> Effort? {
  claim if succeeds { (result is none) == (@total_at(0) > ceiling) }

  // What's held to the ceiling is the budget's whole total, as it is for SUBMIT.
  claim if succeeds and result is some(effort) {
    Budget(@plan_at(effort), @rates).costs.total <= ceiling
      and (effort == hundred_percent or Budget(@plan_at(effort + 1), @rates).costs.total > ceiling)
  }

  // No effort that fits is more than the answer.
  claim if succeeds {
    every other: Effort {
      if @total_at(other) returns total and total <= ceiling {
        result is some(most) and other <= most
      }
    }
  }

  prove every less: Effort {
    every more: Effort {
      if less <= more and @total_at(less) returns low and @total_at(more) returns high {
        low <= high
      }
    }
  } by {
    more_effort_never_costs_less(self, less, more)
  }

  if @total_at(0) > ceiling { return none }

  var fits: Effort = 0, too_much = hundred_percent + 1
  while too_much - fits > 1 {
    // The answer is always between an effort that fits and one that doesn't.
    invariant @total_at(fits) <= ceiling
    invariant too_much > hundred_percent or @total_at(too_much) > ceiling

    middle = (fits + too_much) / 2
    if @total_at(middle) <= ceiling { fits = middle } else { too_much = middle }
  }

  fits
}
