// What makes a proposal an amendment, until it's awarded.
import ./budget { Budget, matching_plans_cost_the_same }
import ./calendar { Month, Period }
import ./plan { Expense, Plan }
import ./pricing { Rates, matching_months_cost_the_same, price }
import ./units { Name }

pub data Amendment {
  award: Name,  // It has the same writer.
  from: Month,  // The months before this are closed.
  // The award's plan and rates are copied, since a draft can outlive its award.
  plan: Plan,
  rates: Rates,
}

// The plan has its award's funder, and the same effort and expenses in the closed months. Unless
// those are empty, it has the same start too, so that they're in the same grant years.
pub spec fn Amendment.is_kept_by(self, plan: Plan) -> Bool {
  plan.funder == @plan.funder
    and plan.matches(@plan, 2000 * 12, @from - 1)
    and (@plan.has_nothing_before(@from)
      or (plan.period.first == @plan.period.first and plan.period.has(@from)))
}

// The rates have the award's terms, and its pay for those of the plan's staff who are on it.
pub spec fn Amendment.lends_rates(self, plan: Plan, rates: Rates) -> Bool {
  rates.funder == @rates.funder and every person, _ in plan.staff {
    if @rates.pay.has(person) { rates.pay.get(person) == @rates.pay.get(person) }
  }
}

// Any run of closed months costs what it does in the award, in each category and in overhead.
pub proof fn closed_months_keep_their_price(
  award: Amendment,
  plan: Plan,
  rates: Rates,
  months: Period,
) {
  require award.is_kept_by(plan) and award.lends_rates(plan, rates)
  require months.last < award.from

  claim if price(plan, rates, months) returns now
      and price(award.plan, award.rates, months) returns was {
    now == was
  }

  if price(plan, rates, months) returns now and price(award.plan, award.rates, months) returns was {
    matching_months_cost_the_same(plan, rates, award.plan, award.rates, months, now, was)
  }
}

// The plan has its award's period, effort and expenses, whatever its ceiling.
pub spec fn Amendment.is_unchanged_in(self, plan: Plan) -> Bool {
  plan.period == @plan.period and plan.staff == @plan.staff and plan.expenses == @plan.expenses
}

pub proof fn unchanged_plan_keeps_its_price(award: Amendment, plan: Plan, rates: Rates) {
  require award.is_unchanged_in(plan) and award.lends_rates(plan, rates)

  claim if Budget(plan, rates) returns now and Budget(award.plan, award.rates) returns was {
    now.costs == was.costs
  }

  if Budget(plan, rates) returns _ and Budget(award.plan, award.rates) returns _ {
    matching_plans_cost_the_same(plan, rates, award.plan, award.rates)
  }
}

// What an expense spends in the closed months. An expense of 0 is the same as none.
pub fn Amendment.closed_part(self, expense: Expense?) -> Expense? {
  spent = try expense
  if spent.monthly > 0 { spent.through(@from - 1) } else { none }
}
