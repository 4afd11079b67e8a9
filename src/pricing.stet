// Prices a run of months. Each person's salary and benefits, and the overhead, are rounded once for
// the whole run, so that a year at full time costs exactly a year's salary.
part proofs/pricing

import ./calendar { Month, Period }
import ./costs { Costs, Direct }
import ./funder { Category, Funder }
import ./pay { Pay }
import ./plan { Assignment, Expense, Plan }
import ./units { Name, divide_to_nearest, hundred_percent, max_amount, nearest, share }

// The funder's terms, and the pay of everyone in a plan.
pub data Rates { funder: Funder, pay: Map<Name, Pay> }

pub fn Rates.pay_of(self, person: Name) -> Pay {
  @pay.get(person) else panic("the rates cover everyone in the plan")
}

pub spec fn Rates.cover(self, plan: Plan) -> Bool {
  every person, _ in plan.staff { @pay.has(person) }
}

// ## What the costs should be

// Each month earns a twelfth of the salary that's then in force, times the effort.
pub spec fn salary_for(pay: Pay, assignment: Assignment, months: Period) -> Int {
  claim result >= 0

  earned = range_list(months.first, months.last + 1)
    .sum(month => pay.salary_due(month) * assignment.effort(month))
  nearest(earned, 12 * hundred_percent)
}

// What one person adds to a category.
pub spec fn person_cost(
  rates: Rates,
  person: Name,
  assignment: Assignment,
  months: Period,
  category: Category,
) -> Int {
  claim result >= 0

  pay = rates.pay.get(person) else return 0
  match category {
    :salary => salary_for(pay, assignment, months)
    :benefits => nearest(salary_for(pay, assignment, months) * pay.benefits, hundred_percent)
    else => 0
  }
}

pub spec fn staff_costs(plan: Plan, rates: Rates, months: Period, category: Category) -> Int {
  claim result >= 0

  plan.staff.entry_list().sum(each => person_cost(rates, each.key, each.value, months, category))
}

spec fn expense_cost(expense: Expense, months: Period, category: Category) -> Int {
  claim result >= 0

  if expense.category == category {
    expense.monthly * expense.period.months_in_common(months)
  } else {
    0
  }
}

pub spec fn direct_cost(plan: Plan, rates: Rates, months: Period, category: Category) -> Int {
  claim result >= 0

  staff_costs(plan, rates, months, category)
    + plan.expenses.entry_list().sum(each => expense_cost(each.value, months, category))
}

// Whether these are the plan's costs for those months. It leaves just one value for each figure.
pub spec fn is_price_of(amounts: Costs, plan: Plan, rates: Rates, months: Period) -> Bool {
  amounts.has_exact_overhead(rates.funder) and every category: Category {
    amounts.of(category) == direct_cost(plan, rates, months, category)
  }
}

// Raises don't take the salary over the limit in any month that's worked.
pub spec fn stays_in_range(pay: Pay, assignment: Assignment) -> Bool {
  every month: Month {
    assignment.effort(month) == 0 or pay.salary_due(month) <= max_amount
  }
}

pub spec fn can_be_priced(plan: Plan, rates: Rates) -> Bool {
  every person, assignment in plan.staff {
    if rates.pay.get(person) is some(pay) { stays_in_range(pay, assignment) }
  }
}

// ## Working them out

pub data StaffCost { salary: Int, benefits: Int }

pub fn staff_cost(pay: Pay, assignment: Assignment, months: Period) -> StaffCost {
  claim if stays_in_range(pay, assignment) { succeeds }
  claim if succeeds { result.salary == salary_for(pay, assignment, months) }
  claim if succeeds {
    result.benefits == nearest(result.salary * pay.benefits, hundred_percent)
  }

  var weighted = 0
  for month in months.first..=months.last {
    invariant weighted
      == range_list(months.first, month).sum(each => pay.salary_due(each) * assignment.effort(each))

    effort = assignment.effort(month)
    if effort > 0 { weighted += pay.salary_in(month) * effort }
  }

  salary = divide_to_nearest(weighted, 12 * hundred_percent)
  StaffCost { salary, benefits: share(salary, pay.benefits) }
}

pub fn price(plan: Plan, rates: Rates, months: Period) -> Costs {
  claim if can_be_priced(plan, rates) { succeeds }
  claim if succeeds { is_price_of(result, plan, rates, months) }
  claim if succeeds { rates.cover(plan) }

  costs.with_overhead(direct_costs(plan, rates, months), rates.funder)
}

fn direct_costs(plan: Plan, rates: Rates, months: Period) -> Direct {
  claim if can_be_priced(plan, rates) { succeeds }
  claim if succeeds {
    every category: Category {
      result[Int(category)] == direct_cost(plan, rates, months, category)
    }
  }

  var direct: Direct = [0; 8]
  for person, assignment in plan.staff {
    cost = staff_cost(rates.pay_of(person), assignment, months)
    direct[Int(Category.salary)] += cost.salary
    direct[Int(Category.benefits)] += cost.benefits
  }

  for _, expense in plan.expenses {
    direct[Int(expense.category)] += expense.monthly * expense.period.months_in_common(months)
  }

  direct
}

pub proof fn no_price_is_negative(amounts: Costs, plan: Plan, rates: Rates, months: Period) {
  require is_price_of(amounts, plan, rates, months)

  claim every category: Category { amounts.of(category) >= 0 }
  claim amounts.overhead >= 0

  prove every category: Category { amounts.of(category) >= 0 }
  prove costs.allowed(amounts.direct, rates.funder) >= 0
}

// ## Comparing plans

// The terms are the same, and so is the pay of anyone who's in both plans.
pub spec fn are_alike(one: Plan, one_rates: Rates, other: Plan, other_rates: Rates) -> Bool {
  one_rates.funder == other_rates.funder and every person, _ in one.staff {
    if other.staff.has(person) { one_rates.pay.get(person) == other_rates.pay.get(person) }
  }
}

pub proof fn matching_months_cost_the_same(
  one: Plan,
  one_rates: Rates,
  other: Plan,
  other_rates: Rates,
  months: Period,
  first: Costs,
  second: Costs,
) {
  require one.matches(other, months.first, months.last)
  require are_alike(one, one_rates, other, other_rates)
  require is_price_of(first, one, one_rates, months)
    and is_price_of(second, other, other_rates, months)

  claim first == second

  prove every category: Category { first.of(category) == second.of(category) } by {
    direct_costs_match(one, one_rates, other, other_rates, months, category)
  }
}
