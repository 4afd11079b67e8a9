// Prices a run of months. Each person's salary and benefits, and the overhead, are rounded once for
// the whole run, so that a year at full time costs exactly a year's salary.
import ./calendar { Period }
import ./costs { Costs, Direct }
import ./funder { Category, Funder }
import ./pay { Pay }
import ./plan { Assignment, Plan }
import ./units { Name, divide_to_nearest, hundred_percent, share }

// The funder's terms, and the pay of everyone in a plan.
pub data Rates { funder: Funder, pay: Map<Name, Pay> }

pub fn Rates.pay_of(self, person: Name) -> Pay {
  @pay.get(person) else panic("the rates cover everyone in the plan")
}

pub data StaffCost { salary: Int, benefits: Int }

pub fn staff_cost(pay: Pay, assignment: Assignment, months: Period) -> StaffCost {
  var weighted = 0
  for month in months.first..=months.last {
    effort = assignment.effort(month)
    if effort > 0 { weighted += pay.salary_in(month) * effort }
  }

  salary = divide_to_nearest(weighted, 12 * hundred_percent)
  StaffCost { salary, benefits: share(salary, pay.benefits) }
}

pub fn price(plan: Plan, rates: Rates, months: Period) -> Costs {
  claim if succeeds { result.has_exact_overhead(rates.funder) }

  costs.with_overhead(direct_costs(plan, rates, months), rates.funder)
}

fn direct_costs(plan: Plan, rates: Rates, months: Period) -> Direct {
  var direct: Direct = [0; 8]
  for person, assignment in plan.staff {
    cost = staff_cost(rates.pay_of(person), assignment, months)
    direct[Int(Category.salary)] += cost.salary
    direct[Int(Category.benefits)] += cost.benefits
  }

  for _, expense in plan.expenses {
    direct[Int(expense.category)] += expense.monthly * expense.period.months_in_common(months)
  }

  direct
}
