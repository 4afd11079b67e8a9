import ./pay { Pay }
import ./plan { Expense }
import ./units { Amount, Effort, Name, Rate }

// Random plans run for 30 months from April 2027, so their last grant year is short.
const start = 2027 * 12 + 3
const length = 30

type Offset = Int where 0 <= it < length
type Salary = Int where 0 <= it <= 900_000_00  // Raises can't take this out of range.
data Person { salary: Salary, benefits: Rate, raise: Rate, next_raise: Offset }
type Line = work(is_maya: Bool, effort: Effort) | spend(category: Category, monthly: Amount)
data Sample { maya: Person, lee: Person, funder: Funder, lines: List<(Line, Offset, Offset)> }

fn Person.pay(self) -> Pay {
  Pay { salary: @salary, benefits: @benefits, raise: @raise, next_raise: start - 6 + @next_raise }
}

fn Sample.rates(self) -> Rates {
  Rates { funder: @funder, pay: Map.of_pairs([("maya", @maya.pay()), ("lee", @lee.pay())]) }
}

fn Sample.plan(self) -> Plan {
  var plan = Plan("ford", Period { first: start, last: start + length - 1 })
  for i, (line, one_end, other_end) in @lines {
    period = Period {
      first: start + min(one_end, other_end),
      last: start + max(one_end, other_end),
    }

    match line {
      :work(is_maya, effort) => plan.assign(if is_maya { "maya" } else { "lee" }, period, effort)
      :spend(category, monthly) => if category.is_expense() {
        plan.set_expense("line-{i}", Expense { category, period, monthly })
      }
    }
  }

  plan
}

// A plain model of one month's cost in a category. It works in floats, and rounds only salaries.
fn modeled(plan: Plan, rates: Rates, month: Int, category: Category) -> F64 {
  var cents = 0.0
  for _, expense in plan.expenses {
    is_due = expense.period.first <= month and month <= expense.period.last
    if is_due and expense.category == category { cents += F64(expense.monthly) }
  }

  for person, pay in rates.pay {
    var salary = F64(pay.salary)
    for past in pay.next_raise..=month {
      if past % 12 == pay.next_raise % 12 { salary += (salary * F64(pay.raise) / 10_000.0).round() }
    }

    earned = salary / 12.0 * F64(plan.effort(person, month)) / 10_000.0
    if category is :salary { cents += earned }
    if category is :benefits { cents += earned * F64(pay.benefits) / 10_000.0 }
  }

  cents
}

test "each month matches a plain model, apart from rounding" (sample: Sample) {
  (plan, rates) = (sample.plan(), sample.rates())
  months = Budget(plan, rates).years.flat_map(year => year.months)
  expect months.size == length
  for i, month in months {
    for category in Category.all {
      // Each of the two salaries is within a cent, and benefits are up to twice that, plus a cent.
      slack = match category {
        :salary => 2.0
        :benefits => 6.0
        else => 0.0
      }

      expect (F64(month.of(category)) - modeled(plan, rates, start + i, category)).abs() <= slack
    }
  }
}

test "no month is negative, and one with only excluded costs has no overhead" (sample: Sample) {
  for month in Budget(sample.plan(), sample.rates()).years.flat_map(year => year.months) {
    expect month.overhead >= 0 and month.direct.all(cents => cents >= 0)
    if Category.all.all(each => month.of(each) == 0 or sample.funder.excluded.has(each)) {
      expect month.overhead == 0
    }
  }
}

test "a salary that doesn't divide by twelve is spread over the months" {
  var plan = Plan("ford", Period { first: start, last: start + 11 })
  plan.assign("maya", plan.period, 100_00)
  pay = Pay { salary: 50_000_00, benefits: 0, raise: 0, next_raise: start }
  funder = Funder { overhead: 0, excluded: [] }
  budget = Budget(plan, Rates { funder, pay: Map.of_pairs([("maya", pay)]) })
  expect budget.years[0].months[..3].map(month => month.total) == [4_166_67, 4_166_66, 4_166_67]
  expect budget.costs.total == 50_000_00
}
