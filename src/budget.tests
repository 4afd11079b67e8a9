import ./pay { Pay }
import ./plan { Expense }
import ./samples { Sample, length, start }

// A plain model of one month's cost in a category. It works in floats, and rounds only salaries.
fn modeled(plan: Plan, rates: Rates, month: Int, category: Category) -> F64 {
  var cents = 0.0
  for _, expense in plan.expenses {
    is_due = expense.period.first <= month and month <= expense.period.last
    if is_due and expense.category == category { cents += F64(expense.monthly) }
  }

  for person, pay in rates.pay {
    var salary = F64(pay.salary)
    for past in pay.next_raise..=month {
      if past % 12 == pay.next_raise % 12 { salary += (salary * F64(pay.raise) / 10_000.0).round() }
    }

    earned = salary / 12.0 * F64(plan.effort(person, month)) / 10_000.0
    if category is :salary { cents += earned }
    if category is :benefits { cents += earned * F64(pay.benefits) / 10_000.0 }
  }

  cents
}

test "each month matches a plain model, apart from rounding" (sample: Sample) {
  (plan, rates) = (sample.plan(), sample.rates())
  months = Budget(plan, rates).years.flat_map(year => year.months)
  expect months.size == length
  for i, month in months {
    for category in Category.all {
      // Each of the two salaries is within a cent, and benefits are up to twice that, plus a cent.
      slack = match category {
        :salary => 2.0
        :benefits => 6.0
        else => 0.0
      }

      expect (F64(month.of(category)) - modeled(plan, rates, start + i, category)).abs() <= slack
    }
  }
}

// A half goes up.
fn rounded(number: Int, divisor: Int) -> Int {
  number / divisor + if 2 * (number % divisor) >= divisor { 1 } else { 0 }
}

// An exact model of the rounding in NOTES.md, which shares no code with the server. It returns what
// a grant year has cost by the end of `last`, in each category and then in overhead.
fn modeled_to_date(plan: Plan, rates: Rates, first: Int, last: Int) -> List<Int> {
  var cents = List.filled(Category.all.size, 0)
  for _, expense in plan.expenses {
    for month in expense.period.first..=expense.period.last {
      if first <= month <= last { cents[Int(expense.category)] += expense.monthly }
    }
  }

  for person, pay in rates.pay {
    var yearly: Int = pay.salary, earned = 0
    for month in min(first, pay.next_raise)..=last {
      if month >= pay.next_raise and month % 12 == pay.next_raise % 12 {
        yearly += rounded(yearly * pay.raise, 10_000)
      }

      if month >= first { earned += yearly * plan.effort(person, month) }
    }

    salary = rounded(earned, 120_000)
    cents[Int(Category.salary)] += salary
    cents[Int(Category.benefits)] += rounded(salary * pay.benefits, 10_000)
  }

  charged = Category.all.filter(each => not rates.funder.excluded.has(each))
  cents + [rounded(charged.sum(each => cents[Int(each)]) * rates.funder.overhead, 10_000)]
}

fn figures(amounts: Costs) -> List<Int> {
  Category.all.map(each => amounts.of(each)) + [amounts.overhead]
}

fn expect_exact_budget(plan: Plan, rates: Rates) {
  years = Budget(plan, rates).years
  for i, month in plan.period.months() {
    (year, first) = (years[i / 12], month - i % 12)
    to_date = modeled_to_date(plan, rates, first, month)
    earlier = modeled_to_date(plan, rates, first, month - 1)
    expect figures(year.months[i % 12])
      == List.filled_by(to_date.size, at => to_date[at] - earlier[at])
    if i % 12 == 11 or month == plan.period.last { expect figures(year.costs) == to_date }
  }

  expect years.flat_map(year => year.period.months()) == plan.period.months()
}

test "each month and grant year matches an exact model" (sample: Sample) {
  expect_exact_budget(sample.plan(), sample.rates())
}

test "a budget of any length has all of its months" {
  pay = Pay { salary: 47_123_45, benefits: 21_37, raise: 2_71, next_raise: start - 17 }
  funder = Funder { overhead: 13_33, excluded: [:travel] }
  for months in 1..=120 {
    var plan = Plan("ford", Period { first: start, last: start + months - 1 })
    plan.assign("maya", plan.period, 33_33)
    plan.set_expense("trip", Expense { category: :travel, period: plan.period, monthly: 99_99 })
    expect_exact_budget(plan, Rates { funder, pay: Map.of_pairs([("maya", pay)]) })
  }
}

test "half a cent goes up, in a raise, in each person's salary and benefits, and in overhead" {
  var plan = Plan("ford", Period { first: start, last: start })
  plan.assign("maya", plan.period, 100_00)
  plan.assign("lee", plan.period, 100_00)

  // The raise takes 5 cents a year to 6, which is half a cent a month.
  pay = Pay { salary: 5, benefits: 50_00, raise: 10_00, next_raise: start }
  funder = Funder { overhead: 12_50, excluded: [] }
  total = Budget(plan, Rates { funder, pay: Map.of_pairs([("maya", pay), ("lee", pay)]) }).costs
  expect (total.of(:salary), total.of(:benefits), total.overhead) == (2, 2, 1)
}

test "no month is negative, and one with only excluded costs has no overhead" (sample: Sample) {
  for month in Budget(sample.plan(), sample.rates()).years.flat_map(year => year.months) {
    expect month.overhead >= 0 and month.direct.all(cents => cents >= 0)
    if Category.all.all(each => month.of(each) == 0 or sample.funder.excluded.has(each)) {
      expect month.overhead == 0
    }
  }
}

test "a salary that doesn't divide by twelve is spread over the months" {
  var plan = Plan("ford", Period { first: start, last: start + 11 })
  plan.assign("maya", plan.period, 100_00)
  pay = Pay { salary: 50_000_00, benefits: 0, raise: 0, next_raise: start }
  funder = Funder { overhead: 0, excluded: [] }
  budget = Budget(plan, Rates { funder, pay: Map.of_pairs([("maya", pay)]) })
  expect budget.years[0].months[..3].map(month => month.total) == [4_166_67, 4_166_66, 4_166_67]
  expect budget.costs.total == 50_000_00
}
