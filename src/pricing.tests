fn month(text: Str) -> Month { calendar.read_month(text) else panic("that's a month") }

fn period(first: Str, last: Str) -> Period { Period { first: month(first), last: month(last) } }

const maya = Pay { salary: 60_000_00, benefits: 25_00, raise: 3_00, next_raise: month("2027-07") }

fn rates_for(pay: Pay, excluded: List<Category>) -> Rates {
  Rates { funder: Funder { overhead: 10_00, excluded }, pay: Map.of_pairs([("maya", pay)]) }
}

// Maya at half time from April to March, with a van in May and supplies from January.
fn sample_plan() -> Plan {
  var plan = Plan("ford", period("2027-04", "2028-03"))
  plan.assign("maya", plan.period, 50_00)
  van = Expense { category: :equipment, period: period("2027-05", "2027-05"), monthly: 20_000_00 }
  books = Expense { category: :supplies, period: period("2028-01", "2028-03"), monthly: 100_00 }
  plan.set_expense("van", van)
  plan.set_expense("books", books)
  plan
}

test "a raise partway through a grant year applies from its own month" {
  plan = sample_plan()
  year = price(plan, rates_for(maya, [:equipment]), plan.period)
  expect year.of(:salary) == 3 * 2_500_00 + 9 * 2_575_00
  expect year.of(:benefits) == 7_668_75
  expect year.of(:equipment) == 20_000_00
  expect year.of(:supplies) == 300_00
  expect year.overhead == 3_864_38  // A tenth of 38,643.75, with the half cent rounded up.
  expect year.total == 62_508_13
}

test "a funder may exclude staff costs, or everything" {
  plan = sample_plan()
  expect price(plan, rates_for(maya, [:salary, :benefits]), plan.period).overhead == 2_030_00
  expect price(plan, rates_for(maya, Category.all.map(each => each)), plan.period).overhead == 0
}

test "a year at full time costs exactly the salary" (salary: units.Amount) {
  var plan = Plan("ford", period("2026-07", "2027-06"))
  plan.assign("maya", plan.period, hundred_percent)
  expect price(plan, rates_for(Pay { ..maya, salary }, []), plan.period).of(:salary) == salary
}

test "raises compound once a year, and never go backward" {
  expect maya.salary_in(month(each("2000-01", "2026-07", "2027-06"))) == 60_000_00
  expect maya.salary_in(month(each("2027-07", "2028-06"))) == 61_800_00
  expect maya.salary_in(month("2028-07")) == 63_654_00
  expect maya.salary_in(month("2030-07")) == 67_530_53
}

test "a salary that raises take out of range is rejected" {
  expect Pay { ..maya, raise: 200_00 }.salary_in(month("2199-12")) fails :range
}
