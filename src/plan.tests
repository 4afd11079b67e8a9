import ./samples { Sample, january }

fn months(first: Int, last: Int) -> Period {
  Period { first: january + first, last: january + last }
}

type HalfYearMonth = Int where 0 <= it < 6

test "each month has the last effort that was assigned to it" (
  steps: List<(Bool, HalfYearMonth, HalfYearMonth, Effort)>,
) {
  var plan = Plan("ford", months(0, 5)), expected = Map<(Name, Int), Effort>()
  for (is_maya, one_end, other_end, effort) in steps {
    person: Name = if is_maya { "maya" } else { "lee" }
    period = months(min(one_end, other_end), max(one_end, other_end))
    plan.assign(person, period, effort)
    for month in period.first..=period.last { expected[(person, month)] = effort }
  }

  person: Name = each("maya", "lee")
  for month in january - 1..=january + 6 {
    expect plan.effort(person, month) == (expected.get((person, month)) else 0)
  }

  expect plan.staff.has(person) == expected.any((key, effort) => key.0 == person and effort > 0)
}

test "effort and expenses have to be inside the period" {
  var plan = Plan("ford", months(0, 5))
  period = each(months(-1, 0), months(5, 6), months(-1, 6))
  expect plan.assign("maya", period, 1) fails :bad(_)
  expect plan.set_expense("trip", Expense { category: :travel, period, monthly: 1 }) fails :bad(_)
}

test "a full plan's lines can still be changed" {
  var plan = Plan("ford", months(0, 0))
  expense = Expense { category: :travel, period: plan.period, monthly: 1 }
  for i in 0..100 { plan.assign("p{i}", plan.period, 1) }
  for i in 0..500 { plan.set_expense("e{i}", expense) }

  expect plan.assign("another", plan.period, 1) fails :full(_)
  expect plan.set_expense("another", expense) fails :full(_)
  plan.assign("p0", plan.period, 2)
  plan.set_expense("e0", expense)
}

// Maya works throughout the first half of the year, and Lee and a trip come in its last two months.
fn half_year_plan() -> Plan {
  var plan = Plan("ford", months(0, 5))
  plan.assign("maya", months(0, 5), 60_00)
  plan.assign("lee", months(4, 5), 10_00)
  plan.set_expense("rent", Expense { category: :other, period: months(0, 5), monthly: 500_00 })
  plan.set_expense("trip", Expense { category: :travel, period: months(4, 5), monthly: 900_00 })
  plan
}

test "moving the end gives the plan that would have been written for that period" {
  last = each(0, 3, 4, 5, 6, 119)
  (early, late) = (months(0, min(last, 5)), months(4, last.clamp(4, 5)))
  var expected = Plan("ford", months(0, last))
  expected.assign("maya", early, 60_00)
  expected.set_expense("rent", Expense { category: :other, period: early, monthly: 500_00 })
  if last >= 4 {
    expected.assign("lee", late, 10_00)
    expected.set_expense("trip", Expense { category: :travel, period: late, monthly: 900_00 })
  }

  expect half_year_plan().ending_in(january + last) == expected
}

test "a plan whose end is moved still has from 1 to 120 months" {
  expect half_year_plan().ending_in(january + each(-1, 120)) fails :bad(_)
}

test "a moved plan is the one that would have been typed with those dates, and can be moved back" (
  sample: Sample,
  first: Month,
) {
  var plan = sample.plan()
  if first + samples.length > 2200 * 12 {
    expect plan.move_to(first) fails :bad(_)
  } else {
    plan.move_to(first)
    expect plan == sample.plan(first)
    plan.move_to(samples.start)
  }

  expect plan == sample.plan()
}

test "a plan can be moved to either end of the calendar, and no further" {
  var plan = half_year_plan()
  plan.move_to(2000 * 12)
  expect plan.effort("maya", 2000 * 12) == 60_00
  plan.move_to(2199 * 12 + 6)
  expect plan.expenses["trip"].period == Period { first: 2199 * 12 + 10, last: 2199 * 12 + 11 }
  expect plan.move_to(2199 * 12 + 7) fails :bad(_)
}
