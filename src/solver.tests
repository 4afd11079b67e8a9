import ./funder { Funder }
import ./pay { Pay }
import ./plan { Expense }
import ./samples { Offset, Sample, january }
import ./units { Rate }

type ModestSalary = Int where 0 <= it <= 300_000_00
type PlanMonth = Int where 0 <= it < 15  // counted from January

// Maya works a tenth of her time for 15 months, and her effort from `from` on is to be found.
fn unknown(salary: ModestSalary, benefits: Rate, funder: Funder, from: PlanMonth) -> Unknown {
  var plan = Plan("ford", Period { first: january, last: january + 14 })
  plan.assign("maya", plan.period, 10_00)
  pay = Pay { salary, benefits, raise: 3_00, next_raise: january + 6 }
  rates = Rates { funder, pay: Map.of_pairs([("maya", pay)]) }
  Unknown { plan, rates, person: "maya", months: Period { ..plan.period, first: january + from } }
}

test "no effort that fits is more than the answer" (
  salary: ModestSalary,
  benefits: Rate,
  funder: Funder,
  from: PlanMonth,
  effort: Effort,
) {
  question = unknown(salary, benefits, funder, from)
  total = question.total_at(effort)
  expect question.most_effort(total) is some(most) and most >= effort
  if total > 0 { expect (question.most_effort(total - 1) else -1) < effort }
}

test "the answer is the most that fits beside other people and expenses" (
  sample: Sample,
  one_end: Offset,
  other_end: Offset,
  effort: Effort,
) {
  months = samples.between(one_end, other_end)
  question = Unknown { plan: sample.plan(), rates: sample.rates(), person: "lee", months }
  ceiling = Ceiling.of(question.total_at(effort)) else {
    // That effort costs more than the highest ceiling that a writer can set.
    expect (question.most_effort(1_000_000_000_000_00) else -1) < effort
    return
  }

  most = question.most_effort(ceiling) else panic("that effort fits")
  expect most >= effort and question.total_at(most) == ceiling
  if most < 100_00 { expect question.total_at(most + 1) > ceiling }
  if ceiling > 0 { expect (question.most_effort(ceiling - 1) else -1) < effort }
}

test "no effort fits a plan that costs more than the highest ceiling" {
  var question = unknown(60_000_00, 0, Funder { overhead: 200_00, excluded: [] }, 0)
  expense = Expense { category: :travel, period: question.months, monthly: 100_000_000_00 }
  for i in 0..500 { question.plan.set_expense("line-{i}", expense) }
  expect question.most_effort(1_000_000_000_000_00) is none
}

// With a tiny salary, rounding decides most of each step.
test "more effort never costs less" {
  question = unknown(each(7_77, 47_123_45), 21_37, Funder { overhead: 13_33, excluded: [] }, 4)
  expect List.filled_by(10_001, effort => question.total_at(effort)).is_sorted()
}
