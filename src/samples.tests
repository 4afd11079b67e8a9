// Plans and rates for tests to generate.
import ./calendar { Month, Period }
import ./funder { Category, Funder }
import ./pay { Pay }
import ./plan { Expense, Plan }
import ./pricing { Rates }
import ./units { Amount, Effort, Rate }

pub const january = 2027 * 12

// Random plans run for 30 months from April 2027, so their last grant year is short.
pub const start = january + 3
pub const length = 30

pub type Offset = Int where 0 <= it < length
pub type Salary = Int where 0 <= it <= 900_000_00  // Raises can't take this out of range.
pub data Person { salary: Salary, benefits: Rate, raise: Rate, next_raise: Offset }
pub type Line = work(is_maya: Bool, effort: Effort) | spend(category: Category, monthly: Amount)
pub data Sample { maya: Person, lee: Person, funder: Funder, lines: List<(Line, Offset, Offset)> }

pub fn between(one_end: Offset, other_end: Offset, first: Month = start) -> Period {
  Period { first: first + min(one_end, other_end), last: first + max(one_end, other_end) }
}

fn Person.pay(self) -> Pay {
  Pay { salary: @salary, benefits: @benefits, raise: @raise, next_raise: start - 6 + @next_raise }
}

pub fn Sample.rates(self) -> Rates {
  Rates { funder: @funder, pay: Map.of_pairs([("maya", @maya.pay()), ("lee", @lee.pay())]) }
}

// The plan as it's typed with a start in `first`.
pub fn Sample.plan(self, first: Month = start) -> Plan {
  var plan = Plan("ford", Period { first, last: first + length - 1 })
  for i, (line, one_end, other_end) in @lines {
    period = between(one_end, other_end, first)
    match line {
      :work(is_maya, effort) => plan.assign(if is_maya { "maya" } else { "lee" }, period, effort)
      :spend(category, monthly) => if category.is_expense() {
        plan.set_expense("line-{i}", Expense { category, period, monthly })
      }
    }
  }

  plan
}
