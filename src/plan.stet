// What a writer puts in a proposal: monthly effort and expenses, for a funder and a period.
import server/store
import ./calendar { Month, Period }
import ./funder { Category }
import ./rejection { Rejection }
import ./units { Amount, Ceiling, Effort, Name }

const max_staff = 100
const max_expenses = 500

// One person's effort in each month from `first` on.
pub data Assignment { first: Month, efforts: List<Effort> }

pub fn Assignment.effort(self, month: Int) -> Effort {
  if @first <= month < @first + @efforts.size { @efforts[month - @first] } else { 0 }
}

// The amount is spent in every month of the period.
pub data Expense { category: Category, period: Period, monthly: Amount }

pub type Plan {
  pub readonly funder: Name,
  pub readonly period: Period,
  pub ceiling: Ceiling? = none,
  pub readonly staff: Map<Name, Assignment> = Map(),
  pub readonly expenses: Map<Name, Expense> = Map(),  // by label
}

pub Plan is store.Row, Equal

pub fn Plan.new(funder: Name, period: Period) -> Plan { Plan { funder, period } }

pub fn Plan.effort(self, person: Name, month: Int) -> Effort {
  if @staff.get(person) is some(assignment) { assignment.effort(month) } else { 0 }
}

// Replaces a person's effort in some months. Someone who is left with none drops out of the plan.
pub fn Plan.assign(edit self, person: Name, months: Period, effort: Effort) {
  @check_covers(months)
  efforts =
    @period.months().map(month => if months.has(month) { effort } else { @effort(person, month) })
  if efforts.all(each => each == 0) {
    @staff.retain((name, _) => name != person)
    return
  }

  if @staff.size >= max_staff and not @staff.has(person) { fail Rejection.full("staff") }
  @staff[person] = Assignment { first: @period.first, efforts }
}

pub fn Plan.set_expense(edit self, label: Name, expense: Expense) {
  if not expense.category.is_expense() {
    fail Rejection.bad("a category other than salary or benefits")
  }

  @check_covers(expense.period)
  if @expenses.size >= max_expenses and not @expenses.has(label) { fail Rejection.full("expenses") }
  @expenses[label] = expense
}

pub fn Plan.drop_expense(edit self, label: Name) {
  if not @expenses.has(label) { fail Rejection.missing("expense") }
  @expenses.retain((each, _) => each != label)
}

fn Plan.check_covers(self, months: Period) {
  if not (@period.has(months.first) and @period.has(months.last)) {
    fail Rejection.bad("months within the proposal's period")
  }
}
