// What a writer puts in a proposal: monthly effort and expenses, for a funder and a period.
import server/store
import ./calendar { Month, Period }
import ./funder { Category }
import ./rejection { Rejection }
import ./units { Amount, Ceiling, Effort, Name }

const max_staff = 100
const max_expenses = 500

// One person's effort in each month from `first` on.
pub data Assignment { first: Month, efforts: List<Effort> }

pub fn Assignment.effort(self, month: Int) -> Effort {
  if @first <= month < @first + @efforts.size { @efforts[month - @first] } else { 0 }
}

// Returns none if there's no effort in any month.
fn Assignment.first_worked(self) -> Int? {
  claim if result is some(first) { @effort(first) > 0 }
  claim every month: Int {
    @effort(month) == 0 or (result is some(first) and first <= month)
  }

  @first + try @efforts.find_where(each => each > 0)
}

// The effort in each month of a period, or none if there isn't any.
fn Assignment.within(self, period: Period) -> Assignment? {
  claim every month: Int {
    (result?.effort(month) else 0)
      == if period.first <= month <= period.last { @effort(month) } else { 0 }
  }

  efforts = period.months().map(month => @effort(month))
  prove every month in period.first..=period.last {
    efforts[month - period.first] == @effort(month)
  }

  if efforts.any(each => each > 0) { Assignment { first: period.first, efforts } } else { none }
}

// What this adds to the other in each month, which is never less than nothing.
pub fn Assignment.above(self, other: Assignment) -> Assignment {
  claim every month: Int {
    result.effort(month) == max(@effort(month) - other.effort(month), 0)
  }

  efforts: List<Effort> =
    List.filled_by(@efforts.size, i => max(@efforts[i] - other.effort(@first + i), 0))
  Assignment { first: @first, efforts }
}

// The amount is spent in every month of the period.
pub data Expense { category: Category, period: Period, monthly: Amount }

pub spec fn Expense.spent(self, month: Int, category: Category) -> Int {
  if @category == category and @period.first <= month <= @period.last { @monthly } else { 0 }
}

// The part of the expense that's spent by the end of a month.
pub fn Expense.through(self, last: Int) -> Expense? {
  if last < @period.first { return none }
  Expense { ..self, period: Period { ..@period, last: min(@period.last, last) } }
}

pub type Plan {
  pub readonly funder: Name,
  pub readonly period: Period,
  pub ceiling: Ceiling? = none,
  pub readonly staff: Map<Name, Assignment> = Map(),
  pub readonly expenses: Map<Name, Expense> = Map(),  // by label
}
  // All of the effort and expenses are within the period.
  claim every _, each in @staff {
    each.first == @period.first and each.efforts.size == @period.last - @period.first + 1
  }
  claim every _, each in @expenses {
    @period.first <= each.period.first and each.period.last <= @period.last
  }

pub Plan is store.Row, Equal

pub fn Plan.new(funder: Name, period: Period) -> Plan { Plan { funder, period } }

pub fn Plan.effort(self, person: Name, month: Int) -> Effort {
  if @staff.get(person) is some(assignment) { assignment.effort(month) } else { 0 }
}

// What's spent under a label in one month and category.
pub spec fn Plan.spent(self, label: Name, month: Int, category: Category) -> Int {
  @expenses.get(label)?.spent(month, category) else 0
}

// The plans have the same effort and expenses in each of these months.
pub spec fn Plan.matches(self, other: Plan, first: Int, last: Int) -> Bool {
  every month in first..=last {
    (every person: Name { @effort(person, month) == other.effort(person, month) })
      and every label: Name {
        every category: Category {
          @spent(label, month, category) == other.spent(label, month, category)
        }
      }
  }
}

// This has the other's effort and expenses, month for month from the start of each.
pub spec fn Plan.has_schedule_of(self, other: Plan) -> Bool {
  shift = @period.first - other.period.first
  @period.last == other.period.last + shift and every month in @period.first..=@period.last {
    (every person: Name {
      @effort(person, month) == other.effort(person, month - shift)
    })
      and every label: Name {
        every category: Category {
          @spent(label, month, category) == other.spent(label, month - shift, category)
        }
      }
  }
}

pub spec fn Plan.has_nothing_before(self, end: Month) -> Bool {
  every month in 2000 * 12..end {
    (every person: Name { @effort(person, month) == 0 }) and every label: Name {
      every category: Category { @spent(label, month, category) == 0 }
    }
  }
}

// Whether there's no effort or spending before a month. An expense of 0 is the same as none.
pub fn Plan.is_empty_before(self, month: Month) -> Bool {
  claim result == @has_nothing_before(month)

  for person, assignment in @staff {
    if assignment.first_worked() is some(first) and first < month {
      prove @effort(person, first) > 0
      return false
    }
  }

  for label, expense in @expenses {
    if expense.monthly > 0 and expense.period.first < month {
      prove @spent(label, expense.period.first, expense.category) > 0
      return false
    }
  }

  true
}

pub spec fn Plan.staff_besides(self, person: Name) -> List<MapEntry<Name, Assignment>> {
  @staff.entry_list().filter(each => each.key != person)
}

// The plans are the same, apart from one person's effort.
pub spec fn Plan.differs_only_for(self, other: Plan, person: Name) -> Bool {
  @funder == other.funder
    and @period == other.period
    and @ceiling == other.ceiling
    and identical(@expenses, other.expenses)
    and identical(@staff_besides(person), other.staff_besides(person))
}

// Replaces a person's effort in some months. Someone who is left with none drops out of the plan.
pub fn Plan.assign(edit self, person: Name, months: Period, effort: Effort) {
  claim @differs_only_for(old self, person)
  claim if succeeds {
    every month: Int {
      @effort(person, month)
        == if months.first <= month <= months.last {
          effort
        } else if @period.has(month) {
          (old self).effort(person, month)
        } else {
          0
        }
    }
  }

  @check_covers(months)
  efforts =
    @period.months().map(month => if months.has(month) { effort } else { @effort(person, month) })
  prove every month in @period.first..=@period.last {
    efforts[month - @period.first]
      == if months.has(month) { effort } else { @effort(person, month) }
  }

  if efforts.all(each => each == 0) {
    @staff.retain((name, _) => name != person)
    return
  }

  if @staff.size >= max_staff and not @staff.has(person) { fail Rejection.full("staff") }
  assignment = Assignment { first: @period.first, efforts }
  proof others_keep_their_places(@staff.entry_list(), person, assignment)
  @staff[person] = assignment
}

proof fn others_keep_their_places(
  staff: [MapEntry<Name, Assignment>],
  person: Name,
  assignment: Assignment,
) {
  claim identical(
    map_with_entry(staff, person, assignment).filter(each => each.key != person),
    staff.filter(each => each.key != person),
  )
}

pub fn Plan.set_expense(edit self, label: Name, expense: Expense) {
  if not expense.category.is_expense() {
    fail Rejection.bad("a category other than salary or benefits")
  }

  @check_covers(expense.period)
  if @expenses.size >= max_expenses and not @expenses.has(label) { fail Rejection.full("expenses") }
  @expenses[label] = expense
}

pub fn Plan.drop_expense(edit self, label: Name) {
  if not @expenses.has(label) { fail Rejection.missing("expense") }
  @expenses.retain((each, _) => each != label)
}

// The same plan with another last month. An earlier one cuts off the effort and expenses after it,
// and a later one adds empty months.
pub fn Plan.ending_in(self, last: Month) -> Plan {
  claim succeeds == (@period.first <= last < @period.first + 120)
  claim if succeeds {
    result.funder == @funder and result.period.first == @period.first and result.period.last == last
  }

  claim if succeeds {
    every person: Name {
      every month: Int {
        result.effort(person, month)
          == if @period.first <= month <= last { @effort(person, month) } else { 0 }
      }
    }
  }

  claim if succeeds {
    every label: Name {
      result.expenses.get(label) == @expenses.get(label)?.through(last)
    }
  }

  period = calendar.period_between(@period.first, last)
    else fail Rejection.bad("a last month that leaves the period from 1 to 120 months")

  var staff = Map<Name, Assignment>(), expenses = Map<Name, Expense>()
  for person, assignment in @staff {
    invariant every name: Name {
      every month: Int {
        (staff.get(name)?.effort(month) else 0)
          == if not _rest.has(name) and period.first <= month <= last {
            @effort(name, month)
          } else {
            0
          }
      }
    }

    if assignment.within(period) is some(kept) { staff[person] = kept }
  }

  for label, expense in @expenses {
    if expense.through(last) is some(kept) { expenses[label] = kept }
  }

  Plan { ..self, period, staff, expenses }
}

// Moves the period, and all of the effort and expenses with it, so that it starts in `first`.
pub fn Plan.move_to(edit self, first: Month) {
  claim never panics
  claim succeeds == (first + (old @period).last - (old @period).first < 2200 * 12)
  claim if succeeds { @period.first == first and @has_schedule_of(old self) }
  claim @funder == old @funder and @ceiling == old @ceiling

  shift = first - @period.first
  @period = @period.shifted(shift) else fail Rejection.bad("a period that ends by 2199-12")
  for _, edit assignment in @staff { assignment.first += shift }
  for _, edit expense in @expenses {
    expense.period = expense.period.shifted(shift) else panic("an expense is within the period")
  }
}

fn Plan.check_covers(self, months: Period) {
  if not (@period.has(months.first) and @period.has(months.last)) {
    fail Rejection.bad("months within the proposal's period")
  }
}
