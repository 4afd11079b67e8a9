import ./samples { Line, Offset, Sample }
import ./budget { Budget }

// What's spent under each label in a month.
fn spending(plan: Plan, month: Int) -> Set<Text> {
  Set.of(plan.expenses.filter_map((label, expense) => {
    if not expense.period.has(month) or expense.monthly == 0 { return none }
    "{label} {expense.category.name} {expense.monthly}"
  }))
}

// An edit of the expense with one of a sample's first labels, or of someone's effort.
data Edit { line: Line?, label: Int where 0 <= it < 4, one_end: Offset, other_end: Offset }

fn Edit.apply_to(self, edit draft: Proposal) {
  (label, period) = ("line-{@label}", samples.between(@one_end, @other_end))
  match @line {
    none => draft.drop_expense(label)
    some(:work(is_maya, effort)) =>
      draft.assign(if is_maya { "maya" } else { "lee" }, period, effort)
    some(:spend(category, monthly)) =>
      draft.set_expense(label, Expense { category, period, monthly })
  }
}

test "no edit of an amendment changes a closed month, and an expense is locked only if it would" (
  sample: Sample,
  one_end: Offset,
  other_end: Offset,
  edits: List<Edit>,
) {
  (won, rates, open) = (sample.plan(), sample.rates(), samples.between(one_end, other_end))
  amendment = Amendment { award: "won", from: open.first, plan: won, rates }
  var draft = Proposal { plan: won.ending_in(open.last), amends: Frozen.of(amendment) }
  closed = won.period.months().filter(month => month < open.first)
  for change in edits {
    var ordinary = Proposal { plan: draft.plan }
    change.apply_to(edit ordinary) catch _ { continue }
    change.apply_to(edit draft) catch e {
      expect e is :locked(_)
      expect change.line is some(:work(_, _))
        or closed.any(month => spending(ordinary.plan, month) != spending(won, month))
    }
  }

  was = Budget(won, rates).years.flat_map(year => year.months)
  now = Budget(draft.plan, rates).years.flat_map(year => year.months)
  for i, month in closed {
    expect now[i] == was[i] and spending(draft.plan, month) == spending(won, month)
    for person, _ in rates.pay {
      expect draft.plan.effort(person, month) == won.effort(person, month)
    }
  }
}

// Everyone's effort in a month, and what's spent in it.
fn contents(plan: Plan, month: Int) -> (Effort, Effort, Set<Text>) {
  (plan.effort("maya", month), plan.effort("lee", month), spending(plan, month))
}

type Shift = Int where -samples.length <= it <= samples.length

test "moving an amendment is locked just when it would change a closed month" (
  sample: Sample,
  from: Offset,
  shift: Shift,
) {
  (won, first) = (sample.plan(), samples.start + shift)
  amendment = Amendment {
    award: "won",
    from: samples.start + from,
    plan: won,
    rates: sample.rates(),
  }

  original = Proposal { plan: won, amends: Frozen.of(amendment) }
  typed = sample.plan(first)
  earliest = min(first, samples.start)

  var draft = copy original
  if any month in earliest..amendment.from { contents(typed, month) != contents(won, month) } {
    expect draft.move_to(first) fails :locked(named) and named == amendment.from
  } else {
    draft.move_to(first)
    expect draft == Proposal { ..original, plan: typed }
    draft.move_to(samples.start)
  }

  expect draft == original
}
