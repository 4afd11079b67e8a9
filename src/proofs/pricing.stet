// Proves that two plans cost the same in months where they match, whatever else is in them.
part of pricing

proof fn direct_costs_match(
  one: Plan,
  one_rates: Rates,
  other: Plan,
  other_rates: Rates,
  months: Period,
  category: Category,
) {
  require one.matches(other, months.first, months.last)
  require are_alike(one, one_rates, other, other_rates)

  claim direct_cost(one, one_rates, months, category)
    == direct_cost(other, other_rates, months, category)

  prove every person: Name {
    cost_of_person(one, one_rates, person, months, category)
      == cost_of_person(other, other_rates, person, months, category)
  } by {
    person_costs_match(one, one_rates, other, other_rates, person, months, category)
  }

  sums_match(
    SpecMap.of(one.staff),
    SpecMap.of(other.staff),
    each => person_cost(one_rates, each.key, each.value, months, category),
    each => person_cost(other_rates, each.key, each.value, months, category),
  )

  prove every label: Name {
    cost_of_label(one, label, months, category) == cost_of_label(other, label, months, category)
  } by {
    label_costs_what_it_spends(one, label, months, category)
    label_costs_what_it_spends(other, label, months, category)
  }

  sums_match(
    SpecMap.of(one.expenses),
    SpecMap.of(other.expenses),
    each => expense_cost(each.value, months, category),
    each => expense_cost(each.value, months, category),
  )
}

spec fn cost_of_person(
  plan: Plan,
  rates: Rates,
  person: Name,
  months: Period,
  category: Category,
) -> Int {
  assignment = plan.staff.get(person) else return 0
  person_cost(rates, person, assignment, months, category)
}

proof fn person_costs_match(
  one: Plan,
  one_rates: Rates,
  other: Plan,
  other_rates: Rates,
  person: Name,
  months: Period,
  category: Category,
) {
  require every month in months.first..=months.last {
    one.effort(person, month) == other.effort(person, month)
  }

  require are_alike(one, one_rates, other, other_rates)

  claim cost_of_person(one, one_rates, person, months, category)
    == cost_of_person(other, other_rates, person, months, category)
}

spec fn cost_of_label(plan: Plan, label: Name, months: Period, category: Category) -> Int {
  expense = plan.expenses.get(label) else return 0
  expense_cost(expense, months, category)
}

proof fn label_costs_what_it_spends(plan: Plan, label: Name, months: Period, category: Category) {
  claim cost_of_label(plan, label, months, category)
    == range_list(months.first, months.last + 1).sum(month => plan.spent(label, month, category))

  if plan.expenses.get(label) is some(expense) and expense.category == category {
    prove every end in months.first..=months.last + 1 {
      range_list(months.first, end).sum(month => plan.spent(label, month, category))
        == expense.monthly
          * max(min(end, expense.period.last + 1) - max(months.first, expense.period.first), 0)
    }
  }
}

// Two maps have the same sum if each key adds the same to both, where a missing one adds nothing.
proof fn sums_match<V>(
  one: SpecMap<Name, V>,
  other: SpecMap<Name, V>,
  f: fn(MapEntry<Name, V>) -> Int,
  g: fn(MapEntry<Name, V>) -> Int,
) {
  require every key: Name {
    (if one.get(key) is some(value) { f(MapEntry { key, value }) } else { 0 })
      == if other.get(key) is some(value) { g(MapEntry { key, value }) } else { 0 }
  }

  decreases one.size() + other.size()

  claim one.entry_list().sum(f) == other.entry_list().sum(g)

  if (one.entry_list().first() else other.entry_list().first()) is some(entry) {
    sums_match(one.without(entry.key), other.without(entry.key), f, g)
  }
}
