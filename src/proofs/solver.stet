// Proves that more effort never costs less, from a whole budget down to one person.
part of solver

proof fn more_effort_never_costs_less(unknown: Unknown, less: Effort, more: Effort) {
  require less <= more

  claim if unknown.total_at(less) returns low and unknown.total_at(more) returns high {
    low <= high
  }

  if unknown.plan_at(less) returns small and unknown.plan_at(more) returns large {
    budget_grows(small, large, unknown.person, unknown.rates)
  }
}

// The only difference is that `large` may have more of one person's effort.
spec fn has_more_effort(small: Plan, large: Plan, person: Name) -> Bool {
  large.differs_only_for(small, person)
    and every month: Int { small.effort(person, month) <= large.effort(person, month) }
}

proof fn budget_grows(small: Plan, large: Plan, person: Name, rates: Rates) {
  require has_more_effort(small, large, person)

  claim if Budget(small, rates) returns low and Budget(large, rates) returns high {
    low.costs.total <= high.costs.total
  }

  if Budget(small, rates) returns low and Budget(large, rates) returns high {
    prove every i, year in low.years { year.costs.total <= high.years[i].costs.total } by {
      price_grows(small, large, person, rates, year.period, year.costs, high.years[i].costs)
    }
  }
}

proof fn price_grows(
  small: Plan,
  large: Plan,
  person: Name,
  rates: Rates,
  months: Period,
  low: Costs,
  high: Costs,
) {
  require has_more_effort(small, large, person)
  require is_price_of(low, small, rates, months) and is_price_of(high, large, rates, months)

  claim low.total <= high.total

  prove every category: Category { low.of(category) <= high.of(category) } by {
    direct_cost_grows(small, large, person, rates, months, category)
  }

  total_grows(low, high, rates)
}

proof fn total_grows(low: Costs, high: Costs, rates: Rates) {
  require every category: Category { low.of(category) <= high.of(category) }
  require low.has_exact_overhead(rates.funder) and high.has_exact_overhead(rates.funder)

  claim low.total <= high.total

  prove allowed(low.direct, rates.funder) <= allowed(high.direct, rates.funder)

  // Rounding keeps the order, so more allowed costs never bear less overhead.
  prove low.overhead <= high.overhead
}

proof fn direct_cost_grows(
  small: Plan,
  large: Plan,
  person: Name,
  rates: Rates,
  months: Period,
  category: Category,
) {
  require has_more_effort(small, large, person)

  claim direct_cost(small, rates, months, category) <= direct_cost(large, rates, months, category)

  staff_costs_split(small, person, rates, months, category)
  staff_costs_split(large, person, rates, months, category)
  person_cost_grows(
    rates,
    person,
    assignment_of(small, person),
    assignment_of(large, person),
    months,
    category,
  )
}

// Someone with no effort isn't in the plan at all.
spec fn assignment_of(plan: Plan, person: Name) -> Assignment {
  plan.staff.get(person) else Assignment { first: plan.period.first, efforts: [] }
}

proof fn staff_costs_split(
  plan: Plan,
  person: Name,
  rates: Rates,
  months: Period,
  category: Category,
) {
  claim staff_costs(plan, rates, months, category)
    == person_cost(rates, person, assignment_of(plan, person), months, category)
      + plan.staff_besides(person)
        .sum(each => person_cost(rates, each.key, each.value, months, category))
}

proof fn person_cost_grows(
  rates: Rates,
  person: Name,
  small: Assignment,
  large: Assignment,
  months: Period,
  category: Category,
) {
  require every month: Int { small.effort(month) <= large.effort(month) }

  claim person_cost(rates, person, small, months, category)
    <= person_cost(rates, person, large, months, category)
}
