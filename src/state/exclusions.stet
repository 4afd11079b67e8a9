// Whether a budget suits the categories that its funder excludes today.
part of state

// A funder that hasn't been entered yet excludes nothing.
pub spec fn State.exclusions(self, funder: Name) -> List<Category> {
  @funders.row(funder)?.excluded else []
}

// At these rates, the plan has no overhead on anything that its funder excludes today, unless it's
// an amendment that spends no more on that than its award.
spec fn State.suits_exclusions(self, plan: Plan, rates: Rates, amends: Frozen<Amendment>?) -> Bool {
  @funders.row(plan.funder) is some(today)
    and Budget(plan, rates) returns budget
    and if amends is some(award) {
      Budget(award.plan, award.rates) returns won and every category in today.excluded {
        not budget.charges_overhead_on(category, rates.funder)
          or budget.costs.of(category) <= won.costs.of(category)
      }
    } else {
      every category in today.excluded { not budget.charges_overhead_on(category, rates.funder) }
    }
}

// The funder may have excluded a category since these terms were fixed. An amendment can keep its
// overhead on the costs that its award has `won`.
fn State.check_exclusions(self, funder: Name, budget: Budget, terms: Funder, won: Costs?) {
  claim succeeds
    == (@funders.row(funder) is some(today) and every category in today.excluded {
      not budget.charges_overhead_on(category, terms)
        or (won is some(kept) and budget.costs.of(category) <= kept.of(category))
    })

  submitted = budget.costs
  for category in @funder(funder).excluded {
    is_charged =
      submitted.overhead > 0 and submitted.of(category) > 0 and not terms.excluded.has(category)
    if not is_charged { continue }
    kept = won else fail Rejection.stale(category.name)
    if submitted.of(category) > kept.of(category) { fail Rejection.stale_amendment(category.name) }
  }
}
