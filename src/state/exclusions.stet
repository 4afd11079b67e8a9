// Whether a budget suits the categories that its funder excludes today.
part of state

// A funder that hasn't been entered yet excludes nothing.
pub spec fn State.exclusions(self, funder: Name) -> List<Category> {
  @funders.row(funder)?.excluded else []
}

// At these rates, the plan has no overhead on anything that its funder excludes today, unless it's
// an amendment that spends no more on that than its award.
spec fn State.suits_exclusions(self, plan: Plan, rates: Rates, amends: Frozen<Amendment>?) -> Bool {
  @funders.row(plan.funder) is some(today)
    and Budget(plan, rates) returns budget
    and if amends is some(award) {
      Budget(award.plan, award.rates) returns won and every category in today.excluded {
        not budget.charges_overhead_on(category, rates.funder)
          or budget.costs.of(category) <= won.costs.of(category)
      }
    } else {
      every category in today.excluded { not budget.charges_overhead_on(category, rates.funder) }
    }
}

// The funder may have excluded a category since the `rates` that gave this budget were fixed.
fn State.check_exclusions(self, proposal: Proposal, rates: Rates, budget: Budget) {
  claim if Budget(proposal.plan, rates) returns priced and identical(priced, budget) {
    succeeds == @suits_exclusions(proposal.plan, rates, proposal.amends)
  }

  excluded_today = @funder(proposal.plan.funder).excluded
  charged = excluded_today.filter(category => bears_overhead(category, budget.costs, rates))
  if proposal.amends is some(amendment) {
    // An amendment keeps its overhead on as much as its award won.
    won = Budget(amendment.plan, amendment.rates).costs
    if charged.first_where(each => budget.costs.of(each) > won.of(each)) is some(category) {
      fail Rejection.stale_amendment(category.name)
    }
  } else if charged.first() is some(category) {
    fail Rejection.stale(category.name)
  }
}

fn bears_overhead(category: Category, amounts: Costs, rates: Rates) -> Bool {
  amounts.overhead > 0 and amounts.of(category) > 0 and not rates.funder.excluded.has(category)
}
