// A plan's costs by month, by grant year and in all.
import ./calendar { Period }
import ./costs { Costs }
import ./funder { Category, Funder }
import ./plan { Plan }
import ./pricing { Rates, can_be_priced, direct_cost, is_price_of, price }
import ./units { hundred_percent }

pub type Year {
  pub readonly period: Period,
  pub readonly months: List<Costs>,
  pub readonly costs: Costs,
}
  claim @months.size == @period.last - @period.first + 1
  claim every category: Category {
    @months.sum(month => month.of(category)) == @costs.of(category)
  }
  claim @months.sum(month => month.overhead) == @costs.overhead
  claim @months.sum(month => month.total) == @costs.total

pub type Budget { pub readonly years: List<Year>, pub readonly costs: Costs }
  claim every category: Category {
    @years.sum(year => year.costs.of(category)) == @costs.of(category)
  }
  claim @years.sum(year => year.costs.overhead) == @costs.overhead
  claim @years.sum(year => year.costs.total) == @costs.total

// A month's overhead may be a cent's rounding away from the rate, but the year's is exact.
spec fn Year.follows(self, funder: Funder) -> Bool {
  @costs.has_exact_overhead(funder) and every month in @months { month.has_close_overhead(funder) }
}

// The year costs what the plan says, and so do its first month, its first two, and so on.
pub spec fn Year.is_priced_from(self, plan: Plan, rates: Rates) -> Bool {
  is_price_of(@costs, plan, rates, @period) and every last in @period.first..=@period.last {
    every category: Category {
      @months[..last - @period.first + 1].sum(month => month.of(category))
        == direct_cost(plan, rates, Period { first: @period.first, last }, category)
    }
  }
}

pub fn Budget.new(plan: Plan, rates: Rates) -> Budget {
  claim if can_be_priced(plan, rates) { succeeds }

  claim if succeeds { rates.cover(plan) }

  // It has each of the plan's grant years, in order, with the plan's costs.
  claim if succeeds {
    result.years.map(year => year.period) == plan.period.grant_years()
  }

  claim if succeeds {
    every year in result.years { year.is_priced_from(plan, rates) }
  }

  claim if succeeds {
    every year in result.years { year.follows(rates.funder) }
  }

  var years = List<Year>(), total = costs.zero()
  for period in plan.period.grant_years() {
    year = price_year(plan, rates, period)
    total = total.plus(year.costs)
    years.push(year)
  }

  Budget { years, costs: total }
}

// A month costs what it adds to the year so far. So the months add up to the year, and their
// rounding errors don't pile up.
fn price_year(plan: Plan, rates: Rates, period: Period) -> Year {
  claim if can_be_priced(plan, rates) { succeeds }
  claim if succeeds { result.follows(rates.funder) }
  claim if succeeds { rates.cover(plan) }
  claim if succeeds {
    result.period == period and result.is_priced_from(plan, rates)
  }

  var months = List<Costs>(), so_far = costs.zero()
  for done, last in period.months() {
    // Both ends of a month are within half a cent, which keeps the month itself within one.
    invariant so_far.has_exact_overhead(rates.funder)
    invariant months.size == done
    invariant done == 0 or rates.cover(plan)
    invariant every category: Category {
      months.sum(month => month.of(category)) == so_far.of(category)
    }

    invariant done == 0 or is_price_of(so_far, plan, rates, Period {
      first: period.first,
      last: period.first + done - 1,
    })

    invariant every end in period.first..period.first + done {
      every category: Category {
        months[..end - period.first + 1].sum(month => month.of(category))
          == direct_cost(plan, rates, Period { first: period.first, last: end }, category)
      }
    }

    to_date = price(plan, rates, Period { first: period.first, last })
    added = to_date.minus(so_far)
    proof costs.errors_add_up(so_far, added, to_date, rates.funder)
    months.push(added)
    so_far = to_date
  }

  Year { period, months, costs: so_far }
}

// ## Comparing plans

pub proof fn matching_plans_cost_the_same(
  one: Plan,
  one_rates: Rates,
  other: Plan,
  other_rates: Rates,
) {
  require one.period == other.period and one.matches(other, one.period.first, one.period.last)
  require pricing.are_alike(one, one_rates, other, other_rates)

  claim if Budget(one, one_rates) returns first and Budget(other, other_rates) returns second {
    first.costs == second.costs
      and every i, year in first.years { year.costs == second.years[i].costs }
  }

  if Budget(one, one_rates) returns first and Budget(other, other_rates) returns second {
    prove every i, year in first.years { year.costs == second.years[i].costs } by {
      pricing.matching_months_cost_the_same(
        one,
        one_rates,
        other,
        other_rates,
        year.period,
        year.costs,
        second.years[i].costs,
      )
    }

    prove every category: Category { first.costs.of(category) == second.costs.of(category) }
  }
}

// A moved plan costs what any other does that has the same effort and expenses from the same start.
pub proof fn moved_plan_costs_as_if_typed(original: Plan, moved: Plan, typed: Plan, rates: Rates) {
  require moved.has_schedule_of(original) and typed.has_schedule_of(original)
  require moved.period.first == typed.period.first

  claim if Budget(moved, rates) returns one and Budget(typed, rates) returns other {
    one.costs == other.costs and every i, year in one.years { year.costs == other.years[i].costs }
  }

  matching_plans_cost_the_same(moved, rates, typed, rates)
}

// ## Exclusions that come later

// `terms` are those that the budget was priced with.
pub spec fn Budget.charges_overhead_on(self, category: Category, terms: Funder) -> Bool {
  @costs.overhead > 0 and @costs.of(category) > 0 and not terms.excluded.has(category)
}

// That test only looks at the totals. But if it finds nothing, no grant year has more overhead than
// the agreed rate on the categories that are still allowed.
pub proof fn later_exclusions_are_honored(plan: Plan, rates: Rates, excluded: List<Category>) {
  claim if Budget(plan, rates) returns budget
      and every category in excluded { not budget.charges_overhead_on(category, rates.funder) } {
    every year in budget.years {
      2 * year.costs.overhead_error(Funder { ..rates.funder, excluded }) <= hundred_percent
    }
  }

  if Budget(plan, rates) returns budget
      and every category in excluded { not budget.charges_overhead_on(category, rates.funder) } {
    prove every year in budget.years {
      year.costs.overhead >= 0 and every category: Category { year.costs.of(category) >= 0 }
    } by {
      pricing.no_price_is_negative(year.costs, plan, rates, year.period)
    }

    prove every year in budget.years {
      2 * year.costs.overhead_error(Funder { ..rates.funder, excluded }) <= hundred_percent
    } by {
      prove year.costs.overhead <= budget.costs.overhead

      // A category that the whole budget spends nothing on is empty in each year too.
      prove every category: Category { year.costs.of(category) <= budget.costs.of(category) }
      costs.uncharged_costs_can_be_excluded(year.costs, rates.funder, Funder {
        ..rates.funder,
        excluded,
      })
    }
  }
}
