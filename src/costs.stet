// What some months cost, in cents: the direct costs by category, and the overhead on them.
import ./funder { Category, Funder }
import ./units { hundred_percent, share }

// An amount for each category, at the category's position.
pub type Direct = [Int; 8]

pub type Costs { pub readonly direct: Direct, pub readonly overhead: Int, pub readonly total: Int }
  claim @total == @direct.sum() + @overhead

pub Costs is Equal

pub fn zero() -> Costs { Costs { direct: [0; 8], overhead: 0, total: 0 } }

pub fn Costs.of(self, category: Category) -> Int { @direct[Int(category)] }

pub fn Costs.plus(self, other: Costs) -> Costs {
  var direct = @direct
  for i, cents in other.direct { direct[i] += cents }
  Costs { direct, overhead: @overhead + other.overhead, total: @total + other.total }
}

pub fn Costs.minus(self, other: Costs) -> Costs {
  var direct = @direct
  for i, cents in other.direct { direct[i] -= cents }
  Costs { direct, overhead: @overhead - other.overhead, total: @total - other.total }
}

// ## Overhead

// The direct costs that are left when the excluded categories are taken away.
pub spec fn allowed(direct: Direct, funder: Funder) -> Int {
  direct.sum()
    - Category.all.sum(each => if funder.excluded.has(each) { direct[Int(each)] } else { 0 })
}

// How far the overhead is from the funder's rate on the allowed costs, in ten-thousandths of a
// cent.
pub spec fn Costs.overhead_error(self, funder: Funder) -> Int {
  @overhead * hundred_percent - allowed(@direct, funder) * funder.overhead
}

// It's right to the nearest cent.
pub spec fn Costs.has_exact_overhead(self, funder: Funder) -> Bool {
  -hundred_percent < 2 * @overhead_error(funder) <= hundred_percent
}

// It's less than a cent out.
pub spec fn Costs.has_close_overhead(self, funder: Funder) -> Bool {
  -hundred_percent < @overhead_error(funder) < hundred_percent
}

// The direct costs that the funder pays overhead on.
pub fn eligible(direct: Direct, funder: Funder) -> Int {
  claim result == allowed(direct, funder)

  Category.all.sum(each => if funder.excluded.has(each) { 0 } else { direct[Int(each)] })
}

pub fn with_overhead(direct: Direct, funder: Funder) -> Costs {
  claim result.direct == direct and result.has_exact_overhead(funder)

  overhead = share(eligible(direct, funder), funder.overhead)
  Costs { direct, overhead, total: direct.sum() + overhead }
}

pub proof fn errors_add_up(first: Costs, second: Costs, both: Costs, funder: Funder) {
  require every i in 0..8 { both.direct[i] == first.direct[i] + second.direct[i] }
  require both.overhead == first.overhead + second.overhead

  claim both.overhead_error(funder) == first.overhead_error(funder) + second.overhead_error(funder)

  allowed_costs_add_up(first.direct, second.direct, both.direct, funder)
}

proof fn allowed_costs_add_up(first: Direct, second: Direct, both: Direct, funder: Funder) {
  require every i in 0..8 { both[i] == first[i] + second[i] }

  claim allowed(both, funder) == allowed(first, funder) + allowed(second, funder)
}

// Someone who spends more in a category that's excluded is charged no more overhead.
pub proof fn excluded_costs_bear_no_overhead(one: Direct, other: Direct, funder: Funder) {
  require every each: Category {
    funder.excluded.has(each) or one[Int(each)] == other[Int(each)]
  }

  claim with_overhead(one, funder).overhead == with_overhead(other, funder).overhead
}

pub proof fn uncharged_costs_can_be_excluded(amounts: Costs, earlier: Funder, later: Funder) {
  require amounts.has_exact_overhead(earlier) and later.overhead == earlier.overhead
  require every each: Category { amounts.of(each) >= 0 }
  require amounts.overhead == 0 or every each: Category {
    if later.excluded.has(each) { earlier.excluded.has(each) or amounts.of(each) == 0 }
  }

  claim 2 * amounts.overhead_error(later) <= hundred_percent

  prove amounts.overhead == 0 or allowed(amounts.direct, later) >= allowed(amounts.direct, earlier)
}
