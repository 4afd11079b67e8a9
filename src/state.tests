import ./calendar { Period }
import ./funder { Category }
import ./plan { Expense }
import ./samples { Offset, Sample, january }

const half_year = Period { first: january, last: january + 5 }
const reading = ProposalId { writer: "ann", name: "reading" }

fn office() -> State {
  var state = State.new()
  pay = Pay { salary: 60_000_00, benefits: 0, raise: 0, next_raise: january }
  state.set_person("maya", pay)
  state.set_person("lee", pay)
  state.set_funder("ford", Funder { overhead: 10_00, excluded: [] })
  state
}

// Returns whether the rules allow this edit of a State in which `reading` is pending.
fn is_allowed(make_edit: fn(edit State) fails Rejection) -> Bool {
  var before = office()
  before.add_draft(reading, Plan("ford", half_year))
  _ = before.submit(reading)

  var after = copy before, tx = saved_state.fake_tx("", Moment.epoch())
  make_edit(edit after)
  saved_state.run_rules(before, after, edit tx)
  tx.broken_rule is none
}

test "the store refuses a change to a submitted budget" {
  expect is_allowed(state => state.return_to_draft("ann", reading))
  expect not is_allowed(state => state.proposals.remove(reading))
  expect not is_allowed(state => {
    _ = state.proposals.update(reading, row => row.edit_value(found => { found.plan.ceiling = 5 }))
  })

  expect not is_allowed(state => {
    rates = Rates { funder: Funder { overhead: 0, excluded: [] }, pay: Map() }
    _ = state.proposals.update(reading, row => row.edit_value(found => {
      found.status = :pending(rates)
    }))
  })
}

test "one writer can't use up the room for proposals" {
  var state = office()
  plan = Plan("ford", half_year)
  for i in 0..1_000 {
    state.add_draft(ProposalId { writer: "ann", name: "p{i}" }, plan)
  }

  expect state.add_draft(reading, plan) fails :full(_)
  state.add_draft(ProposalId { writer: "bo", name: "reading" }, plan)
}

test "an amendment counts toward its writer's proposals" {
  var state = submitted_on(Funder { overhead: 0, excluded: [] }, none)
  state.award("fay", reading)
  for i in 1..1_000 {
    state.add_draft(reading.sibling("p{i}"), Plan("ford", half_year))
  }

  expect state.add_amendment(reading.sibling("more"), "reading", january, none) fails :full(_)
}

// ## Exclusions that come after a proposal is submitted

// Submits `reading` on these terms, with a cost in every category but `unused`.
fn submitted_on(terms: Funder, unused: Category?) -> State {
  var state = office(), plan = Plan("ford", half_year)
  benefits = if unused == Category.benefits { 0 } else { 25_00 }
  state.set_person("maya", Pay { salary: 60_000_00, benefits, raise: 0, next_raise: january })
  state.set_funder("ford", terms)
  if unused != Category.salary { plan.assign("maya", half_year, 10_00) }
  for category in Category.all.filter(each => each.is_expense()) {
    monthly = if unused == category { 0 } else { 1 }
    plan.set_expense(category.name, Expense { category, period: half_year, monthly })
  }

  state.add_draft(reading, plan)
  _ = state.submit(reading)
  state
}

test "excluding any category that bears overhead holds up the award until it's resubmitted" {
  category = each(Category.all)
  var state = submitted_on(Funder { overhead: 100_00, excluded: [] }, none)
  state.set_funder("ford", Funder { overhead: 100_00, excluded: [category] })
  expect state.award("fay", reading) fails :stale(named) and named == category.name

  state.return_to_draft("ann", reading)
  direct = 3_000_00 + 750_00 + 6 * 6
  excluded = match category {
    :salary => 3_000_00
    :benefits => 750_00
    else => 6
  }

  expect state.submit(reading) == 2 * direct - excluded
  expect state.award("fay", reading) succeeds
}

test "an exclusion that the proposal charges no overhead on doesn't hold up the award" {
  category = each(Category.all)
  var state = match each(0..3) {
    0 => submitted_on(Funder { overhead: 100_00, excluded: [category] }, none)
    1 => submitted_on(Funder { overhead: 100_00, excluded: [] }, category)
    else => submitted_on(Funder { overhead: 0, excluded: [] }, none)
  }

  sent = state.proposal("ann", reading).submitted_rates()
  state.set_funder("ford", Funder { overhead: 5_00, excluded: [category] })
  state.set_funder("city", Funder { overhead: 5_00, excluded: Category.all.map(each => each) })
  state.award("fay", reading)
  expect state.proposal("ann", reading).submitted_rates() == sent
}

test "an award that's revoked has to suit the exclusions again" {
  var state = submitted_on(Funder { overhead: 10_00, excluded: [:travel] }, none)
  state.award("fay", reading)
  state.set_funder("ford", Funder { overhead: 0, excluded: [:travel, :other] })
  state.revoke("fay", reading)
  expect state.award("fay", reading) fails :stale("other")
}

const revised = reading.sibling("revised")

test "the store refuses any change to a replaced award" {
  var before = submitted_on(Funder { overhead: 0, excluded: [] }, none)
  before.award("fay", reading)
  before.add_amendment(revised, "reading", january, none)
  _ = before.submit(revised)
  before.award("fay", revised)

  replaced = before.proposal("ann", reading)
  rates = replaced.submitted_rates() else panic("it was submitted")
  status: proposal.Status = each(:draft, :pending(rates), :awarded(rates))
  var after = copy before, tx = saved_state.fake_tx("", Moment.epoch())
  after.proposals.put(reading, Frozen.of(Proposal { ..replaced, status }))
  saved_state.run_rules(before, after, edit tx)
  expect tx.broken_rule is not none
}

test "an amendment keeps the overhead that its award won on an excluded category, and gains none" {
  (category, extra) = (each(Category.all.filter(each => each.is_expense())), each(0, 1))
  var state = submitted_on(Funder { overhead: 100_00, excluded: [] }, none)
  state.award("fay", reading)
  state.set_funder("ford", Funder { overhead: 0, excluded: [category] })

  // The award spends a cent a month. This moves its last three to a new month, and adds staff time.
  state.add_amendment(revised, "reading", january + 3, january + 6)
  (early, late) =
    (Period { ..half_year, last: january + 2 }, Period { first: january + 6, last: january + 6 })
  state.edit_draft(revised, draft => {
    draft.set_expense(category.name, Expense { category, period: early, monthly: 1 })
    draft.set_expense("moved", Expense { category, period: late, monthly: 3 + extra })
    draft.assign("lee", late, 50_00)
    draft.plan.ceiling = none
  })

  if extra == 0 {
    _ = state.submit(revised)
    state.return_to_draft("ann", revised)
  } else {
    expect state.submit(revised) fails :stale_amendment(named) and named == category.name
  }

  // AWARD checks too, since the exclusion can come while it's pending.
  state.set_funder("ford", Funder { overhead: 0, excluded: [] })
  _ = state.submit(revised)
  state.set_funder("ford", Funder { overhead: 0, excluded: [category] })
  if extra == 0 {
    expect state.award("fay", revised) succeeds
  } else {
    expect state.award("fay", revised) fails :stale_amendment(named) and named == category.name
  }
}

test "an amendment that changes nothing costs what its award does, and can be awarded" (
  won: Sample,
  today: Sample,
  from: Offset,
) {
  var state = State.new()
  set_rates(edit state, won.rates())
  state.add_draft(reading, won.plan())
  total = state.submit(reading)
  state.award("fay", reading)
  set_rates(edit state, today.rates())

  state.add_amendment(revised, "reading", samples.start + from, none)
  draft = state.draft(revised).plan
  expect draft.staff == won.plan().staff and draft.expenses == won.plan().expenses
  expect state.submit(revised) == total
  expect state.award("fay", revised, total) succeeds
}

test "SUBMIT refuses an amendment just when AWARD would call it stale, and both say why" (
  won: Sample,
  wanted: Sample,
  excluded: List<Category>,
) {
  var state = State.new()
  rates = won.rates()
  set_rates(edit state, rates)
  state.add_draft(reading, won.plan())
  _ = state.submit(reading)
  state.award("fay", reading)
  state.add_amendment(revised, "reading", samples.start, none)
  state.edit_draft(revised, draft => { draft.plan = wanted.plan() })

  // In `early`, it's submitted before the exclusions change.
  var early = copy state
  _ = early.submit(revised)
  today = Funder { ..rates.funder, excluded }
  early.set_funder("ford", today)
  state.set_funder("ford", today)

  (was, now) = (Budget(won.plan(), rates).costs, Budget(wanted.plan(), rates).costs)
  grown = excluded.filter(each => now.of(each) > was.of(each) and not won.funder.excluded.has(each))
  if now.overhead > 0 and grown.first() is some(category) {
    reason =
      "stale this spends more than its award on {category.name}, which the funder now excludes"
    expect state.submit(revised) fails refusal and "{refusal}" == reason
    expect early.award("fay", revised) fails refusal and "{refusal}" == reason
  } else {
    expect state.submit(revised) == now.total
    expect state.award("fay", revised) succeeds and early.award("fay", revised) succeeds
  }
}

fn set_rates(edit state: State, rates: Rates) {
  state.set_funder("ford", rates.funder)
  for person, pay in rates.pay { state.set_person(person, pay) }
}

// ## The limit on submitted proposals

// Gives each of ten writers 1,000 drafts, and returns their ids.
fn add_crowd(edit state: State) -> List<ProposalId> {
  ids = List.filled_by(10_000, i => ProposalId { writer: "w{i / 1_000}", name: "p{i}" })
  for id in ids {
    state.add_draft(id, Plan("ford", Period { first: january, last: january }))
  }

  ids
}

test "other writers' drafts take up none of my room" {
  var state = office()
  _ = add_crowd(edit state)
  expect state.add_draft(reading, Plan("ford", half_year)) succeeds
  expect state.submit(reading) succeeds
}

test "there's room for 10,000 proposals that are pending or awarded" {
  var state = office()
  ids = add_crowd(edit state)
  _ = state.submit(ids[0])
  state.award("fay", ids[0])
  for id in ids[1..] { _ = state.submit(id) }

  state.add_draft(reading, Plan("ford", half_year))
  expect state.submit(reading) fails :full("submitted proposals")
  state.return_to_draft("fay", ids[1])
  expect state.submit(reading) succeeds
}

test "a replaced award still takes up room, and needs no more to be replaced" {
  var state = office()
  ids = add_crowd(edit state)
  _ = state.submit(ids[0])
  state.award("fay", ids[0])
  state.delete_draft(ids[1])
  state.add_amendment(ids[1], ids[0].name, january, none)
  for id in ids[1..] { _ = state.submit(id) }

  state.award("fay", ids[1])
  expect state.add_draft(ids[0].sibling("more"), Plan("ford", half_year)) fails :full("proposals")
  state.add_draft(reading, Plan("ford", half_year))
  expect state.submit(reading) fails :full("submitted proposals")
}
