import ./calendar { Period }

const january = 2027 * 12
const half_year = Period { first: january, last: january + 5 }
const reading = ProposalId { writer: "ann", name: "reading" }

fn office() -> State {
  var state = State.new()
  pay = Pay { salary: 60_000_00, benefits: 0, raise: 0, next_raise: january }
  state.set_person("maya", pay)
  state.set_person("lee", pay)
  state.set_funder("ford", Funder { overhead: 10_00, excluded: [] })
  state
}

// Returns whether the rules allow this edit of a State in which `reading` is pending.
fn is_allowed(make_edit: fn(edit State) fails Rejection) -> Bool {
  var before = office()
  before.add_draft(reading, Plan("ford", half_year))
  _ = before.submit(reading)

  var after = copy before, tx = saved_state.fake_tx("", Moment.epoch())
  make_edit(edit after)
  saved_state.run_rules(before, after, edit tx)
  tx.broken_rule is none
}

test "the store refuses a change to a submitted budget" {
  expect is_allowed(state => state.return_to_draft("ann", reading))
  expect not is_allowed(state => state.proposals.remove(reading))
  expect not is_allowed(state => {
    _ = state.proposals.update(reading, row => row.edit_value(found => { found.plan.ceiling = 5 }))
  })

  expect not is_allowed(state => {
    rates = Rates { funder: Funder { overhead: 0, excluded: [] }, pay: Map() }
    _ = state.proposals.update(reading, row => row.edit_value(found => {
      found.status = :pending(rates)
    }))
  })
}

test "one writer can't use up the room for proposals" {
  var state = office()
  plan = Plan("ford", half_year)
  for i in 0..1_000 {
    state.add_draft(ProposalId { writer: "ann", name: "p{i}" }, plan)
  }

  expect state.add_draft(reading, plan) fails :full(_)
  state.add_draft(ProposalId { writer: "bo", name: "reading" }, plan)
}
