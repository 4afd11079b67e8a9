// Lemmas about the State. None of this runs.
part of state

// ## A new State keeps the rules

pub proof fn nobody_starts_overbooked() { claim State {}.nobody_is_overbooked() }

pub proof fn starts_knowing_all_staff() { claim State {}.knows_all_staff() }

pub proof fn starts_keeping_closed_months() { claim State {}.keeps_closed_months() }

pub proof fn starts_with_amendments_in_order() { claim State {}.amendments_are_in_order() }

// ## Another writer's draft

pub proof fn hidden_draft_is_not_listed(one: State, other: State, secret: ProposalId, user: Name) {
  require one.differs_by_draft(other, secret) and secret.writer != user

  claim identical(one.visible_to(user), other.visible_to(user))
}

// Someone else's draft makes no difference to what REVOKE or AMEND finds.
pub proof fn hidden_draft_amends_nothing(
  one: State,
  other: State,
  secret: ProposalId,
  award: ProposalId,
) {
  require one.differs_by_draft(other, secret)

  claim one.pending_amendment(award) == other.pending_amendment(award)
  claim secret.writer == award.writer or one.amendment_count(award) == other.amendment_count(award)

  prove every id: ProposalId {
    one.is_pending_amendment(id, award) == other.is_pending_amendment(id, award)
  }
}

// Nor does it make a difference to which names are taken.
pub proof fn hidden_draft_replaces_nothing(
  one: State,
  other: State,
  secret: ProposalId,
  id: ProposalId,
) {
  require one.differs_by_draft(other, secret)

  claim one.has_replaced_an_award(id) == other.has_replaced_an_award(id)
}

// ## Awards

proof fn one_award_is_left_out(
  state: State,
  user: Name,
  award: ProposalId,
  person: Name,
  month: Int,
) {
  spec visible =
    state.proposals.entries().filter(((id, each)) => id.writer == user or each.status is not :draft)
  claim awarded_effort(visible.filter(((id, _)) => id != award), person, month)
    == state.awarded_besides(award, person, month)

  // No id is in the table twice.
  entries = state.proposals.entries()
  if entries.find_where(((id, _)) => id == award) is some(at) {
    prove every i, entry in entries { i == at or entry.0 != award }
  }
}

// An amendment that changes nothing costs what its award does, and nothing holds it up.
pub proof fn unchanged_amendment_can_be_awarded(state: State, id: ProposalId) {
  require state.nobody_is_overbooked()
    and state.keeps_closed_months()
    and state.amendments_are_in_order()

  claim if state.stored(id) is some(sent)
      and sent.status is :pending(rates)
      and sent.amends is some(award)
      and award.is_unchanged_in(sent.plan)
      and Budget(sent.plan, rates) returns now
      and Budget(award.plan, award.rates) returns was {
    now.costs == was.costs and state.can_award(id)
  }

  if state.stored(id) is some(sent)
      and sent.status is :pending(rates)
      and sent.amends is some(award)
      and award.is_unchanged_in(sent.plan) {
    amendment.unchanged_plan_keeps_its_price(award, sent.plan, rates)
  }
}
