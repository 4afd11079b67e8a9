// Starting an amendment, and the link between it and its award.
part of state

// Starts a draft that's a copy of the same writer's award, and ends in `last` if that's given.
pub fn State.add_amendment(edit self, id: ProposalId, award: Name, from: Month, last: Month?) {
  // It starts with the award's effort and expenses, in all of the months that it keeps.
  claim if succeeds {
    (old self).stored(id.sibling(award)) is some(original)
      and @stored(id) is some(draft)
      and draft.status is :draft
      and draft.amends is some(copied)
      and copied.award == award
      and copied.from == from
      and identical(copied.plan, original.plan)
      and original.status is :awarded(won)
      and identical(copied.rates, won)
      and draft.plan.period.last == (last else original.plan.period.last)
      and draft.plan.matches(original.plan, draft.plan.period.first, draft.plan.period.last)
      and draft.keeps_closed_months()
  }

  found = @proposal(id.writer, id.sibling(award))
  :awarded(rates) = found.status else fail Rejection.status(found.status.word())
  @check_is_unused(id)
  if @amendment_count(id.sibling(award)) > 0 { fail Rejection.exists("an amendment of that award") }

  var plan = found.plan.ending_in(last else found.plan.period.last)
  if not plan.period.has(from) { fail Rejection.bad("a month within the amendment's period") }
  plan.ceiling = Ceiling.of(Budget(found.plan, rates).costs.total)
  amendment = Amendment { award, from, plan: found.plan, rates }
  @insert_draft(id, Proposal { plan, amends: Frozen.of(amendment) })
}

// ## From an amendment to its award

// The award that this draft or pending amendment would replace.
pub spec fn State.award_amended_by(self, id: ProposalId) -> ProposalId? {
  amendment = try @stored(id)?.amends
  id.sibling(amendment.award)
}

// Whether it's an amendment whose award isn't awarded with just the plan and rates that were
// copied.
pub spec fn State.is_outdated(self, id: ProposalId) -> Bool {
  amendment = @stored(id)?.amends else return false
  award = @stored(id.sibling(amendment.award)) else return true
  not (award.status is :awarded(rates)
    and rates == amendment.rates
    and award.plan == amendment.plan)
}

// Returns the award that a proposal amends, or none if it isn't an amendment. Only a draft can be
// outdated, since nothing takes away an award while its amendment is pending.
pub fn State.amended_award(self, id: ProposalId, proposal: Proposal) -> Entry? {
  amendment = try proposal.amends
  award_id = id.sibling(amendment.award)
  if @proposals.get(award_id) is some(award) and award.is_basis_of(amendment) {
    return (award_id, award)
  }

  fail Rejection.outdated
}

pub fn State.check_is_not_outdated(self, id: ProposalId, draft: Proposal) {
  _ = @amended_award(id, draft)
}

// ## From an award to its amendment

fn State.amendment_count(self, award: ProposalId) -> Int {
  claim (result > 0) == any id: ProposalId { @award_amended_by(id) == award }

  @proposals.count_by(it => it.amended, award)
}

spec fn State.is_pending_amendment(self, id: ProposalId, award: ProposalId) -> Bool {
  @award_amended_by(id) == award and @stored(id)?.status is some(:pending(_))
}

// A draft is private, so it mustn't make a difference to REVOKE.
fn State.pending_amendment(self, award: ProposalId) -> ProposalId? {
  claim if result is some(id) { @is_pending_amendment(id, award) }
  claim every id: ProposalId {
    if @is_pending_amendment(id, award) { result is some(first) and first <= id }
  }

  amendments = @proposals.all_with_key(it => it.amended, award).to_list()
  amendments.first_where(((_, each)) => each.status is :pending(_))?.0
}
