// A draft's life, from its start to its submission and back.
part of state

pub fn State.add_draft(edit self, id: ProposalId, take plan: Plan) {
  @check_is_unused(id)
  @insert_draft(id, Proposal { plan })
}

fn State.insert_draft(edit self, id: ProposalId, take draft: Proposal) {
  owned = @proposals.count_by(it => it.writer, id.writer)
  if owned >= max_proposals_per_writer { fail Rejection.full("proposals") }
  @proposals.insert(id, Frozen.of(draft))
}

pub fn State.draft(self, id: ProposalId) -> Proposal {
  found = @proposal(id.writer, id)
  if found.status is not :draft { fail Rejection.status(found.status.word()) }
  found
}

fn State.check_is_draft(self, id: ProposalId) { _ = @draft(id) }

pub fn State.edit_draft(edit self, id: ProposalId, make_edit: fn(edit Proposal) fails Rejection) {
  var draft = @draft(id)
  make_edit(edit draft)
  @proposals.put(id, Frozen.of(draft))
}

pub fn State.delete_draft(edit self, id: ProposalId) {
  @check_is_draft(id)
  @proposals.remove(id)
}

// ## Names

fn State.check_is_unused(self, id: ProposalId) {
  if @proposals.has(id) { fail Rejection.exists("a proposal with that name") }
  if @has_replaced_an_award(id) {
    fail Rejection.exists("an award that was replaced by a proposal with that name")
  }
}

// Whether some award was replaced by a proposal with this id, which may have been deleted since.
pub spec fn State.is_successor(self, id: ProposalId) -> Bool {
  any award: ProposalId {
    @stored(award)?.status is some(:replaced(_, by)) and award.sibling(by) == id
  }
}

fn State.has_replaced_an_award(self, id: ProposalId) -> Bool {
  claim result == @is_successor(id)

  @proposals.count_by(it => it.successor, id) > 0
}

// ## Submitting

// Returns the total that's asked for.
pub fn State.submit(edit self, id: ProposalId) -> Int {
  claim if succeeds {
    @stored(id) is some(sent)
      and sent.status is :pending(rates)
      and (old self).stored(id) is some(unsent)
      and identical(sent.plan, unsent.plan)
      and result == Budget(sent.plan, rates).costs.total
      and result <= (sent.plan.ceiling else result)
  }

  // It's refused as stale just when AWARD would be, whatever its ceiling.
  claim if (old self).stored(id) is some(unsent)
      and unsent.status is :draft
      and not (old self).is_outdated(id)
      and (old self).current_rates(unsent) returns rates
      and Budget(unsent.plan, rates) returns _
      and (unsent.amends is not some(award) or Budget(award.plan, award.rates) returns _) {
    (fails Rejection.stale_amendment(_))
      == not (old self).suits_exclusions(unsent.plan, rates, unsent.amends)
  }

  draft = @draft(id)
  @check_is_not_outdated(id, draft)
  rates = @current_rates(draft)
  budget = Budget(draft.plan, rates)
  @check_exclusions(draft, rates, budget)
  total = budget.costs.total
  if draft.plan.ceiling is some(ceiling) and total > ceiling {
    fail Rejection.over_ceiling(total, ceiling)
  }

  submitted = @proposals.count_by(it => it.status, "submitted")
  if submitted >= max_submitted { fail Rejection.full("submitted proposals") }
  @proposals.put(id, Frozen.of(Proposal { ..draft, status: :pending(rates) }))
  total
}

pub fn State.return_to_draft(edit self, user: Name, id: ProposalId) {
  found = @proposal(user, id)
  if found.status is not :pending(_) { fail Rejection.status(found.status.word()) }
  @proposals.put(id, Frozen.of(Proposal { ..found, status: :draft }))
}
