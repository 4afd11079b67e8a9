// Making an award, and taking it back.
part of state

pub spec fn State.is_awarded(self, id: ProposalId) -> Bool {
  @stored(id)?.status is some(:awarded(_))
}

// Whether a pending or awarded budget has this total, at the rates that it was submitted with.
pub spec fn State.comes_to(self, id: ProposalId, total: Int) -> Bool {
  @stored(id) is some(found)
    and found.status is :pending(rates) | :awarded(rates)
    and Budget(found.plan, rates) returns budget
    and budget.costs.total == total
}

spec fn State.can_award(self, id: ProposalId) -> Bool {
  @stored(id) is some(found)
    and found.status is :pending(rates)
    and not @is_outdated(id)
    and @suits_exclusions(found.plan, rates, found.amends)
    and every person, assignment in found.plan.staff {
      every i, wanted in assignment.efforts {
        @awarded_besides(@award_amended_by(id), person, assignment.first + i) + wanted
          <= hundred_percent
      }
    }
}

pub fn State.award(edit self, user: Name, id: ProposalId, expected_total: Int? = none) {
  claim if old @nobody_is_overbooked() { @nobody_is_overbooked() }
  claim succeeds
    == ((old self).can_award(id)
      and if expected_total is some(total) { (old self).comes_to(id, total) } else { true })
  claim if succeeds and expected_total is some(total) { @comes_to(id, total) }
  claim if succeeds { @is_awarded(id) }

  // Its staff's time takes the place of what any award that it amends had.
  claim if succeeds and (old self).stored(id) is some(sent) {
    every person: Name {
      every month: Int {
        @awarded(person, month)
          == (old self).awarded_besides((old self).award_amended_by(id), person, month)
            + sent.plan.effort(person, month)
      }
    }
  }

  claim if fails { identical(self, old self) }

  // A wrong total for a pending proposal is refused as that, whatever else is in the way.
  claim every total: Int {
    if (old self).comes_to(id, total)
        and not (old self).is_awarded(id)
        and expected_total is some(expected)
        and expected != total {
      fails Rejection.mismatch(actual, named) and actual == total and named == expected
    }
  }

  found = @proposal(user, id)
  :pending(rates) = found.status else fail Rejection.status(found.status.word())
  budget = Budget(found.plan, rates)
  check_total(budget.costs.total, expected_total)
  amended = @amended_award(id, found)
  @check_exclusions(found, rates, budget)
  @check_staff_are_free(user, found.plan, amended?.0)
  @record_award(id, found.plan, rates, amended)
}

fn check_total(total: Int, expected_total: Int?) {
  if expected_total is some(expected) and expected != total {
    fail Rejection.mismatch(total, expected)
  }
}

// The plan's staff have to have the time, apart from what they give to an award that it replaces.
fn State.check_staff_are_free(self, user: Name, plan: Plan, amended: ProposalId?) {
  claim if succeeds {
    every person: Name {
      every month: Int {
        plan.effort(person, month) == 0
          or @awarded_besides(amended, person, month) + plan.effort(person, month)
            <= hundred_percent
      }
    }
  }

  check_staff_have_time(@visible_besides(user, amended), plan)
}

// From now on it's an ordinary award, even if it was an amendment.
fn State.record_award(edit self, id: ProposalId, plan: Plan, rates: Rates, amended: Entry?) {
  proved require @stored(id)?.status is some(:pending(_))
  proved require if amended is some((award_id, award)) {
    identical(@stored(award_id), some(award)) and @is_awarded(award_id)
  }

  claim every other: ProposalId {
    other == id or other == amended?.0 or identical(@stored(other), (old self).stored(other))
  }

  claim every person: Name {
    every month: Int {
      @awarded(person, month)
        == (old self).awarded_besides(amended?.0, person, month) + plan.effort(person, month)
    }
  }

  if amended is some((award_id, award)) {
    @proposals.put(award_id, Frozen.of(award.replaced_by(id.name)))
  }

  prove identical(@stored(id), (old self).stored(id))
  prove every person: Name {
    every month: Int {
      @awarded(person, month) == (old self).awarded_besides(amended?.0, person, month)
    }
  }

  @proposals.put(id, Frozen.of(Proposal { plan, status: :awarded(rates), amends: none }))
}

// Takes back an award, which frees its staff's time and leaves the proposal pending.
pub fn State.revoke(edit self, user: Name, id: ProposalId) {
  found = @proposal(user, id)
  :awarded(rates) = found.status else fail Rejection.status(found.status.word())
  if @pending_amendment(id) is some(amendment) { fail Rejection.pending(amendment.text()) }
  @proposals.put(id, Frozen.of(Proposal { ..found, status: :pending(rates) }))
}
