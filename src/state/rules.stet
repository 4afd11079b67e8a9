// The rules that every change to the State has to follow.
part of state

pub State is saved_state.Stored {
  // This runs after every change, and nothing is saved if a rule is broken.
  fn rules(before: State, after: State, edit tx: saved_state.Tx) {
    are_kept =
      after.proposals.all_changes(before.proposals, (_, was, now) => keeps_budget(was, now))
    is_obeyed =
      tx.keeps_rule("a submitted proposal has to be a draft again before it can change", are_kept)
    proved require is_obeyed

    // Every change that the server can make has to be proved to keep these true.
    if not tx.skips_proof {
      proved require if before.nobody_is_overbooked() { after.nobody_is_overbooked() }
      proved require if before.knows_all_staff() { after.knows_all_staff() }
      proved require if before.keeps_closed_months() { after.keeps_closed_months() }
      proved require if before.amendments_are_in_order() { after.amendments_are_in_order() }
      proved require every id: ProposalId { stays_an_amendment(before, after, id) }
      proved require every id: ProposalId { hands_over_in_one_step(before, after, id) }
      proved require every id: ProposalId { takes_no_successors_name(before, after, id) }
      proved require every id: ProposalId { submits_at_current_rates(before, after, id) }
      proved require every id: ProposalId { submits_within_exclusions(before, after, id) }
      proved require every id: ProposalId { awards_within_exclusions(before, after, id) }
    }
  }
}

fn keeps_budget(was: Frozen<Proposal>?, now: Frozen<Proposal>?) -> Bool {
  if was is not some(earlier) or earlier.status is :draft { return true }
  if earlier.status is :replaced(_, _) { return now == was }
  now is some(later)
    and later.plan == earlier.plan
    and (later.status is :draft or later.submitted_rates() == earlier.submitted_rates())
}

// ## What holds of every State

// Awarded work never takes more than all of a person's time in any month.
spec fn State.nobody_is_overbooked(self) -> Bool {
  every person: Name {
    every month: Int {
      awarded_effort(@proposals.entries(), person, month) <= hundred_percent
    }
  }
}

// CONFLICTS goes through the table of people, so it would miss anyone who wasn't there.
spec fn State.knows_all_staff(self) -> Bool {
  every id: ProposalId {
    if @stored(id) is some(each) and each.status is not :draft {
      every person, _ in each.plan.staff { @people.row(person) is not none }
    }
  }
}

// Each amendment has its award's effort and expenses in the months before its `from`, and is
// submitted at its award's rates.
spec fn State.keeps_closed_months(self) -> Bool {
  every id: ProposalId { @stored(id)?.keeps_closed_months() else true }
}

// An award has at most one amendment. While that's pending, the award is in force as it was copied.
spec fn State.amendments_are_in_order(self) -> Bool {
  every id: ProposalId {
    if @stored(id) is some(each) and each.amends is not none {
      (each.status is :draft
          or (each.status is :pending(_)
            and not @is_outdated(id)
            and @funders.row(each.plan.funder) is not none))
        and every other: ProposalId {
          other == id or @award_amended_by(other) != @award_amended_by(id)
        }
    }
  }
}

// ## What holds of every change

// An amendment keeps its `from` and its copy of the award, until it's awarded or deleted.
spec fn stays_an_amendment(before: State, after: State, id: ProposalId) -> Bool {
  was = before.stored(id) else return true
  now = after.stored(id) else return true
  now.status is :awarded(_) or identical(now.amends, was.amends)
}

// An award is replaced in just the change that awards its amendment.
spec fn hands_over_in_one_step(before: State, after: State, id: ProposalId) -> Bool {
  if before.stored(id)?.status is some(:awarded(_) | :replaced(_, _))
      and identical(after.stored(id), before.stored(id)) {
    return true
  }

  match after.stored(id)?.status {
    some(:awarded(_)) => {
      award = before.award_amended_by(id) else return true
      after.stored(award)?.status is some(:replaced(_, by)) and by == id.name
    }
    some(:replaced(_, by)) => before.is_awarded(id)
      and before.is_pending_amendment(id.sibling(by), id)
      and after.is_awarded(id.sibling(by))
    else => true
  }
}

// No new proposal gets a name that a replaced award gives as its `by`.
spec fn takes_no_successors_name(before: State, after: State, id: ProposalId) -> Bool {
  before.stored(id) is not none or after.stored(id) is none or not before.is_successor(id)
}

spec fn submits_at_current_rates(before: State, after: State, id: ProposalId) -> Bool {
  if before.stored(id) is some(was) and was.status is not :draft { return true }
  now = after.stored(id) else return true
  match now.status {
    :draft => true
    :pending(rates) | :awarded(rates) | :replaced(rates, _) => before.are_current(rates, now)
  }
}

// Nothing is submitted that AWARD would call stale at that moment.
spec fn submits_within_exclusions(before: State, after: State, id: ProposalId) -> Bool {
  if before.stored(id) is some(was) and was.status is not :draft { return true }
  now = after.stored(id) else return true
  :pending(rates) = now.status else return true
  after.suits_exclusions(now.plan, rates, now.amends)
}

spec fn awards_within_exclusions(before: State, after: State, id: ProposalId) -> Bool {
  if before.stored(id)?.status is some(:awarded(_)) { return true }
  now = after.stored(id) else return true
  :awarded(rates) = now.status else return true
  before.suits_exclusions(now.plan, rates, before.stored(id)?.amends)
}
