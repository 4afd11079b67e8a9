// Reading proposals, as a user who may not see other writers' drafts.
part of state

// Any proposal, whoever may see it. Only claims can call this.
pub spec fn State.stored(self, id: ProposalId) -> Frozen<Proposal>? { @proposals.row(id) }

pub spec fn State.is_hidden_from(self, user: Name, id: ProposalId) -> Bool {
  id.writer != user and @stored(id)?.status is some(:draft)
}

pub spec fn State.has_same_origin(self, other: State) -> Bool {
  identical(self, State { ..other, proposals: @proposals })
    and @proposals.has_same_origin(other.proposals)
}

// The people, the funders and every other proposal are the same in both.
pub spec fn State.differs_only_at(self, other: State, id: ProposalId) -> Bool {
  identical(self, State { ..other, proposals: @proposals })
    and @proposals.differs_only_at(other.proposals, id)
}

// The only difference is a draft, which may have any plan in each of them, or not be there at all.
pub spec fn State.differs_by_draft(self, other: State, id: ProposalId) -> Bool {
  @differs_only_at(other, id)
    and @stored(id)?.status is none | some(:draft)
    and other.stored(id)?.status is none | some(:draft)
}

// Someone else's draft gets the same answer as a proposal that doesn't exist.
pub fn State.proposal(self, user: Name, id: ProposalId) -> Frozen<Proposal> {
  claim succeeds == (@stored(id) is some(each) and (id.writer == user or each.status is not :draft))
  claim if succeeds { identical(@stored(id), some(result)) }

  if @proposals.get(id) is some(found) and can_see(user, id, found) { return found }
  fail Rejection.missing("proposal")
}

// ## Lists, and the staff's time in them

// A person's effort in all of the awards, whoever wrote them.
pub spec fn State.awarded(self, person: Name, month: Int) -> Int {
  awarded_effort(@proposals.entries(), person, month)
}

// The same, without the award that's being amended, if there is one.
pub spec fn State.awarded_besides(self, amended: ProposalId?, person: Name, month: Int) -> Int {
  if amended is some(id) and @stored(id) is some(award) and award.status is :awarded(_) {
    @awarded(person, month) - award.plan.effort(person, month)
  } else {
    @awarded(person, month)
  }
}

// A person's effort in all that's awarded or pending, and the draft `also`.
pub spec fn State.possible(self, person: Name, month: Int, also: ProposalId?) -> Int {
  possible_effort(@proposals.entries(), person, month, also)
}

pub fn State.visible_to(self, user: Name) -> List<Entry> {
  // It has no other writer's draft, and has all of the rest once each, so no effort is missed or
  // counted twice.
  claim identical(
    result,
    @proposals.entries().filter(((id, each)) => id.writer == user or each.status is not :draft),
  )
  claim every person: Name {
    every month: Int {
      awarded_effort(result, person, month) == @awarded(person, month) and every also: ProposalId? {
        (also is some(id) and @is_hidden_from(user, id))
          or possible_effort(result, person, month, also) == @possible(person, month, also)
      }
    }
  }

  @proposals.all().to_list().filter(((id, each)) => can_see(user, id, each))
}

// What a proposal has to share its staff with, which leaves out any award that it would replace.
pub fn State.visible_besides(self, user: Name, amended: ProposalId?) -> List<Entry> {
  claim every person: Name {
    every month: Int {
      awarded_effort(result, person, month) == @awarded_besides(amended, person, month)
    }
  }

  visible = @visible_to(user)
  award = amended else return visible
  prove every person: Name {
    every month: Int {
      awarded_effort(visible.filter(((id, _)) => id != award), person, month)
        == @awarded_besides(award, person, month)
    }
  } by {
    one_award_is_left_out(self, user, award, person, month)
  }

  visible.filter(((id, _)) => id != award)
}
