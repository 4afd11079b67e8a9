// How much of one person's time is spoken for.
import ./calendar { Month, Period }
import ./plan { Assignment, Plan }
import ./proposal { Proposal, ProposalId }
import ./rejection { Rejection }
import ./units { Name, hundred_percent }

// A row of the table of proposals.
pub type Entry = (ProposalId, Frozen<Proposal>)

pub spec fn awarded_effort(entries: [Entry], person: Name, month: Int) -> Int {
  entries.sum(((_, each)) => if each.status is :awarded(_) {
    each.plan.effort(person, month)
  } else {
    0
  })
}

// What a proposal counts for. An amendment's award counts in full until it's replaced, so the
// amendment only counts for what it adds.
pub spec fn counted_effort(proposal: Proposal, person: Name, month: Int) -> Int {
  effort = proposal.plan.effort(person, month)
  match proposal.status {
    :draft | :pending(_) => max(effort - (proposal.amends?.plan.effort(person, month) else 0), 0)
    :awarded(_) => effort
    :replaced(_, _) => 0
  }
}

// The same, for all of a person's months.
pub fn counted_assignment(proposal: Proposal, person: Name) -> Assignment? {
  claim every month: Int {
    (result?.effort(month) else 0) == counted_effort(proposal, person, month)
  }

  assignment = try proposal.plan.staff.get(person)
  match proposal.status {
    :draft | :pending(_) => {
      won = proposal.amends?.plan.staff.get(person) else return assignment
      assignment.above(won)
    }
    :awarded(_) => assignment
    :replaced(_, _) => none
  }
}

// The most that a person could be asked for, which is if everything that's submitted is awarded,
// and the draft `also` too.
pub spec fn possible_effort(entries: [Entry], person: Name, month: Int, also: ProposalId?) -> Int {
  entries.sum(((id, each)) => if each.status is :draft and also != id {
    0
  } else {
    counted_effort(each, person, month)
  })
}

// A person's part in one proposal.
data Commitment { id: ProposalId, is_awarded: Bool, assignment: Assignment }

pub type Workload { commitments: List<Commitment> }

// Drafts are left out, apart from `also`, which counts as pending.
pub fn Workload.new(entries: [Entry], person: Name, also: ProposalId? = none) -> Workload {
  claim every month: Int {
    result.awarded(month) == awarded_effort(entries, person, month)
  }

  claim every month: Int {
    result.possible(month) == possible_effort(entries, person, month, also)
  }

  var commitments = List<Commitment>()
  for (id, each) in entries {
    if (each.status is not :draft or also == id)
        and counted_assignment(each, person) is some(assignment) {
      commitments.push(Commitment { id, is_awarded: each.status is :awarded(_), assignment })
    }
  }

  Workload { commitments }
}

pub fn Workload.awarded(self, month: Int) -> Int {
  @commitments.sum(each => if each.is_awarded { each.assignment.effort(month) } else { 0 })
}

pub fn Workload.possible(self, month: Int) -> Int {
  @commitments.sum(each => each.assignment.effort(month))
}

pub fn Workload.proposals_in(self, month: Month) -> List<ProposalId> {
  @commitments.filter_map(each => if each.assignment.effort(month) > 0 { each.id } else { none })
}

// The months in which winning everything that's pending would overcommit the person.
pub fn Workload.months_at_risk(self, months: Period) -> List<Month> {
  claim every month: Month {
    result.has(month)
      == (months.first <= month <= months.last and @possible(month) > hundred_percent)
  }

  candidates = months.months()
  prove every month in months.first..=months.last { candidates[month - months.first] == month }
  candidates.filter(month => @possible(month) > hundred_percent)
}

// The share of the person's time that awards leave free in every one of these months.
pub fn Workload.free_throughout(self, months: Period) -> Int {
  claim every month in months.first..=months.last { @awarded(month) + result <= hundred_percent }
  claim any month in months.first..=months.last { @awarded(month) + result == hundred_percent }

  prove every month in months.first..=months.last { months.months()[month - months.first] == month }
  busiest = months.months().map(month => @awarded(month)).max() else panic("a period has a month")
  hundred_percent - busiest
}

pub spec fn has_time(entries: [Entry], person: Name, assignment: Assignment) -> Bool {
  every i, wanted in assignment.efforts {
    awarded_effort(entries, person, assignment.first + i) + wanted <= hundred_percent
  }
}

pub fn check_staff_have_time(entries: [Entry], plan: Plan) {
  claim succeeds == every person, assignment in plan.staff { has_time(entries, person, assignment) }

  for person, assignment in plan.staff { check_has_time(entries, person, assignment) }
}

// Fails if awarding this assignment would take more than all of the person's time in some month.
fn check_has_time(entries: [Entry], person: Name, assignment: Assignment) {
  claim succeeds == has_time(entries, person, assignment)

  workload = Workload(entries, person)
  for i, wanted in assignment.efforts {
    month = assignment.first + i
    awarded = workload.awarded(month)
    if awarded + wanted > hundred_percent {
      fail Rejection.overcommitted(person, month, awarded, wanted)
    }
  }
}
