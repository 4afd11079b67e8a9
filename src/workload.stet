// How much of one person's time is spoken for.
import ./plan { Assignment }
import ./proposal { Proposal, ProposalId }
import ./rejection { Rejection }
import ./units { Name, hundred_percent }

// A row of the table of proposals.
pub type Entry = (ProposalId, Frozen<Proposal>)

pub spec fn awarded_effort(entries: [Entry], person: Name, month: Int) -> Int {
  entries.sum(((_, each)) => if each.status is :awarded(_) {
    each.plan.effort(person, month)
  } else {
    0
  })
}

// A person's part in one proposal.
data Commitment { id: ProposalId, is_awarded: Bool, assignment: Assignment }

pub type Workload { commitments: List<Commitment> }

pub fn Workload.new(entries: [Entry], person: Name) -> Workload {
  claim every month: Int {
    result.awarded(month) == awarded_effort(entries, person, month)
  }

  var commitments = List<Commitment>()
  for (id, each) in entries {
    if each.status is not :draft and each.plan.staff.get(person) is some(assignment) {
      commitments.push(Commitment { id, is_awarded: each.status is :awarded(_), assignment })
    }
  }

  Workload { commitments }
}

pub fn Workload.awarded(self, month: Int) -> Int {
  @commitments.sum(each => if each.is_awarded { each.assignment.effort(month) } else { 0 })
}

// Fails if awarding this assignment would take more than all of the person's time in some month.
pub fn check_has_time(entries: [Entry], person: Name, assignment: Assignment) {
  claim succeeds == every i, wanted in assignment.efforts {
    awarded_effort(entries, person, assignment.first + i) + wanted <= hundred_percent
  }

  workload = Workload(entries, person)
  for i, wanted in assignment.efforts {
    month = assignment.first + i
    awarded = workload.awarded(month)
    if awarded + wanted > hundred_percent {
      fail Rejection.overcommitted(person, month, awarded, wanted)
    }
  }
}
