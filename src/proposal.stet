// A proposal, and who may see it.
import ./amendment { Amendment }
import ./plan { Plan }
import ./pricing { Rates }
import ./units { Name }

// Each writer has their own names for proposals, so trying a name reveals nobody else's drafts.
pub data ProposalId { writer: Name, name: Name }

pub ProposalId is Ordered

pub fn ProposalId.text(self) -> Text { "{@writer}/{@name}" }

// Another proposal of the same writer's.
pub fn ProposalId.sibling(self, name: Name) -> ProposalId { ProposalId { ..self, name } }

// A proposal keeps the rates that it was submitted with, so that its budget stays as it was sent.
pub type Status = draft | pending(Rates) | awarded(Rates)

pub table Status.word(self) -> Str {
  :draft      => "draft"
  :pending(_) => "pending"
  :awarded(_) => "awarded"
}

pub data Proposal { plan: Plan, status: Status = :draft, amends: Frozen<Amendment>? = none }

// Returns none for a draft.
pub fn Proposal.submitted_rates(self) -> Rates? {
  match @status {
    :draft => none
    :pending(rates) | :awarded(rates) => rates
  }
}

pub fn can_see(user: Name, id: ProposalId, proposal: Proposal) -> Bool {
  id.writer == user or proposal.status is not :draft
}
