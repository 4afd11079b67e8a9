// A proposal, and who may see it.
import ./plan { Plan }
import ./units { Name }

// Each writer has their own names for proposals, so trying a name reveals nobody else's drafts.
pub data ProposalId { writer: Name, name: Name }

pub ProposalId is Ordered

pub fn ProposalId.text(self) -> Text { "{@writer}/{@name}" }

pub data Proposal { plan: Plan }

pub fn can_see(user: Name, id: ProposalId) -> Bool { id.writer == user }
