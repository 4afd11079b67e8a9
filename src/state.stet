// The stored data. Its rules and operations are in state/, and their lemmas in proofs/state.stet.
part state/rules, state/rates, state/reading, state/drafts, state/amendments, state/exclusions
part state/awards, proofs/state

import server/saved_state
import server/store
import ./amendment { Amendment }
import ./budget { Budget }
import ./calendar { Month }
import ./costs { Costs }
import ./funder { Category, Funder }
import ./pay { Pay }
import ./plan { Plan }
import ./pricing { Rates }
import ./proposal { Proposal, ProposalId, can_see }
import ./rejection { Rejection }
import ./units { Ceiling, Name, hundred_percent }
import ./workload { Entry, awarded_effort, check_staff_have_time, possible_effort }

const max_people = 2_000
const max_funders = 10_000

// No limit may count other writers' drafts, or reaching it would tell how many they have.
const max_submitted = 10_000
const max_proposals_per_writer = 1_000

data ProposalIndexes {
  writer: store.Index<Text>,
  status: store.Index<Text>,
  amended: store.Index<ProposalId>,
  successor: store.Index<ProposalId>,
}

ProposalIndexes is store.Indexes<ProposalId, Frozen<Proposal>> {
  fn add_keys(edit self, id: ProposalId, row: Frozen<Proposal>) {
    @writer.add(id.writer)
    @status.add(if row.status is :draft { "draft" } else { "submitted" })
    if row.amends is some(amendment) { @amended.add(id.sibling(amendment.award)) }
    if row.status is :replaced(_, by) { @successor.add(id.sibling(by)) }
  }
}

pub type State {
  pub readonly people: store.Table<Name, Pay> = store.Table(),
  pub readonly funders: store.Table<Name, Funder> = store.Table(),
  // These are frozen so that listing them all copies no plans.
  proposals: store.Table<ProposalId, Frozen<Proposal>, store.InMemory, ProposalIndexes> =
    store.Table(),
}

pub State is store.Tables

pub const database = saved_state.Database<State>.new()

pub fn State.new() -> State { State {} }
