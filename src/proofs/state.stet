// Lemmas about the table of proposals.
part of state

proof fn one_award_is_left_out(
  state: State,
  user: Name,
  award: ProposalId,
  person: Name,
  month: Int,
) {
  spec visible =
    state.proposals.entries().filter(((id, each)) => id.writer == user or each.status is not :draft)
  claim awarded_effort(visible.filter(((id, _)) => id != award), person, month)
    == state.awarded_besides(award, person, month)

  // No id is in the table twice.
  entries = state.proposals.entries()
  if entries.find_where(((id, _)) => id == award) is some(at) {
    prove every i, entry in entries { i == at or entry.0 != award }
  }
}
