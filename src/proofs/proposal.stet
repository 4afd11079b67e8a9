// Proves that a move can be undone. A claim can't make an edit, so the proof is a function that
// makes both moves. Nothing calls it.
part of proposal

// Any move can be undone, and that leaves the draft as it was, down to the order of its lines.
pub fn moving_back_restores(edit draft: Proposal, first: Month) {
  claim succeeds and identical(draft, old draft)

  start = draft.plan.period.first
  draft.move_to(first) catch _ { return }
  draft.move_to(start)
}
