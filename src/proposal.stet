// A proposal, who may see it, and which of its months may be edited.
part proofs/proposal

import ./amendment { Amendment }
import ./calendar { Month, Period }
import ./plan { Expense, Plan }
import ./pricing { Rates }
import ./rejection { Rejection }
import ./units { Effort, Name }

// Each writer has their own names for proposals, so trying a name reveals nobody else's drafts.
pub data ProposalId { writer: Name, name: Name }

pub ProposalId is Ordered

pub fn ProposalId.text(self) -> Text { "{@writer}/{@name}" }

// Another proposal of the same writer's.
pub fn ProposalId.sibling(self, name: Name) -> ProposalId { ProposalId { ..self, name } }

// A proposal keeps the rates that it was submitted with, so that its budget stays as it was sent.
pub type Status = draft | pending(Rates) | awarded(Rates) | replaced(rates: Rates, by: Name)

pub table Status.word(self) -> Str {
  :draft          => "draft"
  :pending(_)     => "pending"
  :awarded(_)     => "awarded"
  :replaced(_, _) => "replaced"
}

pub data Proposal { plan: Plan, status: Status = :draft, amends: Frozen<Amendment>? = none }

// Returns none for a draft.
pub fn Proposal.submitted_rates(self) -> Rates? {
  match @status {
    :draft => none
    :pending(rates) | :awarded(rates) | :replaced(rates, _) => rates
  }
}

// Whether this is awarded with just the plan and rates that the amendment copied.
pub fn Proposal.is_basis_of(self, amendment: Amendment) -> Bool {
  @status is :awarded(rates) and rates == amendment.rates and @plan == amendment.plan
}

pub fn Proposal.replaced_by(self, name: Name) -> Proposal {
  :awarded(rates) = @status else panic("only an award is amended")
  Proposal { ..self, status: :replaced(rates, name) }
}

pub fn can_see(user: Name, id: ProposalId, proposal: Proposal) -> Bool {
  id.writer == user or proposal.status is not :draft
}

// ## Edits, which have to leave an amendment's closed months alone

pub spec fn Proposal.keeps_closed_months(self) -> Bool {
  amendment = @amends else return true
  amendment.is_kept_by(@plan)
    and if @submitted_rates() is some(rates) { amendment.lends_rates(@plan, rates) } else { true }
}

pub fn Proposal.assign(edit self, person: Name, months: Period, effort: Effort) {
  claim if succeeds and @status is :draft and (old self).keeps_closed_months() {
    @keeps_closed_months()
  }

  @check_is_open(months)
  @plan.assign(person, months, effort)
}

pub fn Proposal.set_expense(edit self, label: Name, expense: Expense) {
  claim if succeeds and @status is :draft and (old self).keeps_closed_months() {
    @keeps_closed_months()
  }

  @check_can_become(label, expense)
  @plan.set_expense(label, expense)
}

pub fn Proposal.drop_expense(edit self, label: Name) {
  claim if succeeds and @status is :draft and (old self).keeps_closed_months() {
    @keeps_closed_months()
  }

  @check_can_become(label, none)
  @plan.drop_expense(label)
}

// An amendment's closed months stay on the calendar. If they have anything in them, before the move
// or after it, then the earliest such month would change.
pub fn Proposal.move_to(edit self, first: Month) {
  claim if succeeds and @status is :draft and (old self).keeps_closed_months() {
    @keeps_closed_months()
  }

  claim if succeeds {
    @plan.period.first == first and @plan.has_schedule_of(old @plan)
  }

  claim @plan.funder == old @plan.funder and @plan.ceiling == old @plan.ceiling
  claim identical(self, Proposal { ..old self, plan: @plan })
  claim if fails or first == old @plan.period.first { identical(self, old self) }

  // Nothing but the end of the calendar stops an ordinary draft.
  claim if @amends is none {
    succeeds == (first + old @plan.period.last - old @plan.period.first < 2200 * 12)
  }

  if first == @plan.period.first { return }

  var moved = copy @plan
  moved.move_to(first)
  if @amends is some(amendment)
      and not (@plan.is_empty_before(amendment.from) and moved.is_empty_before(amendment.from)) {
    fail Rejection.locked(amendment.from)
  }

  @plan = moved
}

pub fn Proposal.check_is_open(self, months: Period) {
  if @amends is some(amendment) and months.first < amendment.from {
    fail Rejection.locked(amendment.from)
  }
}

fn Proposal.check_can_become(self, label: Name, expense: Expense?) {
  if @amends is some(amendment)
      and amendment.closed_part(expense) != amendment.closed_part(@plan.expenses.get(label)) {
    fail Rejection.locked(amendment.from)
  }
}
