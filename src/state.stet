// The stored data, and the rules that every change to it has to follow.
part proofs/state

import server/saved_state
import server/store
import ./amendment { Amendment }
import ./budget { Budget }
import ./calendar { Month }
import ./costs { Costs }
import ./funder { Category, Funder }
import ./pay { Pay }
import ./plan { Plan }
import ./pricing { Rates }
import ./proposal { Proposal, ProposalId, can_see }
import ./rejection { Rejection }
import ./units { Ceiling, Name, hundred_percent }
import ./workload { Entry, awarded_effort, check_staff_have_time, possible_effort }

const max_people = 2_000
const max_funders = 10_000

// No limit may count other writers' drafts, or reaching it would tell how many they have.
const max_submitted = 10_000
const max_proposals_per_writer = 1_000

data ProposalIndexes {
  writer: store.Index<Text>,
  status: store.Index<Text>,
  amended: store.Index<ProposalId>,
  successor: store.Index<ProposalId>,
}

ProposalIndexes is store.Indexes<ProposalId, Frozen<Proposal>> {
  fn add_keys(edit self, id: ProposalId, row: Frozen<Proposal>) {
    @writer.add(id.writer)
    @status.add(if row.status is :draft { "draft" } else { "submitted" })
    if row.amends is some(amendment) { @amended.add(id.sibling(amendment.award)) }
    if row.status is :replaced(_, by) { @successor.add(id.sibling(by)) }
  }
}

pub type State {
  pub readonly people: store.Table<Name, Pay> = store.Table(),
  pub readonly funders: store.Table<Name, Funder> = store.Table(),
  // These are frozen so that listing them all copies no plans.
  proposals: store.Table<ProposalId, Frozen<Proposal>, store.InMemory, ProposalIndexes> =
    store.Table(),
}

pub State is store.Tables

pub const database = saved_state.Database<State>.new()

pub fn State.new() -> State { State {} }

pub State is saved_state.Stored {
  // This runs after every change, and nothing is saved if a rule is broken.
  fn rules(before: State, after: State, edit tx: saved_state.Tx) {
    are_kept =
      after.proposals.all_changes(before.proposals, (_, was, now) => keeps_budget(was, now))
    is_obeyed =
      tx.keeps_rule("a submitted proposal has to be a draft again before it can change", are_kept)
    proved require is_obeyed

    // Every change that the server can make has to be proved to keep these true.
    if not tx.skips_proof {
      proved require if before.nobody_is_overbooked() { after.nobody_is_overbooked() }
      proved require if before.knows_all_staff() { after.knows_all_staff() }
      proved require if before.keeps_closed_months() { after.keeps_closed_months() }
      proved require if before.amendments_are_in_order() { after.amendments_are_in_order() }
      proved require every id: ProposalId { stays_an_amendment(before, after, id) }
      proved require every id: ProposalId { hands_over_in_one_step(before, after, id) }
      proved require every id: ProposalId { takes_no_successors_name(before, after, id) }
      proved require every id: ProposalId { submits_at_current_rates(before, after, id) }
      proved require every id: ProposalId { submits_within_exclusions(before, after, id) }
      proved require every id: ProposalId { awards_within_exclusions(before, after, id) }
    }
  }
}

// Awarded work never takes more than all of a person's time in any month.
spec fn State.nobody_is_overbooked(self) -> Bool {
  every person: Name {
    every month: Int {
      awarded_effort(@proposals.entries(), person, month) <= hundred_percent
    }
  }
}

// CONFLICTS goes through the table of people, so it would miss anyone who wasn't there.
spec fn State.knows_all_staff(self) -> Bool {
  every id: ProposalId {
    if @stored(id) is some(each) and each.status is not :draft {
      every person, _ in each.plan.staff { @people.row(person) is not none }
    }
  }
}

// Each amendment has its award's effort and expenses in the months before its `from`, and is
// submitted at its award's rates.
spec fn State.keeps_closed_months(self) -> Bool {
  every id: ProposalId { @stored(id)?.keeps_closed_months() else true }
}

// An award has at most one amendment. While that's pending, the award is in force as it was copied.
spec fn State.amendments_are_in_order(self) -> Bool {
  every id: ProposalId {
    if @stored(id) is some(each) and each.amends is not none {
      (each.status is :draft
          or (each.status is :pending(_)
            and not @is_outdated(id)
            and @funders.row(each.plan.funder) is not none))
        and every other: ProposalId { other == id or @amended_by(other) != @amended_by(id) }
    }
  }
}

// An amendment keeps its `from` and its copy of the award, until it's awarded or deleted.
spec fn stays_an_amendment(before: State, after: State, id: ProposalId) -> Bool {
  was = before.stored(id) else return true
  now = after.stored(id) else return true
  now.status is :awarded(_) or identical(now.amends, was.amends)
}

// An award is replaced in just the change that awards its amendment.
spec fn hands_over_in_one_step(before: State, after: State, id: ProposalId) -> Bool {
  if before.stored(id)?.status is some(:awarded(_) | :replaced(_, _))
      and identical(after.stored(id), before.stored(id)) {
    return true
  }

  match after.stored(id)?.status {
    some(:awarded(_)) => {
      award = before.amended_by(id) else return true
      after.stored(award)?.status is some(:replaced(_, by)) and by == id.name
    }
    some(:replaced(_, by)) => before.is_awarded(id)
      and before.is_pending_amendment(id.sibling(by), id)
      and after.is_awarded(id.sibling(by))
    else => true
  }
}

// No new proposal gets a name that a replaced award gives as its `by`.
spec fn takes_no_successors_name(before: State, after: State, id: ProposalId) -> Bool {
  before.stored(id) is not none or after.stored(id) is none or not before.is_successor(id)
}

spec fn submits_at_current_rates(before: State, after: State, id: ProposalId) -> Bool {
  if before.stored(id) is some(was) and was.status is not :draft { return true }
  now = after.stored(id) else return true
  match now.status {
    :draft => true
    :pending(rates) | :awarded(rates) | :replaced(rates, _) => before.are_current(rates, now)
  }
}

// Nothing is submitted that AWARD would call stale at that moment.
spec fn submits_within_exclusions(before: State, after: State, id: ProposalId) -> Bool {
  if before.stored(id) is some(was) and was.status is not :draft { return true }
  now = after.stored(id) else return true
  :pending(rates) = now.status else return true
  after.suits_exclusions(now.plan, rates, now.amends)
}

spec fn awards_within_exclusions(before: State, after: State, id: ProposalId) -> Bool {
  if before.stored(id)?.status is some(:awarded(_)) { return true }
  now = after.stored(id) else return true
  :awarded(rates) = now.status else return true
  before.suits_exclusions(now.plan, rates, before.stored(id)?.amends)
}

// At these rates, the plan has no overhead on anything that its funder excludes today, unless it's
// an amendment that spends no more on that than its award.
spec fn State.suits_exclusions(self, plan: Plan, rates: Rates, amends: Frozen<Amendment>?) -> Bool {
  @funders.row(plan.funder) is some(today)
    and Budget(plan, rates) returns budget
    and if amends is some(award) {
      Budget(award.plan, award.rates) returns won and every category in today.excluded {
        not budget.charges_overhead_on(category, rates.funder)
          or budget.costs.of(category) <= won.costs.of(category)
      }
    } else {
      every category in today.excluded { not budget.charges_overhead_on(category, rates.funder) }
    }
}

fn keeps_budget(was: Frozen<Proposal>?, now: Frozen<Proposal>?) -> Bool {
  if was is not some(earlier) or earlier.status is :draft { return true }
  if earlier.status is :replaced(_, _) { return now == was }
  now is some(later)
    and later.plan == earlier.plan
    and (later.status is :draft or later.submitted_rates() == earlier.submitted_rates())
}

// ## People and funders

pub fn State.pay(self, person: Name) -> Pay {
  @people.get(person) else fail Rejection.missing("person")
}

pub fn State.funder(self, name: Name) -> Funder {
  @funders.get(name) else fail Rejection.missing("funder")
}

// A funder that hasn't been entered yet excludes nothing.
pub spec fn State.exclusions(self, funder: Name) -> List<Category> {
  @funders.row(funder)?.excluded else []
}

// Whether these are the rates that a draft has to be priced at today. An amendment has its award's
// terms, and anything else has its funder's.
pub spec fn State.are_current(self, rates: Rates, draft: Proposal) -> Bool {
  rates.funder == (draft.amends?.rates.funder else @funders.row(draft.plan.funder))
    and every person, _ in draft.plan.staff { @has_current_pay(rates, draft, person) }
}

// Someone on the award that's being amended has the award's pay, and anyone else has today's.
pub spec fn State.has_current_pay(self, rates: Rates, draft: Proposal, person: Name) -> Bool {
  rates.pay.get(person) is some(pay)
    and if draft.amends is some(award) and award.rates.pay.has(person) {
      award.rates.pay.get(person) == pay
    } else {
      @people.row(person) == pay
    }
}

pub fn State.current_rates(self, draft: Proposal) -> Rates {
  claim succeeds
    == (@funders.row(draft.plan.funder) is not none
      and every person, _ in draft.plan.staff { @people.row(person) is not none })
  claim if succeeds { @are_current(result, draft) }
  claim if succeeds and draft.amends is some(award) { award.lends_rates(draft.plan, result) }

  var pay = Map<Name, Pay>()
  for person, _ in draft.plan.staff { pay[person] = @current_pay(draft, person) }
  today = @funder(draft.plan.funder)
  Rates { funder: draft.amends?.rates.funder else today, pay }
}

pub fn State.current_pay(self, draft: Proposal, person: Name) -> Pay {
  today = @pay(person)
  amendment = draft.amends else return today
  amendment.rates.pay.get(person) else today
}

pub fn State.set_person(edit self, name: Name, pay: Pay) {
  if @people.size() >= max_people and not @people.has(name) { fail Rejection.full("people") }
  @people.put(name, pay)
}

pub fn State.set_funder(edit self, name: Name, funder: Funder) {
  if @funders.size() >= max_funders and not @funders.has(name) { fail Rejection.full("funders") }
  @funders.put(name, funder)
}

// ## Reading proposals

// Any proposal, whoever may see it. Only claims can call this.
pub spec fn State.stored(self, id: ProposalId) -> Frozen<Proposal>? { @proposals.row(id) }

pub spec fn State.is_hidden_from(self, user: Name, id: ProposalId) -> Bool {
  id.writer != user and @stored(id)?.status is some(:draft)
}

// The people, the funders and every other proposal are the same in both.
pub spec fn State.differs_only_at(self, other: State, id: ProposalId) -> Bool {
  identical(self, State { ..other, proposals: @proposals })
    and @proposals.differs_only_at(other.proposals, id)
}

// The only difference is a draft, which may have any plan in each of them, or not be there at all.
pub spec fn State.differs_by_draft(self, other: State, id: ProposalId) -> Bool {
  @differs_only_at(other, id)
    and @stored(id)?.status is none | some(:draft)
    and other.stored(id)?.status is none | some(:draft)
}

// Someone else's draft gets the same answer as a proposal that doesn't exist.
pub fn State.proposal(self, user: Name, id: ProposalId) -> Frozen<Proposal> {
  claim if succeeds and result.status is :draft { id.writer == user }
  claim succeeds == (@stored(id) is some(each) and (id.writer == user or each.status is not :draft))
  claim if succeeds { identical(@stored(id), some(result)) }

  if @proposals.get(id) is some(found) and can_see(user, id, found) { return found }
  fail Rejection.missing("proposal")
}

// A person's effort in all of the awards, whoever wrote them.
pub spec fn State.awarded(self, person: Name, month: Int) -> Int {
  awarded_effort(@proposals.entries(), person, month)
}

// The same, without the award that's being amended, if there is one.
pub spec fn State.awarded_besides(self, amended: ProposalId?, person: Name, month: Int) -> Int {
  if amended is some(id) and @stored(id) is some(award) and award.status is :awarded(_) {
    @awarded(person, month) - award.plan.effort(person, month)
  } else {
    @awarded(person, month)
  }
}

// A person's effort in all that's awarded or pending, and the draft `also`.
pub spec fn State.possible(self, person: Name, month: Int, also: ProposalId?) -> Int {
  possible_effort(@proposals.entries(), person, month, also)
}

pub fn State.visible_to(self, user: Name) -> List<Entry> {
  claim every (id, each) in result { id.writer == user or each.status is not :draft }

  // It has all of the rest, once each, so no effort is missed or counted twice.
  claim identical(
    result,
    @proposals.entries().filter(((id, each)) => id.writer == user or each.status is not :draft),
  )
  claim every person: Name {
    every month: Int {
      awarded_effort(result, person, month) == @awarded(person, month) and every also: ProposalId? {
        (also is some(id) and @is_hidden_from(user, id))
          or possible_effort(result, person, month, also) == @possible(person, month, also)
      }
    }
  }

  @proposals.all().to_list().filter(((id, each)) => can_see(user, id, each))
}

// What a proposal has to share its staff with, which leaves out any award that it would replace.
pub fn State.visible_besides(self, user: Name, amended: ProposalId?) -> List<Entry> {
  claim every person: Name {
    every month: Int {
      awarded_effort(result, person, month) == @awarded_besides(amended, person, month)
    }
  }

  visible = @visible_to(user)
  award = amended else return visible
  prove every person: Name {
    every month: Int {
      awarded_effort(visible.filter(((id, _)) => id != award), person, month)
        == @awarded_besides(award, person, month)
    }
  } by {
    one_award_is_left_out(self, user, award, person, month)
  }

  visible.filter(((id, _)) => id != award)
}

// ## Drafts

pub fn State.add_draft(edit self, id: ProposalId, take plan: Plan) {
  @check_is_unused(id)
  @insert_draft(id, Proposal { plan })
}

// Starts a draft that's a copy of the same writer's award, and ends in `last` if that's given.
pub fn State.add_amendment(edit self, id: ProposalId, award: Name, from: Month, last: Month?) {
  // It starts with the award's effort and expenses, in all of the months that it keeps.
  claim if succeeds {
    (old self).stored(id.sibling(award)) is some(original)
      and @stored(id) is some(draft)
      and draft.status is :draft
      and draft.amends is some(copied)
      and copied.award == award
      and copied.from == from
      and identical(copied.plan, original.plan)
      and original.status is :awarded(won)
      and identical(copied.rates, won)
      and draft.plan.period.last == (last else original.plan.period.last)
      and draft.plan.matches(original.plan, draft.plan.period.first, draft.plan.period.last)
      and draft.keeps_closed_months()
  }

  found = @proposal(id.writer, id.sibling(award))
  :awarded(rates) = found.status else fail Rejection.status(found.status.word())
  @check_is_unused(id)
  if @amendment_count(id.sibling(award)) > 0 { fail Rejection.exists("an amendment of that award") }

  var plan = found.plan.ending_in(last else found.plan.period.last)
  if not plan.period.has(from) { fail Rejection.bad("a month within the amendment's period") }
  plan.ceiling = Ceiling.of(Budget(found.plan, rates).costs.total)
  amendment = Amendment { award, from, plan: found.plan, rates }
  @insert_draft(id, Proposal { plan, amends: Frozen.of(amendment) })
}

fn State.amendment_count(self, award: ProposalId) -> Int {
  claim (result > 0) == any id: ProposalId { @amended_by(id) == award }

  @proposals.count_by(it => it.amended, award)
}

fn State.has_replaced_an_award(self, id: ProposalId) -> Bool {
  claim result == @is_successor(id)

  @proposals.count_by(it => it.successor, id) > 0
}

fn State.check_is_unused(self, id: ProposalId) {
  if @proposals.has(id) { fail Rejection.exists("a proposal with that name") }
  if @has_replaced_an_award(id) {
    fail Rejection.exists("an award that was replaced by a proposal with that name")
  }
}

fn State.insert_draft(edit self, id: ProposalId, take draft: Proposal) {
  owned = @proposals.count_by(it => it.writer, id.writer)
  if owned >= max_proposals_per_writer { fail Rejection.full("proposals") }
  @proposals.insert(id, Frozen.of(draft))
}

pub fn State.edit_draft(edit self, id: ProposalId, make_edit: fn(edit Proposal) fails Rejection) {
  var draft = @draft(id)
  make_edit(edit draft)
  @proposals.put(id, Frozen.of(draft))
}

pub fn State.delete_draft(edit self, id: ProposalId) {
  _ = @draft(id)
  @proposals.remove(id)
}

pub fn State.draft(self, id: ProposalId) -> Proposal {
  found = @proposal(id.writer, id)
  if found.status is not :draft { fail Rejection.status(found.status.word()) }
  found
}

// The award that this draft or pending amendment would replace.
pub spec fn State.amended_by(self, id: ProposalId) -> ProposalId? {
  amendment = try @stored(id)?.amends
  id.sibling(amendment.award)
}

// Whether some award was replaced by a proposal with this id, which may have been deleted since.
pub spec fn State.is_successor(self, id: ProposalId) -> Bool {
  any award: ProposalId {
    @stored(award)?.status is some(:replaced(_, by)) and award.sibling(by) == id
  }
}

// Whether it's an amendment whose award isn't awarded with just the plan and rates that were
// copied.
pub spec fn State.is_outdated(self, id: ProposalId) -> Bool {
  amendment = @stored(id)?.amends else return false
  award = @stored(id.sibling(amendment.award)) else return true
  not (award.status is :awarded(rates)
    and rates == amendment.rates
    and award.plan == amendment.plan)
}

// Returns the award that a proposal amends, or none if it isn't an amendment. Only a draft can be
// outdated, since nothing takes away an award while its amendment is pending.
pub fn State.amended_award(self, id: ProposalId, proposal: Proposal) -> Entry? {
  amendment = try proposal.amends
  award_id = id.sibling(amendment.award)
  if @proposals.get(award_id) is some(award) and award.is_basis_of(amendment) {
    return (award_id, award)
  }

  fail Rejection.outdated
}

// ## Submitted proposals

// Returns the total that's asked for.
pub fn State.submit(edit self, id: ProposalId) -> Int {
  claim if succeeds {
    @stored(id) is some(sent)
      and sent.status is :pending(rates)
      and (old self).stored(id) is some(unsent)
      and identical(sent.plan, unsent.plan)
      and result == Budget(sent.plan, rates).costs.total
      and result <= (sent.plan.ceiling else result)
  }

  // It's refused as stale just when AWARD would be, whatever its ceiling.
  claim if (old self).stored(id) is some(unsent)
      and unsent.status is :draft
      and not (old self).is_outdated(id)
      and (old self).current_rates(unsent) returns rates
      and Budget(unsent.plan, rates) returns _
      and unsent.costs_won() returns _ {
    (fails Rejection.stale_amendment(_))
      == not (old self).suits_exclusions(unsent.plan, rates, unsent.amends)
  }

  draft = @draft(id)
  _ = @amended_award(id, draft)
  rates = @current_rates(draft)
  budget = Budget(draft.plan, rates)
  @check_exclusions(draft.plan.funder, budget, rates.funder, draft.costs_won())
  total = budget.costs.total
  if draft.plan.ceiling is some(ceiling) and total > ceiling {
    fail Rejection.over_ceiling(total, ceiling)
  }

  submitted = @proposals.count_by(it => it.status, "submitted")
  if submitted >= max_submitted { fail Rejection.full("submitted proposals") }
  @proposals.put(id, Frozen.of(Proposal { ..draft, status: :pending(rates) }))
  total
}

pub fn State.return_to_draft(edit self, user: Name, id: ProposalId) {
  found = @proposal(user, id)
  if found.status is not :pending(_) { fail Rejection.status(found.status.word()) }
  @proposals.put(id, Frozen.of(Proposal { ..found, status: :draft }))
}

// ## Awards

pub spec fn State.is_awarded(self, id: ProposalId) -> Bool {
  @stored(id)?.status is some(:awarded(_))
}

// Whether a pending or awarded budget has this total, at the rates that it was submitted with.
pub spec fn State.comes_to(self, id: ProposalId, total: Int) -> Bool {
  @stored(id) is some(found)
    and found.status is :pending(rates) | :awarded(rates)
    and Budget(found.plan, rates) returns budget
    and budget.costs.total == total
}

spec fn State.can_award(self, id: ProposalId) -> Bool {
  @stored(id) is some(found)
    and found.status is :pending(rates)
    and not @is_outdated(id)
    and @suits_exclusions(found.plan, rates, found.amends)
    and every person, assignment in found.plan.staff {
      every i, wanted in assignment.efforts {
        @awarded_besides(@amended_by(id), person, assignment.first + i) + wanted <= hundred_percent
      }
    }
}

pub fn State.award(edit self, user: Name, id: ProposalId, expected_total: Int? = none) {
  claim if old @nobody_is_overbooked() { @nobody_is_overbooked() }
  claim succeeds
    == ((old self).can_award(id)
      and if expected_total is some(total) { (old self).comes_to(id, total) } else { true })
  claim if succeeds and expected_total is some(total) { @comes_to(id, total) }
  claim if succeeds { @is_awarded(id) }

  // Its staff's time takes the place of what any award that it amends had.
  claim if succeeds and (old self).stored(id) is some(sent) {
    every person: Name {
      every month: Int {
        @awarded(person, month)
          == (old self).awarded_besides((old self).amended_by(id), person, month)
            + sent.plan.effort(person, month)
      }
    }
  }

  claim if fails { identical(self, old self) }

  // A wrong total for a pending proposal is refused as that, whatever else is in the way.
  claim every total: Int {
    if (old self).comes_to(id, total)
        and not (old self).is_awarded(id)
        and expected_total is some(expected)
        and expected != total {
      fails Rejection.mismatch(actual, named) and actual == total and named == expected
    }
  }

  found = @proposal(user, id)
  :pending(rates) = found.status else fail Rejection.status(found.status.word())
  budget = Budget(found.plan, rates)
  if expected_total is some(expected) and expected != budget.costs.total {
    fail Rejection.mismatch(budget.costs.total, expected)
  }

  amended = @amended_award(id, found)
  @check_exclusions(found.plan.funder, budget, rates.funder, found.costs_won())
  check_staff_have_time(@visible_besides(user, amended?.0), found.plan)
  prove every person: Name {
    every month: Int {
      found.plan.effort(person, month) == 0
        or @awarded_besides(amended?.0, person, month) + found.plan.effort(person, month)
          <= hundred_percent
    }
  }

  if amended is some((award_id, award)) {
    @proposals.put(award_id, Frozen.of(award.replaced_by(id.name)))
  }

  prove identical(@stored(id), some(found)) and amended?.0 == (old self).amended_by(id)
  prove every person: Name {
    every month: Int {
      @awarded(person, month) == (old self).awarded_besides(amended?.0, person, month)
    }
  }

  @proposals.put(id, Frozen.of(Proposal {
    plan: found.plan,
    status: :awarded(rates),
    amends: none,
  }))

  prove every person: Name {
    every month: Int {
      @awarded(person, month)
        == (old self).awarded_besides(amended?.0, person, month) + found.plan.effort(person, month)
    }
  }
}

// Takes back an award, which frees its staff's time and leaves the proposal pending.
pub fn State.revoke(edit self, user: Name, id: ProposalId) {
  found = @proposal(user, id)
  :awarded(rates) = found.status else fail Rejection.status(found.status.word())
  if @pending_amendment(id) is some(amendment) { fail Rejection.pending(amendment.text()) }
  @proposals.put(id, Frozen.of(Proposal { ..found, status: :pending(rates) }))
}

spec fn State.is_pending_amendment(self, id: ProposalId, award: ProposalId) -> Bool {
  @amended_by(id) == award and @stored(id)?.status is some(:pending(_))
}

// A draft is private, so it mustn't make a difference to REVOKE.
fn State.pending_amendment(self, award: ProposalId) -> ProposalId? {
  claim if result is some(id) { @is_pending_amendment(id, award) }
  claim every id: ProposalId {
    if @is_pending_amendment(id, award) { result is some(first) and first <= id }
  }

  amendments = @proposals.all_with_key(it => it.amended, award).to_list()
  amendments.first_where(((_, each)) => each.status is :pending(_))?.0
}

// The funder may have excluded a category since these terms were fixed. An amendment can keep its
// overhead on the costs that its award has `won`.
fn State.check_exclusions(self, funder: Name, budget: Budget, terms: Funder, won: Costs?) {
  claim succeeds
    == (@funders.row(funder) is some(today) and every category in today.excluded {
      not budget.charges_overhead_on(category, terms)
        or (won is some(kept) and budget.costs.of(category) <= kept.of(category))
    })

  submitted = budget.costs
  for category in @funder(funder).excluded {
    is_charged =
      submitted.overhead > 0 and submitted.of(category) > 0 and not terms.excluded.has(category)
    if not is_charged { continue }
    kept = won else fail Rejection.stale(category.name)
    if submitted.of(category) > kept.of(category) { fail Rejection.stale_amendment(category.name) }
  }
}
