// People's pay and funders' terms, and which of them a draft is priced at.
part of state

fn State.pay(self, person: Name) -> Pay {
  @people.get(person) else fail Rejection.missing("person")
}

fn State.funder(self, name: Name) -> Funder {
  @funders.get(name) else fail Rejection.missing("funder")
}

pub fn State.check_has_person(self, person: Name) { _ = @pay(person) }

pub fn State.check_has_funder(self, name: Name) { _ = @funder(name) }

pub fn State.set_person(edit self, name: Name, pay: Pay) {
  if @people.size() >= max_people and not @people.has(name) { fail Rejection.full("people") }
  @people.put(name, pay)
}

pub fn State.set_funder(edit self, name: Name, funder: Funder) {
  if @funders.size() >= max_funders and not @funders.has(name) { fail Rejection.full("funders") }
  @funders.put(name, funder)
}

// ## A draft's rates

// Whether these are the rates that a draft has to be priced at today. An amendment has its award's
// terms, and anything else has its funder's.
pub spec fn State.are_current(self, rates: Rates, draft: Proposal) -> Bool {
  rates.funder == (draft.amends?.rates.funder else @funders.row(draft.plan.funder))
    and every person, _ in draft.plan.staff { @has_current_pay(rates, draft, person) }
}

// Someone on the award that's being amended has the award's pay, and anyone else has today's.
pub spec fn State.has_current_pay(self, rates: Rates, draft: Proposal, person: Name) -> Bool {
  rates.pay.get(person) is some(pay)
    and if draft.amends is some(award) and award.rates.pay.has(person) {
      award.rates.pay.get(person) == pay
    } else {
      @people.row(person) == pay
    }
}

pub fn State.current_rates(self, draft: Proposal) -> Rates {
  claim succeeds
    == (@funders.row(draft.plan.funder) is not none
      and every person, _ in draft.plan.staff { @people.row(person) is not none })
  claim if succeeds { @are_current(result, draft) }
  claim if succeeds and draft.amends is some(award) { award.lends_rates(draft.plan, result) }

  var pay = Map<Name, Pay>()
  for person, _ in draft.plan.staff { pay[person] = @current_pay(draft, person) }
  today = @funder(draft.plan.funder)
  Rates { funder: draft.amends?.rates.funder else today, pay }
}

pub fn State.current_pay(self, draft: Proposal, person: Name) -> Pay {
  today = @pay(person)
  amendment = draft.amends else return today
  amendment.rates.pay.get(person) else today
}
