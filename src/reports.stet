// The requests that only read. A report's row is a word for its kind, and then name=value fields.
import ./budget { Budget }
import ./calendar { Period, month_text }
import ./conflicts
import ./costs { Costs }
import ./funder { Category, Funder }
import ./pay { Pay }
import ./plan { Plan }
import ./pricing { Rates }
import ./proposal { Proposal, ProposalId }
import ./protocol { Report, View }
import ./rejection { Rejection }
import ./solver { Unknown }
import ./state { State }
import ./units { Name, hundred_percent, two_places }
import ./workload { Workload }

pub fn rows(state: State, user: Name, report: Report) -> List<Text> {
  // A draft is priced at current rates, and anything else at those that it was submitted with.
  claim before Budget.new(plan, rates) {
    report is :budget(id, _)
      and state.stored(id) is some(asked)
      and identical(plan, asked.plan)
      and match asked.status {
        :draft => state.are_current(rates, asked)
        :pending(sent) | :awarded(sent) | :replaced(sent, _) => identical(rates, sent)
      }
  }

  match report {
    :people => state.people.all().map(row => person_row(row.key(), row.value()))
    :funders => state.funders.all().map(row => funder_row(row.key(), row.value()))
    :proposals => state.visible_to(user).map(((id, proposal)) => proposal_row(id, proposal))
    :plan(id) => {
      proposal = state.proposal(user, id)
      [proposal_row(id, proposal)] + plan_rows(proposal.plan)
    }
    :budget(id, view) => {
      proposal = state.proposal(user, id)
      rates = proposal.submitted_rates() else state.current_rates(proposal)
      budget_rows(proposal.plan, rates, view)
    }
    :conflicts(months, person) => conflicts.in_months(state, user, months, person)
    :check(id, months, person) => conflicts.of_proposal(state, user, id, months, person)
  }
}

// Returns the reply to SOLVE.
pub fn solve(state: State, id: ProposalId, person: Name, months: Period) -> Text {
  // It solves what was asked, for the draft's own ceiling and at its current rates.
  claim before Unknown.most_effort(asked, limit) {
    state.stored(id) is some(found)
      and identical(asked.plan, found.plan)
      and found.plan.ceiling == limit
      and asked.person == person
      and asked.months == months
      and state.are_current(asked.rates, found)
      and state.has_current_pay(asked.rates, found, person)
  }

  // Only the draft's own award is left out of the free time, and that award has to be in force.
  claim before free_time(_, _, left_out, _, _) { left_out == state.award_amended_by(id) }
  claim if succeeds { not state.is_outdated(id) }

  draft = state.draft(id)
  amended = state.amended_award(id, draft)?.0
  draft.check_is_open(months)
  ceiling = draft.plan.ceiling else fail Rejection.missing("ceiling")
  var rates = state.current_rates(draft)
  rates.pay[person] = state.current_pay(draft, person)

  unknown = Unknown { plan: draft.plan, rates, person, months }
  effort =
    unknown.most_effort(ceiling) else fail Rejection.over_ceiling(unknown.total_at(0), ceiling)
  free = free_time(state, id.writer, amended, person, months)
  "OK effort={two_places(effort)} total={two_places(unknown.total_at(effort))} free={two_places(free)}"
}

fn free_time(state: State, user: Name, amended: ProposalId?, person: Name, months: Period) -> Int {
  // It's what everyone's awards leave of the person's busiest month, apart from the amended one.
  claim every month in months.first..=months.last {
    state.awarded_besides(amended, person, month) + result <= hundred_percent
  }

  claim any month in months.first..=months.last {
    state.awarded_besides(amended, person, month) + result == hundred_percent
  }

  Workload(state.visible_besides(user, amended), person).free_throughout(months)
}

fn person_row(name: Name, pay: Pay) -> Text {
  "person name={name} salary={two_places(pay.salary)} benefits={two_places(pay.benefits)}"
    + " raise={two_places(pay.raise)} next_raise={month_text(pay.next_raise)}"
}

fn funder_row(name: Name, funder: Funder) -> Text {
  excluded = funder.excluded.map(category => category.name).join(",")
  "funder name={name} overhead={two_places(funder.overhead)} excluded={excluded}"
}

fn proposal_row(id: ProposalId, proposal: Proposal) -> Text {
  plan = proposal.plan
  ceiling = plan.ceiling.map(cents => two_places(cents)) else "none"
  var row = "proposal id={id.text()} status={proposal.status.word()} funder={plan.funder}"
    + " {period_fields(plan.period)} ceiling={ceiling}"
  if proposal.amends is some(amendment) {
    row.add(" amends={id.sibling(amendment.award).text()} from={month_text(amendment.from)}")
  }

  if proposal.status is :replaced(_, by) { row.add(" by={id.sibling(by).text()}") }
  row
}

fn plan_rows(plan: Plan) -> List<Text> {
  var lines = List<Text>()
  for person, assignment in plan.staff {
    for run in plan.period.months().chunks_by(month => assignment.effort(month)) {
      period = Period { first: run[0], last: run[run.size - 1] }
      effort = assignment.effort(period.first)
      if effort > 0 {
        lines.push("effort person={person} {period_fields(period)} effort={two_places(effort)}")
      }
    }
  }

  for label, expense in plan.expenses {
    lines.push(
      "expense label={label} category={expense.category.name} {period_fields(expense.period)}"
        + " monthly={two_places(expense.monthly)}"
    )
  }

  lines
}

// Every view has a row for each grant year, after that year's details, and ends with the total.
fn budget_rows(plan: Plan, rates: Rates, view: View) -> List<Text> {
  budget = Budget(plan, rates)
  var lines = List<Text>()
  for index, year in budget.years {
    number = index + 1
    match view {
      :years => {}
      :months => for i, month in year.period.months() {
        lines.push(
          "month year={number} month={month_text(month)} {cost_fields(year.months[i], rates.funder)}"
        )
      }
      :staff => for person, assignment in plan.staff {
        cost = pricing.staff_cost(rates.pay_of(person), assignment, year.period)
        lines.push(
          "staff year={number} person={person} salary={two_places(cost.salary)}"
            + " benefits={two_places(cost.benefits)}"
        )
      }
    }

    lines.push(
      "year year={number} {period_fields(year.period)} {cost_fields(year.costs, rates.funder)}"
    )
  }

  lines.push("total {period_fields(plan.period)} {cost_fields(budget.costs, rates.funder)}")
  lines
}

// A category with no costs is left out.
fn cost_fields(amounts: Costs, funder: Funder) -> Text {
  var fields = ""
  for category in Category.all {
    cents = amounts.of(category)
    if cents != 0 { fields.add("{category.name}={two_places(cents)} ") }
  }

  fields
    + "eligible={two_places(costs.eligible(amounts.direct, funder))}"
    + " overhead={two_places(amounts.overhead)} total={two_places(amounts.total)}"
}

fn period_fields(period: Period) -> Text {
  "first={month_text(period.first)} last={month_text(period.last)}"
}
