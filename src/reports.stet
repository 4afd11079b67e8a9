// The rows of each report. A row is a word for its kind, and then fields in the form name=value.
import ./calendar { Period, month_text }
import ./funder { Funder }
import ./pay { Pay }
import ./plan { Plan }
import ./proposal { Proposal, ProposalId }
import ./protocol { Report }
import ./state { State }
import ./units { Name, two_places }

pub fn rows(state: State, user: Name, report: Report) -> List<Text> {
  match report {
    :people => state.people.all().map(row => person_row(row.key(), row.value()))
    :funders => state.funders.all().map(row => funder_row(row.key(), row.value()))
    :proposals => state.visible_ids(user).map(id => proposal_row(id, state.proposal(user, id)))
    :plan(id) => {
      proposal = state.proposal(user, id)
      [proposal_row(id, proposal)] + plan_rows(proposal.plan)
    }
  }
}

fn person_row(name: Name, pay: Pay) -> Text {
  "person name={name} salary={two_places(pay.salary)} benefits={two_places(pay.benefits)}"
    + " raise={two_places(pay.raise)} next_raise={month_text(pay.next_raise)}"
}

fn funder_row(name: Name, funder: Funder) -> Text {
  excluded = funder.excluded.map(category => category.name).join(",")
  "funder name={name} overhead={two_places(funder.overhead)} excluded={excluded}"
}

fn proposal_row(id: ProposalId, proposal: Proposal) -> Text {
  plan = proposal.plan
  ceiling = plan.ceiling.map(cents => two_places(cents)) else "none"
  "proposal id={id.text()} funder={plan.funder} {period_fields(plan.period)} ceiling={ceiling}"
}

fn plan_rows(plan: Plan) -> List<Text> {
  var lines = List<Text>()
  for person, assignment in plan.staff {
    for run in plan.period.months().chunks_by(month => assignment.effort(month)) {
      period = Period { first: run[0], last: run[run.size - 1] }
      effort = assignment.effort(period.first)
      if effort > 0 {
        lines.push("effort person={person} {period_fields(period)} effort={two_places(effort)}")
      }
    }
  }

  for label, expense in plan.expenses {
    lines.push(
      "expense label={label} category={expense.category.name} {period_fields(expense.period)}"
        + " monthly={two_places(expense.monthly)}"
    )
  }

  lines
}

fn period_fields(period: Period) -> Text {
  "first={month_text(period.first)} last={month_text(period.last)}"
}
