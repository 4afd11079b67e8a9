// The reports of who could be overcommitted. They have a row for each person and month, in order.
import ./calendar { Month, Period, month_text }
import ./proposal { ProposalId }
import ./rejection { Rejection }
import ./state { State }
import ./units { Name, two_places }
import ./workload { Workload }

// One person's row for one month always fits, even if it names every proposal.
const max_report_bytes = 4 << 20

pub fn in_months(state: State, user: Name, months: Period, only: Name?) -> List<Text> {
  if only is some(person) { _ = state.pay(person) }
  people = if only is some(person) { [person] } else { state.people.all().keys() }
  entries = state.visible_to(user)
  var report = Rows {}
  for person in people {
    workload = Workload(entries, person)
    for month in workload.months_at_risk(months) { report.add(person, month, workload) }
  }

  report.lines
}

// The conflicts that one proposal has a part in. A draft is counted as if it had been submitted.
pub fn of_proposal(state: State, user: Name, id: ProposalId) -> List<Text> {
  plan = state.proposal(user, id).plan
  entries = state.visible_to(user)
  var report = Rows {}
  for person in plan.staff.keys().sorted() {
    workload = Workload(entries, person, also: id)
    for month in workload.months_at_risk(plan.period) {
      if plan.effort(person, month) > 0 { report.add(person, month, workload) }
    }
  }

  report.lines
}

type Rows { lines: List<Text> = [], bytes: Int = 0 }

fn Rows.add(edit self, person: Name, month: Month, workload: Workload) {
  (awarded, total) = (workload.awarded(month), workload.possible(month))
  line = "conflict person={person} month={month_text(month)} awarded={two_places(awarded)}"
    + " pending={two_places(total - awarded)} total={two_places(total)}"
    + " proposals={workload.proposals_in(month).map(id => id.text()).join(",")}"
  @bytes += line.size
  if @bytes > max_report_bytes { fail Rejection.long }
  @lines.push(line)
}
