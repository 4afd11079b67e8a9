// The reports of who could be overcommitted. They have a row for each person and month, in order.
import ./calendar { Month, Period, month_text }
import ./proposal { Proposal, ProposalId }
import ./rejection { Rejection }
import ./state { State }
import ./units { Name, hundred_percent, two_places }
import ./workload { Entry, Workload, counted_assignment, counted_effort, possible_effort }

// One person's row for one month always fits, even if it names every submitted proposal.
const max_report_bytes = 4 << 20

spec fn is_at_risk(state: State, person: Name, month: Int, also: ProposalId?) -> Bool {
  state.possible(person, month, also) > hundred_percent
}

// The workload's figures for this month count every proposal that's been submitted.
spec fn is_complete(
  workload: Workload,
  state: State,
  person: Name,
  month: Int,
  also: ProposalId?,
) -> Bool {
  workload.awarded(month) == state.awarded(person, month)
    and workload.possible(month) == state.possible(person, month, also)
}

pub fn in_months(state: State, user: Name, months: Period, only: Name?) -> List<Text> {
  // Each person and month that's asked about has a row if it's at risk.
  claim if succeeds {
    every person: Name {
      every month: Month {
        if state.people.row(person) is not none
            and (only is none or only == person)
            and months.has(month)
            and is_at_risk(state, person, month, none) {
          result.has(row(person, month, Workload(state.visible_to(user), person)))
        }
      }
    }
  }

  // No other row is added.
  claim before Rows.add(_, person, month, workload) {
    (only is none or only == person)
      and months.has(month)
      and is_at_risk(state, person, month, none)
      and is_complete(workload, state, person, month, none)
  }

  claim succeeds or fails :long or (only is some(person) and state.people.row(person) is none)

  if only is some(person) { state.check_has_person(person) }
  people = if only is some(person) { [person] } else { state.people.all().keys() }
  rows_for_people(state.visible_to(user), people, months)
}

fn rows_for_people(entries: [Entry], people: [Name], months: Period) -> List<Text> {
  claim succeeds or fails :long
  claim if succeeds {
    every person in people {
      every month: Month {
        if months.has(month) and possible_effort(entries, person, month, none) > hundred_percent {
          result.has(row(person, month, Workload(entries, person)))
        }
      }
    }
  }

  var report = Rows {}
  for person in people {
    workload = Workload(entries, person)
    report.add_all(person, workload.months_at_risk(months), workload)
  }

  report.lines
}

// The conflicts that one proposal has a part in, in its whole period unless `months` is given. A
// draft is counted as if it had been submitted.
pub fn of_proposal(
  state: State,
  user: Name,
  id: ProposalId,
  months: Period?,
  only: Name?,
) -> List<Text> {
  // Each person and month that's asked about, and in which it counts for some effort, has a row if
  // it's at risk.
  claim if succeeds and state.stored(id) is some(asked) {
    every person: Name {
      every month: Month {
        if (only is none or only == person)
            and (months else asked.plan.period).has(month)
            and counted_effort(asked, person, month) > 0
            and is_at_risk(state, person, month, id) {
          result.has(row(person, month, Workload(state.visible_to(user), person, id)))
        }
      }
    }
  }

  // No other row is added.
  claim before Rows.add(_, person, month, workload) {
    state.stored(id) is some(asked)
      and (only is none or only == person)
      and (months else asked.plan.period).has(month)
      and counted_effort(asked, person, month) > 0
      and is_at_risk(state, person, month, id)
      and is_complete(workload, state, person, month, id)
  }

  claim succeeds
    or fails :long
    or state.stored(id) is none
    or state.is_hidden_from(user, id)
    or state.is_outdated(id)
    or (only is some(person) and state.people.row(person) is none)

  claim if succeeds and state.stored(id)?.status is some(:draft) { not state.is_outdated(id) }

  proposal = state.proposal(user, id)
  if proposal.status is :draft { state.check_is_not_outdated(id, proposal) }
  plan = proposal.plan
  if only is some(person) { state.check_has_person(person) }
  people = if only is some(person) { [person] } else { plan.staff.keys().sorted() }
  prove every person: Name {
    if plan.staff.has(person) and (only is none or only == person) { people.has(person) }
  }

  rows_for_plan(state.visible_to(user), id, proposal, people, months else plan.period)
}

fn rows_for_plan(
  entries: [Entry],
  id: ProposalId,
  proposal: Proposal,
  people: [Name],
  months: Period,
) -> List<Text> {
  claim succeeds or fails :long
  claim if succeeds {
    every person in people {
      every month: Month {
        if months.has(month)
            and counted_effort(proposal, person, month) > 0
            and possible_effort(entries, person, month, id) > hundred_percent {
          result.has(row(person, month, Workload(entries, person, id)))
        }
      }
    }
  }

  var report = Rows {}
  for done, person in people {
    invariant every i in 0..done {
      every month: Month {
        if months.has(month)
            and counted_effort(proposal, people[i], month) > 0
            and possible_effort(entries, people[i], month, id) > hundred_percent {
          report.lines.has(row(people[i], month, Workload(entries, people[i], id)))
        }
      }
    }

    part = counted_assignment(proposal, person) else continue
    workload = Workload(entries, person, also: id)
    worked = workload.months_at_risk(months).filter(month => part.effort(month) > 0)
    report.add_all(person, worked, workload)
  }

  report.lines
}

fn row(person: Name, month: Month, workload: Workload) -> Text {
  (awarded, total) = (workload.awarded(month), workload.possible(month))
  "conflict person={person} month={month_text(month)} awarded={two_places(awarded)}"
    + " pending={two_places(total - awarded)} total={two_places(total)}"
    + " proposals={workload.proposals_in(month).map(id => id.text()).join(",")}"
}

type Rows { lines: List<Text> = [], bytes: Int = 0 }

fn Rows.add_all(edit self, person: Name, months: [Month], workload: Workload) {
  claim if succeeds {
    every month in months { @lines.has(row(person, month, workload)) }
  }

  claim if succeeds {
    every line: Text {
      if (old @lines).has(line) { @lines.has(line) }
    }
  }

  for month in months { @add(person, month, workload) }
}

fn Rows.add(edit self, person: Name, month: Month, workload: Workload) {
  claim if succeeds { @lines == old @lines + [row(person, month, workload)] }

  line = row(person, month, workload)
  @bytes += line.size
  if @bytes > max_report_bytes { fail Rejection.long }
  @lines.push(line)
}
