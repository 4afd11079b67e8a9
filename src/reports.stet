// The rows of each report. A row is a word for its kind, and then fields in the form name=value.
import ./calendar { month_text }
import ./funder { Funder }
import ./pay { Pay }
import ./protocol { Report }
import ./state { State }
import ./units { Name, two_places }

pub fn rows(state: State, report: Report) -> List<Text> {
  match report {
    :people => state.people.all().map(row => person_row(row.key(), row.value()))
    :funders => state.funders.all().map(row => funder_row(row.key(), row.value()))
  }
}

fn person_row(name: Name, pay: Pay) -> Text {
  "person name={name} salary={two_places(pay.salary)} benefits={two_places(pay.benefits)}"
    + " raise={two_places(pay.raise)} next_raise={month_text(pay.next_raise)}"
}

fn funder_row(name: Name, funder: Funder) -> Text {
  excluded = funder.excluded.map(category => category.name).join(",")
  "funder name={name} overhead={two_places(funder.overhead)} excluded={excluded}"
}
