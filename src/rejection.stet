// Why a request was rejected. A rejected request changes nothing.
import ./calendar { Month, month_text }
import ./units { two_places }

pub type Rejection =
  | unknown
  | usage(form: Text)
  | bad(expected: Text)
  | forbidden(reason: Text)
  | missing(what: Text)
  | exists(what: Text)
  | range
  | over_ceiling(total: Int, ceiling: Int)
  | status(is_now: Text)
  | locked(from: Month)
  | outdated
  | pending(amendment: Text)
  | mismatch(total: Int, expected: Int)
  | overcommitted(person: Text, month: Month, awarded: Int, wanted: Int)
  | stale(category: Text)
  | stale_amendment(category: Text)
  | long
  | busy
  | full(what: Text)

// A code for programs, and then words for people.
pub Rejection is Shown {
  fn text(self) -> Text {
    match self {
      :unknown => "unknown there's no such command"
      :usage(form) => "usage {form}"
      :bad(expected) => "bad expected {expected}"
      :forbidden(reason) => "forbidden {reason}"
      :missing(what) => "missing there's no such {what}"
      :exists(what) => "exists you already have {what}"
      :range => "range raises would take a salary over 100000000"
      :over_ceiling(total, ceiling) =>
        "ceiling total={two_places(total)} ceiling={two_places(ceiling)}"
      :status(is_now) => "status the proposal's status is {is_now}"
      :locked(from) => "locked the months before {month_text(from)} are closed"
      :outdated => "outdated the award that this amends has been revoked or changed"
      :pending(amendment) => "pending amendment={amendment}"
      :mismatch(total, expected) =>
        "mismatch total={two_places(total)} expected={two_places(expected)}"
      :overcommitted(person, month, awarded, wanted) =>
        "overcommitted person={person} month={month_text(month)} awarded={two_places(awarded)}"
          + " wanted={two_places(wanted)}"
      :stale(category) => "stale this charges overhead on {category}, which the funder now excludes"
      :stale_amendment(category) =>
        "stale this spends more than its award on {category}, which the funder now excludes"
      :long => "long the report is too long, so ask about one person or fewer months"
      :busy => "busy the server had to stop work on that, so try later"
      :full(what) => "full there's no room for more {what}"
    }
  }
}
