// The people and proposals that scenes on several topics start from.
import ../main { with_server }
import ./client { send, send_all }

// Starts a server that has two people and a funder.
pub fn with_office(scenario: fn()) {
  with_server(() => {
    send_all("fay", [
      "PERSON maya 60000 25 3 2027-07",
      "PERSON lee 48000 20 0 2027-07",
      "FUNDER ford 10 equipment",
    ])
    scenario()
  })
}

// Adds p0 to p99, who each earn 1,000 a month.
pub fn hire_a_hundred() {
  send_all("fay", List.filled_by(100, i => "PERSON p{i} 12000 0 0 2027-07"))
}

// Its grant years begin in April, and Maya's raises come in July.
pub const reading_draft: List<Text> = [
  "NEW reading ford 2027-04 2028-09",
  "EFFORT reading maya 2027-04 2028-09 50",
  "EXPENSE reading van equipment 2027-05 2027-05 20000",
  "EXPENSE reading books supplies 2028-01 2028-06 100",
]

// Submits a proposal that takes some of Maya's time. `months` is the first and the last.
pub fn propose(writer: Str, name: Str, months: Str, effort: Str) {
  send_all(writer, [
    "NEW {name} ford {months}",
    "EFFORT {name} maya {months} {effort}",
    "SUBMIT {name}",
  ])
}

// Ann's `clinic` is awarded at 56,842.50, and Maya's pay and the funder's rate have gone up since.
pub fn with_clinic(scenario: fn()) {
  with_office(() => {
    send_all("ann", [
      "NEW clinic ford 2027-01 2027-12",
      "EFFORT clinic maya 2027-01 2027-12 60",
      "EXPENSE clinic rent other 2027-01 2027-12 500",
    ])
    expect send("ann", "SUBMIT clinic") == "OK total=56842.50"
    expect send("ann", "AMEND clinic c2 2027-10") == "ERR status the proposal's status is pending"
    send_all("fay", [
      "AWARD ann/clinic",
      "PERSON maya 72000 25 3 2028-07",
      "FUNDER ford 15 equipment",
    ])
    scenario()
  })
}

// Extends the clinic by three months, and pays for them with less of Maya's time from October.
pub const extension: List<Text> = [
  "AMEND clinic c2 2027-10 2028-03",
  "EXPENSE c2 rent other 2027-01 2028-03 500",
  "EFFORT c2 maya 2027-10 2028-03 25",
]
