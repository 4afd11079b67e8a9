// Nobody can see a writer's draft, or tell that it's there.
import server/scenarios
import ./client { report, send, send_all }
import ./office { extension, propose, with_clinic, with_office }

with scenarios

test "nobody else can see or change a draft, not even finance" {
  with_office(() => {
    send_all("ann", ["NEW secret ford 2027-01 2027-12"])
    for user in ["bo", "fay"] {
      expect report(user, "PROPOSALS") == []
      expect send(user, "SHOW ann/secret") == "ERR missing there's no such proposal"
      expect send(user, "BUDGET ann/secret") == "ERR missing there's no such proposal"
      expect send(user, "CHECK ann/secret") == "ERR missing there's no such proposal"
      expect send(user, "DELETE secret") == "ERR missing there's no such proposal"
      expect send(user, "SUBMIT secret") == "ERR missing there's no such proposal"
      expect send(user, "DELETE ann/secret").starts_with("ERR bad")
      send_all(user, ["NEW secret ford 2030-01 2030-12", "DELETE secret"])
    }

    expect send("fay", "DECLINE ann/secret") == "ERR missing there's no such proposal"
    expect report("ann", "SHOW ann/secret")[0].contains("first=2027-01")
  })
}

// What Bo and Fay are told when they try every command, around a name that Ann may have used.
fn outsiders_replies() -> List<Text> {
  propose("ann", "public", "2027-01 2027-03", "60")
  var replies = List<Text>()
  for user in ["bo", "fay"] {
    for request in [
      "DELETE secret",
      "WITHDRAW secret",
      "MOVE secret 2028-01",
      "AMEND secret other 2027-01",
      "NEW secret ford 2027-01 2027-03",
      "EFFORT secret maya 2027-02 2027-03 50",
      "EXPENSE secret trip travel 2027-01 2027-01 5",
      "DROP secret van",
      "MOVE secret 2027-01",
      "CEILING secret 9000",
      "SOLVE secret maya 2027-01 2027-03",
      "SUBMIT secret",
      "AWARD bo/secret",
      "AWARD ann/public",
      "AWARD ann/secret",
      "AWARD ann/secret 1",
      "AWARD ann/secret 103737.50",  // This is what Ann's draft comes to.
      "REVOKE ann/secret",
      "DECLINE ann/secret",
      "PERSON maya 61000 25 3 2027-07",
      "FUNDER ford 10",
      "FUNDER ford 10 none",
      "SHOW ann/secret",
      "BUDGET ann/secret",
      "CHECK ann/secret",
      "FETCH 2",
      "CLOSE 2",
      "PROPOSALS",
      "FETCH 1",
      "PEOPLE",
      "FETCH 2",
      "FUNDERS",
      "FETCH 3",
      "CONFLICTS 2027-01 2027-12",
      "FETCH 4",
      "CHECK secret",
      "FETCH 5",
      "CHECK ann/public",
      "FETCH 6",
      "SHOW secret",
      "FETCH 7",
      "BUDGET secret staff",
      "FETCH 8",
    ] {
      replies.push(send(user, request))
    }
  }

  replies
}

test "nobody else can tell whether a draft is there, even one that was once submitted" {
  last_steps: List<Text> = each([], ["SUBMIT secret", "WITHDRAW secret"])
  var without_draft = List<Text>()
  with_office(() => { without_draft = outsiders_replies() })
  expect without_draft.count(reply => reply.starts_with("ROW conflict")) == 6

  with_office(() => {
    send_all("ann", [
      "NEW secret ford 2027-01 2027-12",
      "EFFORT secret maya 2027-01 2027-12 100",
      "EXPENSE secret van equipment 2027-01 2027-01 20000",
    ])
    send_all("ann", last_steps)
    draft = report("ann", "SHOW secret")
    send_all("ann", ["BUDGET secret"])  // Ann leaves this cursor open.
    expect outsiders_replies() == without_draft
    expect report("ann", "SHOW secret") == draft
  })
}

test "nobody else can tell whether an award has a draft amendment" {
  var replies = List<List<Text>>()
  for has_draft in [false, true] {
    with_clinic(() => {
      if has_draft { send_all("ann", extension + ["SUBMIT c2", "WITHDRAW c2"]) }
      propose("fay", "clinic", "2027-12 2028-01", "80")
      requests = [
        "PROPOSALS",
        "FETCH 1",
        "CHECK clinic",
        "FETCH 2",
        "CHECK ann/c2",
        "AWARD ann/c2",
        "REVOKE ann/clinic",
        "CHECK ann/c2",
        "AWARD clinic",
        "AMEND clinic c2 2028-01",
      ]
      replies.push(requests.map(request => send("fay", request)))
    })
  }

  expect replies[0] == replies[1] and replies[0][8..] == ["OK", "OK"]
}
