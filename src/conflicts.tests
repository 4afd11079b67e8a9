// Runs random commands against a plain model of who has been promised to what.
import sim
import ./commands
import ./protocol
import ./reports

const people = ["lee", "maya"]
const proposals = 4
const months = 4

// Answers a line as a session does, with no disk. Returns none if it's rejected.
fn run(edit state: State, line: Str) -> List<Text>? {
  var next = copy state
  {
    match protocol.parse(line, "ann") {
      :write(name, command) =>
        _ = commands.run_for_writer(edit next, ProposalId { writer: "ann", name }, command)
      :finance(command) => _ = commands.run_for_finance(edit next, "ann", command)
      :open_cursor(report) => return reports.rows(state, "ann", report)
      else => panic("the test sends nothing else")
    }
  } catch _ {
    return none
  }

  state = next
  List<Text>()
}

type Stage = draft | pending | awarded

// Efforts are whole percentages, by proposal, person and month.
type Model { stages: List<Stage>, efforts: Map<(Int, Int, Int), Int> = Map() }

fn Model.load(self, stage: Stage, person: Int, month: Int) -> Int {
  var total = 0
  for key, effort in @efforts {
    if @stages[key.0] == stage and key.1 == person and key.2 == month { total += effort }
  }

  total
}

fn Model.is_overbooked(self) -> Bool {
  @efforts.any((key, _) => @load(:awarded, key.1, key.2) > 100)
}

fn Model.conflicts(self) -> List<Text> {
  var rows = List<Text>()
  for person, name in people {
    for month in 0..months {
      (awarded, pending) = (@load(:awarded, person, month), @load(:pending, person, month))
      if awarded + pending > 100 {
        rows.push(
          "conflict person={name} month=2027-0{month + 1} awarded={awarded}.00 pending={pending}.00"
        )
      }
    }
  }

  rows
}

table Move | verb: Str  | from: Stage | to: Stage {
  submit   | "SUBMIT"   | :draft      | :pending
  withdraw | "WITHDRAW" | :pending    | :draft
  award    | "AWARD"    | :pending    | :awarded
  revoke   | "REVOKE"   | :awarded    | :pending
}

fn try_move(edit state: State, edit model: Model, proposal: Int, move: Move) {
  var moved = copy model
  moved.stages[proposal] = move.to
  is_allowed = model.stages[proposal] == move.from and not moved.is_overbooked()
  expect (run(edit state, "{move.verb} p{proposal}") is not none) == is_allowed
  if is_allowed { model = moved }
}

fn try_effort(edit state: State, edit model: Model, proposal: Int) {
  (person, first) = (Sim.below(people.size), Sim.below(months))
  (last, effort) = (first + Sim.below(months - first), sim.one_of([0, 1, 49, 50, 51, 100]))
  line = "EFFORT p{proposal} {people[person]} 2027-0{first + 1} 2027-0{last + 1} {effort}"
  is_allowed = model.stages[proposal] is :draft
  expect (run(edit state, line) is not none) == is_allowed
  if is_allowed {
    for month in first..=last { model.efforts[(proposal, person, month)] = effort }
  }
}

test "an award is refused just when it would overbook someone, and every conflict is shown" {
  simulate(() => {
    var state = State.new(), model = Model { stages: List.filled(proposals, Stage.draft) }
    _ = run(edit state, "FUNDER ford 10")
    for name in people { _ = run(edit state, "PERSON {name} 60000 25 3 2027-07") }
    for proposal in 0..proposals {
      _ = run(edit state, "NEW p{proposal} ford 2027-01 2027-0{months}")
      for _ in 0..2 { try_effort(edit state, edit model, proposal) }
    }

    for _ in 0..40 {
      proposal = Sim.below(proposals)
      if Sim.below(4) == 0 {
        try_effort(edit state, edit model, proposal)
      } else {
        try_move(edit state, edit model, proposal, sim.one_of(Move.all))
      }

      rows = run(edit state, "CONFLICTS 2026-12 2027-12") else panic("it was rejected")
      expect rows.map(row => Text(row.cut_text(" total=").0)) == model.conflicts()
    }
  })
}
