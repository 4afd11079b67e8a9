// Runs random commands against a plain model of a proposal's whole life: how it's drafted, moved,
// submitted, awarded and amended, which names that takes, and who has been promised to what.
import sim
import ./proposal { ProposalId }
import ./requests { is_accepted, run, set_up }
import ./state { State }

const people = ["lee", "maya"]
const proposals = 8
const months = 6
const length = 4  // No proposal is longer, which leaves room to move it.

// Ann has the first four proposals, and Bo has four with the same names.
fn id_of(proposal: Int) -> ProposalId {
  ProposalId { writer: if proposal < 4 { "ann" } else { "bo" }, name: "p{proposal % 4}" }
}

// These are drafted at the start, and the other names are left for amendments.
const first_drafts = [0, 1, 4, 5]

type Stage = absent | draft | pending | awarded | replaced

// `copied` is the award's contents when the amendment was drafted.
type Link { award: Int, from: Int, copied: List<Int> }

// Efforts are whole percentages, by proposal, person and month.
type Model {
  stages: List<Stage> = List.filled(proposals, Stage.absent),
  firsts: List<Int> = List.filled(proposals, 0),
  lasts: List<Int> = List.filled(proposals, length - 1),
  efforts: Map<(Int, Int, Int), Int> = Map(),
  amends: Map<Int, Link> = Map(),
  successors: Set<Int> = Set(),  // These have replaced an award, so their names stay taken.
}

fn Model.effort(self, proposal: Int, person: Int, month: Int) -> Int {
  @efforts.get((proposal, person, month)) else 0
}

fn Model.contents(self, proposal: Int) -> List<Int> {
  [@firsts[proposal], @lasts[proposal]]
    + List.filled_by(people.size * months, i => @effort(proposal, i / months, i % months))
}

fn Model.is_free(self, proposal: Int) -> Bool {
  @stages[proposal] is :absent and not @successors.has(proposal)
}

fn Model.is_outdated(self, proposal: Int) -> Bool {
  @amends.get(proposal) is some(link)
    and (@stages[link.award] is not :awarded or @contents(link.award) != link.copied)
}

fn Model.load(self, stage: Stage, person: Int, month: Int) -> Int {
  var total = 0
  for key, effort in @efforts {
    if @stages[key.0] == stage and key.1 == person and key.2 == month { total += effort }
  }

  total
}

fn Model.is_overbooked(self) -> Bool {
  any person in 0..people.size {
    any month in 0..months { @load(:awarded, person, month) > 100 }
  }
}

// The rows of CONFLICTS, or of CHECK for the proposal `checked`.
fn Model.conflicts(self, checked: Int? = none) -> List<Text> {
  var rows = List<Text>()
  for person, name in people {
    for month in 0..months {
      var awarded = 0, pending = 0, ids = List<Text>(), has_part = checked is none
      for proposal, stage in @stages {
        var effort = @effort(proposal, person, month)
        if @amends.get(proposal) is some(link) { effort -= @effort(link.award, person, month) }
        if effort <= 0 or stage is :absent | :replaced { continue }
        if stage is :draft and checked != proposal { continue }
        if stage is :awarded { awarded += effort } else { pending += effort }
        if checked == proposal { has_part = true }
        ids.push(id_of(proposal).text())
      }

      if has_part and awarded + pending > 100 {
        rows.push(
          "conflict person={name} month=2027-0{month + 1} awarded={awarded}.00 pending={pending}.00"
            + " total={awarded + pending}.00 proposals={ids.join(",")}"
        )
      }
    }
  }

  rows
}

table Transition | verb: Str  | from: Stage | to: Stage {
  submit         | "SUBMIT"   | :draft      | :pending
  withdraw       | "WITHDRAW" | :pending    | :draft
  award          | "AWARD"    | :pending    | :awarded
  revoke         | "REVOKE"   | :awarded    | :pending
  delete         | "DELETE"   | :draft      | :absent
}

fn try_transition(edit state: State, edit model: Model, proposal: Int, transition: Transition) {
  var next = copy model
  next.stages[proposal] = transition.to
  if transition is :award and model.amends.get(proposal) is some(link) {
    next.stages[link.award] = :replaced
    next.successors.add(proposal)
  }

  if transition is :award | :delete { _ = next.amends.swap_remove(proposal) }

  is_held =
    model.amends.any((other, link) => link.award == proposal and model.stages[other] is :pending)
  is_allowed = model.stages[proposal] == transition.from
    and not next.is_overbooked()
    and not (transition is :submit and model.is_outdated(proposal))
    and not (transition is :revoke and is_held)
  id = id_of(proposal)
  was_accepted = if transition is :award | :revoke {
    is_accepted(edit state, "fay", "{transition.verb} {id.text()}")
  } else {
    is_accepted(edit state, id.writer, "{transition.verb} {id.name}")
  }

  expect was_accepted == is_allowed
  if is_allowed { model = next }
}

fn try_effort(edit state: State, edit model: Model, proposal: Int) {
  start = model.firsts[proposal]
  (person, first) = (Sim.below(people.size), start + Sim.below(length))
  (last, effort) = (first + Sim.below(start + length - first), sim.one_of([0, 1, 49, 50, 51, 100]))
  id = id_of(proposal)
  line = "EFFORT {id.name} {people[person]} 2027-0{first + 1} 2027-0{last + 1} {effort}"
  is_allowed = model.stages[proposal] is :draft
    and first >= (model.amends.get(proposal)?.from else 0)
    and last <= model.lasts[proposal]
  expect is_accepted(edit state, id.writer, line) == is_allowed
  if is_allowed {
    for month in first..=last { model.efforts[(proposal, person, month)] = effort }
  }
}

fn try_amend(edit state: State, edit model: Model, award: Int) {
  (proposal, start) = (award / 4 * 4 + Sim.below(4), model.firsts[award])
  (from, last) = (start + Sim.below(length - 1), start + Sim.below(length))
  id = id_of(proposal)
  line = "AMEND {id_of(award).name} {id.name} 2027-0{from + 1} 2027-0{last + 1}"
  is_allowed = model.stages[award] is :awarded
    and model.is_free(proposal)
    and not model.amends.any((_, link) => link.award == award)
    and from <= last
  expect is_accepted(edit state, id.writer, line) == is_allowed
  if not is_allowed { return }

  set_up(edit state, id.writer, "CEILING {id.name} 1000000")
  model.stages[proposal] = :draft
  model.firsts[proposal] = start
  model.lasts[proposal] = last
  model.amends[proposal] = Link { award, from, copied: model.contents(award) }
  for person in 0..people.size {
    for month in 0..months {
      model.efforts[(proposal, person, month)] = if month <= last {
        model.effort(award, person, month)
      } else {
        0
      }
    }
  }
}

fn try_move(edit state: State, edit model: Model, proposal: Int) {
  first = Sim.below(months - length + 1)
  shift = first - model.firsts[proposal]
  var next = copy model, is_allowed = model.stages[proposal] is :draft
  next.firsts[proposal] = first
  next.lasts[proposal] += shift
  for person in 0..people.size {
    for month in 0..months {
      effort = model.effort(proposal, person, month - shift)
      next.efforts[(proposal, person, month)] = effort
      is_closed = month < (model.amends.get(proposal)?.from else 0)
      if is_closed and effort != model.effort(proposal, person, month) { is_allowed = false }
    }
  }

  id = id_of(proposal)
  expect is_accepted(edit state, id.writer, "MOVE {id.name} 2027-0{first + 1}") == is_allowed
  if is_allowed { model = next }
}

fn expect_reports(edit state: State, model: Model, proposal: Int) {
  for user in ["ann", "bo", "fay"] {
    expect run(edit state, user, "CONFLICTS 2026-12 2027-12") == model.conflicts()
  }

  (person, first) = (Sim.below(people.size), Sim.below(months))
  (id, name, last) = (id_of(proposal), people[person], first + Sim.below(months - first))
  if model.stages[proposal] is :absent or model.is_outdated(proposal) {
    expect model.stages[proposal] is :absent | :draft
    expect run(edit state, id.writer, "CHECK {id.name}") fails :missing(_) | :outdated
    return
  }

  expect run(edit state, id.writer, "CHECK {id.name}") == model.conflicts(proposal)

  // Asking for a part of either report gives just that part of the whole.
  period = "2027-0{first + 1} 2027-0{last + 1}"
  for (request, whole) in [
    (Text("CONFLICTS"), model.conflicts()),
    ("CHECK {id.name}", model.conflicts(proposal)),
  ] {
    part = whole.filter(line => any month in first..=last { line.contains("=2027-0{month + 1}") })
    expect run(edit state, id.writer, "{request} {period}") == part
    expect run(edit state, id.writer, "{request} {period} {name}")
      == part.filter(line => line.contains("person={name} "))
  }

  var free = 100
  for month in first..=last { free = min(free, 100 - model.load(:awarded, person, month)) }
  expect run(edit state, "fay", "SOLVE spare {name} {period}") is [solved]
    and solved.ends_with(" free={free}.00")
}

// SOLVE of a draft amendment counts its award's time as free.
fn expect_free_time(edit state: State, model: Model, proposal: Int) {
  link = model.amends.get(proposal) else return
  (id, person, first) = (id_of(proposal), Sim.below(people.size), model.firsts[proposal])
  month = first + Sim.below(model.lasts[proposal] - first + 1)
  line = "SOLVE {id.name} {people[person]} 2027-0{month + 1} 2027-0{month + 1}"
  if model.stages[proposal] is :draft and not model.is_outdated(proposal) and month >= link.from {
    free = 100 - model.load(:awarded, person, month) + model.effort(link.award, person, month)
    expect run(edit state, id.writer, line) is [solved] and solved.ends_with(" free={free}.00")
  } else {
    expect run(edit state, id.writer, line) fails :status(_) | :outdated | :locked(_)
  }
}

fn draft_proposals() -> (State, Model) {
  var state = State.new(), model = Model {}
  set_up(edit state, "fay", "FUNDER ford 10")
  for name in people {
    set_up(edit state, "fay", "PERSON {name} 60000 25 3 2027-07")
  }

  set_up(edit state, "fay", "NEW spare ford 2027-01 2027-0{months}")
  set_up(edit state, "fay", "CEILING spare 1000000")
  for proposal in first_drafts {
    id = id_of(proposal)
    set_up(edit state, id.writer, "NEW {id.name} ford 2027-01 2027-0{length}")
    set_up(edit state, id.writer, "CEILING {id.name} 1000000")
    model.stages[proposal] = :draft
    for _ in 0..2 { try_effort(edit state, edit model, proposal) }
  }

  (state, model)
}

test "an award is refused just when it would overbook someone, and every conflict is shown" {
  simulate(() => {
    var (state, model) = draft_proposals()
    for _ in 0..40 {
      proposal = sim.one_of(first_drafts)
      if Sim.below(4) == 0 {
        try_effort(edit state, edit model, proposal)
      } else {
        try_transition(
          edit state,
          edit model,
          proposal,
          sim.one_of(Transition.all.filter(it => it is not :delete)),
        )
      }

      expect_reports(edit state, model, sim.one_of(first_drafts))
    }
  })
}

test "however awards are amended and moved, each grant's time is counted once and never let go" {
  simulate(() => {
    var (state, model) = draft_proposals()
    for _ in 0..150 {
      // Most steps take a proposal forward, so that amendments get awarded and amended in turn.
      proposal = Sim.below(proposals)
      if Sim.below(4) == 0 { try_move(edit state, edit model, proposal) }
      match (Sim.below(6), model.stages[proposal]) {
        (0, _) => try_transition(edit state, edit model, proposal, sim.one_of(Transition.all))
        (1, _) | (_, :awarded) => try_amend(edit state, edit model, proposal)
        (2 | 3, _) => try_effort(edit state, edit model, proposal)
        (_, :draft) => try_transition(edit state, edit model, proposal, :submit)
        else => try_transition(edit state, edit model, proposal, :award)
      }

      expect_reports(edit state, model, proposal)
      expect_free_time(edit state, model, proposal)
    }
  })
}

test "a name is free just when no proposal has it, and none with it has replaced an award" {
  simulate(() => {
    var (state, model) = draft_proposals()
    for _ in 0..100 {
      // A proposal is either awarded and amended, or taken all the way back and deleted.
      proposal = Sim.below(proposals)
      steps: List<Transition> = if Sim.below(4) == 0 {
        [:revoke, :withdraw, :delete]
      } else {
        [:submit, :award]
      }

      for step in steps { try_transition(edit state, edit model, proposal, step) }
      try_amend(edit state, edit model, proposal)

      other = Sim.below(proposals)
      id = id_of(other)
      var scratch = copy state
      expect is_accepted(edit scratch, id.writer, "NEW {id.name} ford 2027-01 2027-01")
        == model.is_free(other)
    }
  })
}
