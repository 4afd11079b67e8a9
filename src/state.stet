// The stored data, and the rules that every change to it has to follow.
import server/saved_state
import server/store
import ./funder { Funder }
import ./pay { Pay }
import ./rejection { Rejection }
import ./units { Name }

const max_people = 2_000
const max_funders = 10_000

pub type State {
  pub readonly people: store.Table<Name, Pay> = store.Table(),
  pub readonly funders: store.Table<Name, Funder> = store.Table(),
}

pub State is store.Tables

pub const database = saved_state.Database<State>.new()

pub fn State.new() -> State { State {} }

pub State is saved_state.Stored {
  fn rules(_before: State, _after: State, edit _tx: saved_state.Tx) {}
}

pub fn State.set_person(edit self, name: Name, pay: Pay) {
  if @people.size() >= max_people and not @people.has(name) { fail Rejection.full("people") }
  @people.put(name, pay)
}

pub fn State.set_funder(edit self, name: Name, funder: Funder) {
  if @funders.size() >= max_funders and not @funders.has(name) { fail Rejection.full("funders") }
  @funders.put(name, funder)
}
