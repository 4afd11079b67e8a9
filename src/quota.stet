// The memory that each user's open cursors and unsent rows take, in all of their sessions together.
// It's limited, so that one user can't leave the others with none.
must only panic explicitly

import ./units { Name }

// It's enough for one session to fill each of its cursors with the longest report.
pub const max_bytes_per_user = 32 << 20

pub shared port Quota = Ledger { reserve, shrink, release }

// The room is given back when this is dropped, however its session ends.
pub unique type Reservation { id: Int } cleanup Quota.release(id)

data Share { user: Name, bytes: Size }

pub type Ledger { shares: Map<Int, Share> = Map(), last_id: Int = 0 }

pub fn Ledger.new() -> Ledger { Ledger {} }

// Returns none if the user would then hold too much.
fn Ledger.reserve(edit self, user: Name, bytes: Size) -> Reservation? {
  var room = max_bytes_per_user - bytes
  for _, share in @shares {
    if room < 0 { break }
    if share.user == user { room -= share.bytes }
  }

  if room < 0 { return none }
  @last_id += 1
  @shares[@last_id] = Share { user, bytes }
  Reservation { id: @last_id }
}

// Gives back all but this many of a reservation's bytes.
fn Ledger.shrink(edit self, room: Reservation, bytes: Size) {
  if edit @shares.get(room.id) is some(share) and bytes < share.bytes { share.bytes = bytes }
}

fn Ledger.release(edit self, id: Int) { @shares.swap_remove(id) }

test "a user is refused just when their own reservations would pass the limit" (
  steps: List<(Bool, u8, Bool)>,
) with Quota = Ledger() {
  var held = List<(Name, Int, Reservation)>()
  for (is_ann, mebibytes, drops_oldest) in steps {
    user: Name = if is_ann { "ann" } else { "bo" }
    bytes = Int(mebibytes % 34) << 20
    fits = bytes + held.sum(each => if each.0 == user { each.1 } else { 0 }) <= 32 << 20
    reserved = Quota.reserve(user, bytes)
    expect (reserved is not none) == fits
    if take reserved is some(room) { held.push((user, bytes, room)) }
    if drops_oldest and not held.is_empty() { _ = held.remove(0) }
  }
}
