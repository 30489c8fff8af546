// The rules of a move, on plain values: what can be offered, whom it would slow down, and
// their agreement.
import calls
import ./group { Group, Member }
import ./request { Offer }

// Whether everyone has given both of the figures that say what a move would do to them.
pub fn is_comparable(group: Group, server_id: Str) -> Bool {
  group.members.all(
    (_, member) => member.delays.has(group.home_id) and member.delays.has(server_id)
  )
}

// How many milliseconds a move would add for a member, if it's known to slow them down.
pub fn slowdown(group: Group, member: Member, server_id: Str) -> Int? {
  (now, then) = (try member.delays.get(group.home_id), try member.delays.get(server_id))
  if then > now { then - now } else { none }
}

pub fn is_slowed_by_offer(group: Group, member_id: Str) -> Bool {
  offer = group.offer() else return false
  group.members.get(member_id) is some(member)
    and slowdown(group, member, offer.server_id) is not none
}

// This replaces any earlier offer.
pub fn make_offer(edit group: Group, take offer: Offer) {
  group.check_has_open_request()
  if offer.server_id == group.home_id { fail calls.invalid("The group is on that server already.") }
  if not is_comparable(group, offer.server_id) {
    fail calls.invalid(
      "Everyone has to give a figure for that server, and for their own, before it can be offered."
    )
  }

  group.set_stage(:offered(offer))
}

pub fn agree(edit group: Group, member_id: Str) {
  var offer = group.offer() else fail calls.invalid("That offer is no longer open.")
  if not is_slowed_by_offer(group, member_id) {
    fail calls.invalid("This move wouldn't slow you down, so it doesn't need your agreement.")
  }

  offer.agreed.add(member_id)
  offer.lapsed.swap_remove(member_id)
  group.set_stage(:offered(offer))
}

pub fn take_back(edit group: Group, member_id: Str) {
  var offer = group.offer() else fail calls.invalid("That offer is no longer open.")
  offer.agreed.swap_remove(member_id)
  group.set_stage(:offered(offer))
}
