// The rules of a move, on plain values: what can be offered, whose agreement it needs, and when
// it can go ahead.
import calls
import ./group { Group, Member }
import ./request { Acceptance, Offer, Start }

// It takes both to say what a move would do to someone.
fn has_both_figures(group: Group, member: Member, server_id: Str) -> Bool {
  member.delays.has(group.home_id) and member.delays.has(server_id)
}

pub fn can_compare(group: Group, server_id: Str) -> Bool {
  group.members.all((_, member) => has_both_figures(group, member, server_id))
}

// How many milliseconds a move would add for a member, if it's known to slow them down.
pub fn slowdown(group: Group, member: Member, server_id: Str) -> Int? {
  (now, then) = (try member.delays.get(group.home_id), try member.delays.get(server_id))
  if then > now { then - now } else { none }
}

pub fn is_slowed_by_offer(group: Group, member_id: Str) -> Bool {
  offer = group.offer() else return false
  group.members.get(member_id) is some(member)
    and slowdown(group, member, offer.server_id) is not none
}

// What keeps an offer from being accepted, and the ids of the members whom it's waiting for.
pub type Obstacle = figures(List<Text>) | agreement(List<Text>)

pub fn obstacle(group: Group, offer: Offer) -> Obstacle? {
  to = offer.server_id
  unmeasured = group.members.filter((_, member) => not has_both_figures(group, member, to))
  if not unmeasured.is_empty() { return :figures(unmeasured.keys()) }
  undecided = group.members.filter(
    (id, member) => slowdown(group, member, to) is not none and not offer.agreed.has(id)
  )
  if undecided.is_empty() { none } else { :agreement(undecided.keys()) }
}

// This replaces any earlier offer.
pub fn make_offer(edit group: Group, take offer: Offer) {
  require offer.id != group.offer()?.id  // Ids never repeat, but a proof doesn't know that.

  group.check_has_open_request()
  if offer.server_id == group.home_id { fail calls.invalid("The group is on that server already.") }
  if not can_compare(group, offer.server_id) {
    fail calls.invalid(
      "Everyone has to give a figure for that server, and for their own, before it can be offered."
    )
  }

  group.set_stage(:offered(offer))
}

pub fn agree(edit group: Group, member_id: Str) {
  var offer = group.open_offer()
  if not is_slowed_by_offer(group, member_id) {
    fail calls.invalid("This move wouldn't slow you down, so it doesn't need your agreement.")
  }

  // The missing figure would end the agreement as soon as it was entered.
  if obstacle(group, offer) is some(:figures(_)) {
    fail calls.invalid("Some figures are missing, so there's nothing to agree to yet.")
  }

  if offer.agreed.has(member_id) { return }
  group.check_is_not_moving()
  offer.agreed.add(member_id)
  offer.lapsed.swap_remove(member_id)
  group.set_stage(:offered(offer))
}

pub fn take_back(edit group: Group, member_id: Str) {
  var offer = group.open_offer()
  if not offer.agreed.has(member_id) { return }
  offer.agreed.swap_remove(member_id)
  offer.round += 1
  offer.acceptance = none
  group.set_stage(:offered(offer))
}

// A second acceptance changes nothing, so the first keeps its place at the desk.
pub fn accept(edit group: Group, take acceptance: Acceptance) {
  var offer = group.open_offer()
  if offer.acceptance is not none { return }
  offer.acceptance = acceptance
  group.acceptances += 1
  group.set_stage(:offered(offer))
}

pub fn start(edit group: Group, take start: Start) {
  var offer = group.open_offer()
  accepted = offer.acceptance else fail calls.invalid("The group hasn't accepted the move.")
  if accepted.start is not none { fail calls.invalid("The move is already under way.") }
  offer.acceptance = Acceptance { ..accepted, start }
  group.set_stage(:offered(offer))
}

// The offer whose move is under way.
pub fn started_offer(group: Group) -> Offer {
  if group.offer() is some(offer) and group.is_moving() { return offer }
  fail calls.invalid("The move hasn't been started.")
}

pub fn finish(edit group: Group) {
  offer = started_offer(group)
  group.set_stage(:moved(copy group.home_id, copy offer.server_id))
  group.home_id = offer.server_id
}
