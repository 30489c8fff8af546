// A group of friends, as it's saved, and the ways in which it changes. These are plain values:
// access.stet says who may make each change.
import calls
import server/store
import ./request { Acceptance, Offer, Request, Stage }
import ./upgrade { GroupV1 }

pub const max_members = 16

pub type GroupName = Text
  where not it.is_blank() and it.char_count() <= 60, "Enter a name of up to 60 characters."

pub type Place = Text
  where not it.is_blank() and it.char_count() <= 40,
    "Enter a city or a country, in up to 40 characters."

// In milliseconds.
pub type Delay = Int where 1 <= it <= 9_999, "Enter a whole number from 1 to 9,999."

pub data Member {
  place: Place,
  delays: Map<Text, Delay> = Map(),  // by server id
}

pub data Group {
  name: GroupName,
  captain_id: Text,
  home_id: Text,  // the server that they play on now
  invite_code: Text,
  members: Map<Text, Member>,      // by user id, in the order that they joined
  request: Request? = none,        // the latest, which may be closed
  correction: Correction? = none,  // the latest

  // How many times it has accepted an offer. One that fails or is turned down leaves the request
  // looking much as it did, so nothing else would show that an engineer's screen is from before
  // that.
  acceptances: Int = 0,
}

pub Group is store.Row {
  version = 2
  fn upgrade(take old: GroupV1) -> Group { old.upgraded() }
}

// A captain's change of the server that the group is on. The app can't check that against the
// game, so the other members have to confirm it. Anyone who isn't in `unconfirmed` has done so.
pub data Correction { captain_id: Text, from_id: Text, unconfirmed: Set<Text> }

// The ids of the members who haven't given a figure for a server.
pub fn Group.missing_figure(self, server_id: Str) -> List<Text> {
  @members.filter((_, member) => not member.delays.has(server_id)).keys()
}

pub fn Group.add_member(edit self, id: Str, place: Place) {
  @members[id] = Member { place }
  @confirm_home(id)  // They may have left without doing so.
  @lapse_agreements()
}

pub fn Group.update_member(edit self, id: Str, take member: Member) {
  if @members.get(id)?.delays != member.delays { @lapse_agreements() }
  @members[id] = member
}

// If they were the captain, the member who has been here longest takes over.
pub fn Group.remove_member(edit self, id: Str) {
  @members.retain((member_id, _) => member_id != id)
  if id == @captain_id and not @members.is_empty() { @captain_id = @members.key_at(0) }
  @lapse_agreements()
}

// ## Its server

pub fn Group.correct_home(edit self, server_id: Str) {
  others = Set.of(@members.keys().filter(id => id != @captain_id))
  @correction = Correction { captain_id: @captain_id, from_id: @home_id, unconfirmed: others }
  @home_id = server_id
}

pub fn Group.confirm_home(edit self, member_id: Str) {
  if edit @correction is some(latest) { latest.unconfirmed.swap_remove(member_id) }
}

pub fn Group.has_confirmed(self, member_id: Str) -> Bool {
  @correction?.unconfirmed.has(member_id) != true
}

// The ids of the members who haven't confirmed the server that it's on.
pub fn Group.unconfirmed(self) -> List<Text> {
  @members.filter((id, _) => not @has_confirmed(id)).keys()
}

// ## Its request

pub fn Group.has_open_request(self) -> Bool { @request?.is_open() == true }

pub fn Group.check_has_open_request(self) {
  if not @has_open_request() { fail calls.invalid("That request has been closed.") }
}

pub fn Group.set_stage(edit self, take stage: Stage) {
  if edit @request is some(latest) { latest.stage = stage }
}

// The offer that's open, if there is one.
pub fn Group.offer(self) -> Offer? {
  if @request?.stage is some(:offered(offer)) { offer } else { none }
}

// Refuses a step that needs an offer, if there's none.
pub fn Group.open_offer(self) -> Offer {
  @offer() else fail calls.invalid("That offer is no longer open.")
}

// The open offer's acceptance, if one stands.
pub fn Group.acceptance(self) -> Acceptance? { @offer()?.acceptance }

pub fn Group.is_moving(self) -> Bool { @acceptance()?.start is not none }

// A group is held still from the start of a move to its end.
pub fn Group.check_is_not_moving(self) {
  if @is_moving() {
    fail calls.invalid("The group's move is under way, so that has to wait until it has ended.")
  }
}

// People agree to a move, and accept it, for the sake of the figures that they saw. So both end
// when those change.
fn Group.lapse_agreements(edit self) {
  offer = @offer() else return
  lapsed = offer.lapsed.union(offer.agreed)
  round = offer.round + 1
  @set_stage(:offered(Offer { ..offer, agreed: Set(), lapsed, round, acceptance: none }))
}
