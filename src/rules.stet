// The rules about how a group may change, which `State.rules` holds every change to. They don't
// call the code that makes or permits changes, so that one slip can't fool both.
import ./event { Event }
import ./group { Group }
import ./request { Acceptance, Offer, Request, Start }

// One group's part in a change. `before` is none for a new group, and `after` for one that's gone.
pub data Change { user_id: Text, now: Moment, before: Group?, after: Group? }

// Someone who is joining or leaving counts as a member.
pub fn Change.is_by_member(self) -> Bool {
  @before?.members.has(@user_id) == true or @after?.members.has(@user_id) == true
}

// This covers joining too, since a newcomer's entry differs from the one that they didn't have.
pub fn Change.edits_only_own_entry(self) -> Bool {
  after = @after else return true
  after.members.all((id, member) => {
    id == @user_id or (@before is some(before) and before.members.get(id) == member)
  })
}

pub fn Change.removes_fairly(self) -> Bool {
  before = @before else return true
  may_remove = @user_id == before.captain_id and offer_in(@before) is none
  may_remove or before.members.all((id, _) => {
    id == @user_id or (@after is some(after) and after.members.has(id))
  })
}

pub fn Change.leaves_settings_to_captain(self) -> Bool {
  before = @before else return true
  after = @after else return true
  @user_id == before.captain_id
    or (after.name == before.name
      and after.invite_code == before.invite_code
      and after.captain_id == before.captain_id)
}

// An open request keeps all but its stage.
pub fn Change.keeps_request_as_made(self) -> Bool {
  (some(asked), some(after)) = (@open_request(), @after) else return true
  after.request is some(latest) and latest == Request { ..asked, stage: latest.stage }
}

// A closed request stays as it is, until a member makes a new one.
pub fn Change.opens_only_new_request(self) -> Bool {
  if @open_request() is not none or @after is none or @after?.request == @before?.request {
    return true
  }

  @after?.request is some(latest)
    and latest.stage is :waiting
    and latest.asker_id == @user_id
    and latest.asked_at == @now
}

pub fn Change.withdraws_fairly(self) -> Bool {
  asked = @open_request() else return true
  @after?.request?.stage is not some(:withdrawn)
    or @user_id == asked.asker_id
    or @before?.captain_id == @user_id
}

pub fn Change.turns_down_fairly(self) -> Bool {
  (some(before), some(offer)) = (@before, offer_in(@before)) else return true
  if @after?.request?.stage is not some(:waiting) or @user_id == before.captain_id { return true }
  before.members.get(@user_id) is some(member)
    and member.delays.get(before.home_id) is some(now)
    and member.delays.get(offer.server_id) is some(then)
    and then > now
}

pub fn Change.is_by_outsider(self) -> Bool {
  @before is some(before) and not before.members.has(@user_id)
}

// Whether the group now has an offer or a refusal that it didn't have.
pub fn Change.answers_request(self) -> Bool {
  stage = @after?.request?.stage else return false
  @new_offer() is not none or (stage is :declined(_) and @before?.request?.stage != stage)
}

// Whether it answers the request, and leaves the rest of the group alone.
pub fn Change.only_answers(self) -> Bool {
  (some(before), some(after)) = (@before, @after) else return false
  (some(asked), some(answered)) = (before.request, after.request) else return false
  @answers_request()
    and after == Group { ..before, request: Request { ..asked, stage: answered.stage } }
}

// Whether it starts a move, ends one, or changes the server while the request is open.
pub fn Change.carries_out(self) -> Bool {
  start_in(@before) != start_in(@after)
    or (@open_request() is not none and @after is some(after) and @before?.home_id != after.home_id)
}

// Whether it carries out a move, and leaves all but the request's stage and the server alone.
pub fn Change.only_carries_out(self) -> Bool {
  (some(before), some(after)) = (@before, @after) else return false
  (some(asked), some(latest)) = (before.request, after.request) else return false
  request = Request { ..asked, stage: latest.stage }
  @carries_out()
    and not @answers_request()
    and after == Group { ..before, home_id: after.home_id, request }
}

pub fn Change.answers_in_own_name(self) -> Bool {
  match @after?.request?.stage {
    some(:offered(offer)) => offer.engineer_id == @user_id
    some(:declined(refusal)) => refusal.engineer_id == @user_id
    else => false
  }
}

// A member agrees by the offer's id, so that has to stand for the same offer for as long as it's
// open.
pub fn Change.keeps_offer_as_made(self) -> Bool {
  (some(earlier), some(offer)) = (offer_in(@before), offer_in(@after)) else return true
  offer.id != earlier.id
    or (offer.server_id == earlier.server_id
      and offer.engineer_id == earlier.engineer_id
      and offer.remark == earlier.remark)
}

// The group's own server has to be ranked too, or nobody could tell whom the move would slow.
pub fn Change.offers_only_ranked_server(self) -> Bool {
  (some(offer), some(after)) = (@new_offer(), @after) else return true
  offer.server_id != after.home_id and after.members.all((_, member) => {
    member.delays.has(offer.server_id) and member.delays.has(after.home_id)
  })
}

// Anyone else's agreement was already there, and for the same offer.
pub fn Change.agrees_only_for_self(self) -> Bool {
  agreed_in(@after)
    .all(id => id == @user_id or (agreed_in(@before).has(id) and @new_offer() is none))
}

// Anyone else's agreement stands for as long as the offer and the figures do.
pub fn Change.takes_back_only_own_agreement(self) -> Bool {
  (some(earlier), some(offer)) = (offer_in(@before), offer_in(@after)) else return true
  offer.id != earlier.id
    or not @keeps_figures()
    or earlier.agreed.all(id => id == @user_id or offer.agreed.has(id))
}

pub fn Change.lapses_stale_agreements(self) -> Bool {
  @keeps_figures() or agreed_in(@after).is_empty()
}

// A decision names its round, so one from before an agreement ended, or before the figures changed,
// can never be taken for a fresh one.
pub fn Change.outdates_earlier_decisions(self) -> Bool {
  (some(earlier), some(offer)) = (offer_in(@before), offer_in(@after)) else return true
  is_undisturbed = @keeps_figures() and earlier.agreed.all(id => offer.agreed.has(id))
  offer.id != earlier.id
    or offer.round > earlier.round
    or (offer.round == earlier.round and is_undisturbed)
}

// A member accepts in their own name, and only an offer that was already open.
pub fn Change.accepts_only_for_self(self) -> Bool {
  if not @accepts() { return true }
  acceptance_in(@after) == Acceptance { member_id: @user_id, at: @now }
    and @before?.members.has(@user_id) == true
    and @new_offer() is none
    and @keeps_figures()
}

// An engineer's press names this count, so one from before an acceptance can never be taken for a
// fresh one.
pub fn Change.counts_acceptances(self) -> Bool {
  (some(before), some(after)) = (@before, @after) else return true
  if @accepts() {
    after.acceptances > before.acceptances
  } else {
    after.acceptances == before.acceptances
  }
}

// An acceptance stays as it was made, for just as long as its offer, the figures and the
// agreements.
pub fn Change.keeps_acceptance_while_undisturbed(self) -> Bool {
  (some(accepted), some(offer)) = (acceptance_in(@before), offer_in(@after)) else return true
  is_undisturbed =
    @new_offer() is none and @keeps_figures() and agreed_in(@before).all(id => offer.agreed.has(id))
  standing = offer.acceptance else return not is_undisturbed
  is_undisturbed and standing.member_id == accepted.member_id and standing.at == accepted.at
}

// A move starts in its engineer's name, on an acceptance that stands and the agreements that it
// needs.
pub fn Change.starts_only_accepted_move(self) -> Bool {
  if not @starts() { return true }
  (some(before), some(after)) = (@before, @after) else return false
  start_in(@after) == Start { engineer_id: @user_id, at: @now }
    and acceptance_in(@before) is not none
    and @new_offer() is none
    and @keeps_figures()
    and is_agreed(before)
    and is_agreed(after)
}

// A disabled player can't take their agreement back, so it isn't enough to start on.
pub fn Change.starts_slowing_only(self, is_enabled: fn(Str) -> Bool) -> Bool {
  (some(after), some(offer)) = (@after, offer_in(@after)) else return true
  not @starts() or after.members.all((id, member) => {
    member.delays.get(after.home_id) is some(now)
      and member.delays.get(offer.server_id) is some(then)
      and (then <= now or is_enabled(id))
  })
}

// Once a move has started, the members, the figures and the request stay as they are until it ends.
pub fn Change.holds_moving_group_still(self) -> Bool {
  if start_in(@before) is none { return true }
  @keeps_figures()
    and (@after?.request == @before?.request
      or @after?.request?.stage is some(:moved(_, _) | :failed(_)))
}

// Only a move that's under way can fail. That's recorded in the name of whoever says so.
pub fn Change.records_failure_truly(self) -> Bool {
  some(:failed(failed)) = @after?.request?.stage else return true
  @after?.request == @before?.request
    or (start_in(@before) is not none
      and offer_in(@before)?.server_id == failed.server_id
      and failed.engineer_id == @user_id)
}

pub fn is_moving_to(group: Group, server_id: Str) -> Bool {
  start_in(group) is not none and offer_in(group)?.server_id == server_id
}

pub fn is_agreed_while_accepted(group: Group) -> Bool {
  acceptance_in(group) is none or is_agreed(group)
}

// Whether there's an offer, and everyone is known not to be slowed by it or has agreed.
fn is_agreed(group: Group) -> Bool {
  offer = offer_in(group) else return false
  group.members.all((id, member) => {
    member.delays.get(group.home_id) is some(now)
      and member.delays.get(offer.server_id) is some(then)
      and (then <= now or offer.agreed.has(id))
  })
}

// Anyone else's confirmation was already there, and a correction leaves none standing.
pub fn Change.confirms_only_for_self(self) -> Bool {
  after = @after else return true
  after.members.all((id, _) => {
    id == @user_id
      or not has_confirmed(@after, id)
      or (has_confirmed(@before, id) and not @is_correction())
  })
}

// Whoever starts a group, joins it or corrects its server confirms that. Only a correction ends a
// confirmation.
pub fn Change.keeps_confirmations(self) -> Bool {
  after = @after else return true
  if @is_correction() { return has_confirmed(@after, @user_id) }
  after.members.all((id, _) => {
    has_confirmed(@after, id)
      or (@before?.members.has(id) == true and not has_confirmed(@before, id))
  })
}

// Whether a change keeps `holds` true of the group. A new group has to start out with it.
pub fn Change.preserves(self, holds: fn(Group) -> Bool) -> Bool {
  after = @after else return true
  holds(after) or (@before is some(before) and not holds(before))
}

pub fn has_its_captain(group: Group) -> Bool { group.members.has(group.captain_id) }

pub fn is_confirmed_while_asking(group: Group) -> Bool {
  group.request?.stage is not some(:waiting | :offered(_) | :failed(_))
    or group.members.all((id, _) => group.correction?.unconfirmed.has(id) != true)
}

// While no request is open, the captain can correct which server a group is on. Otherwise it takes
// a started move, and the agreement of everyone whose delay would rise.
pub fn Change.moves_only_by_agreement(self) -> Bool {
  (some(before), some(after)) = (@before, @after) else return true
  if after.home_id == before.home_id { return true }
  if @is_correction() {
    return @user_id == before.captain_id and after.request == before.request
  }

  offer_in(@before)?.server_id == after.home_id
    and start_in(@before) is not none
    and @keeps_figures()
    and is_agreed(before)
}

pub fn Change.records_move_truly(self) -> Bool {
  (some(before), some(after)) = (@before, @after) else return true
  if @open_request() is not none and after.request?.stage is some(:moved(from_id, to_id)) {
    from_id == before.home_id
      and to_id == after.home_id
      and offer_in(@before)?.server_id == after.home_id
  } else {
    @open_request() is none or after.home_id == before.home_id
  }
}

// `is_in_service` is asked about each server that the change offers, agrees to, accepts, starts on
// or moves to.
pub fn Change.chooses_only_server_that(self, is_in_service: fn(Str) -> Bool) -> Bool {
  after = @after else return true
  if @before?.home_id != after.home_id and not is_in_service(after.home_id) { return false }
  offer = offer_in(@after) else return true
  has_agreed = offer.agreed.has(@user_id) and not agreed_in(@before).has(@user_id)
  (@new_offer() is none and not has_agreed and not @accepts() and not @starts())
    or is_in_service(offer.server_id)
}

// Whether a line of history may say that this is what its author did.
pub fn Change.bears_out(self, event: Event) -> Bool {
  after = @after else return false
  (old_stage, stage) = (@open_request()?.stage, after.request?.stage)
  is_member = after.members.has(@user_id)
  match event {
    :started => @before is none
    :corrected_home(server_id) => @is_correction() and after.home_id == server_id
    :confirmed_home(server_id) => @confirms() and after.home_id == server_id
    :joined => @is_by_outsider() and is_member
    :left => @removes(@user_id)
    :removed(member_id) => @removes(member_id)
    :changed_figures(_) => is_member and not @keeps_figures()
    :asked(complaint) =>
      old_stage is none and stage is some(:waiting) and after.request?.complaint == complaint
    :withdrew => old_stage is not none and stage is some(:withdrawn)
    :offered(server_id, remark) =>
      @new_offer() is some(offer) and offer.server_id == server_id and offer.remark == remark
    :declined(reason) =>
      old_stage is not none and stage is some(:declined(refusal)) and refusal.reason == reason
    :turned_down => old_stage is some(:offered(_)) and stage is some(:waiting)
    :agreed => agreed_in(@after).has(@user_id)
    :took_back => is_member and offer_in(@after) is some(offer) and not offer.agreed.has(@user_id)
    :accepted(server_id) => @accepts() and offer_in(@after)?.server_id == server_id
    :started_move(server_id) => @starts() and offer_in(@after)?.server_id == server_id
    :finished_move(server_id) =>
      old_stage is not none and stage is some(:moved(_, _)) and after.home_id == server_id
    :failed_move(server_id, reason) => start_in(@before) is not none
      and stage is some(:failed(failed))
      and failed.server_id == server_id
      and failed.reason == reason
    :moved(_) => false  // Only earlier releases wrote this.
    :said(_) => is_member
    :replied(_) => not @is_by_member()
  }
}

// Whether the history has to tell of it. It leaves out a new name, link or place.
pub fn Change.is_news(self) -> Bool {
  after = @after else return false
  before = @before else return true
  after.request != before.request
    or after.home_id != before.home_id
    or @confirms()
    or not @keeps_figures()
}

fn Change.accepts(self) -> Bool {
  acceptance_in(@before) is none and acceptance_in(@after) is not none
}

fn Change.starts(self) -> Bool { start_in(@before) is none and start_in(@after) is not none }

fn Change.confirms(self) -> Bool {
  has_confirmed(@after, @user_id) and not has_confirmed(@before, @user_id)
}

// Whether the group's server changed while no request was open.
fn Change.is_correction(self) -> Bool {
  (some(before), some(after)) = (@before, @after) else return false
  after.home_id != before.home_id and @open_request() is none
}

fn has_confirmed(group: Group?, id: Str) -> Bool {
  group?.members.has(id) == true and group?.correction?.unconfirmed.has(id) != true
}

fn Change.removes(self, member_id: Str) -> Bool {
  @before?.members.has(member_id) == true and @after?.members.has(member_id) == false
}

// Whether the group has the same members as it had, each with the same figures.
fn Change.keeps_figures(self) -> Bool {
  (some(before), some(after)) = (@before, @after) else return false
  before.members.all((id, _) => after.members.has(id))
    and after.members.all((id, member) => before.members.get(id)?.delays == member.delays)
}

fn agreed_in(group: Group?) -> Set<Text> {
  if group?.request?.stage is some(:offered(offer)) { offer.agreed } else { Set() }
}

// The request that was open before the change, if there was one.
fn Change.open_request(self) -> Request? {
  asked = try @before?.request
  if asked.stage is :waiting | :offered(_) | :failed(_) { asked } else { none }
}

fn Change.new_offer(self) -> Offer? {
  offer = try offer_in(@after)
  if offer_in(@before)?.id == offer.id { none } else { offer }
}

fn offer_in(group: Group?) -> Offer? {
  if group?.request?.stage is some(:offered(offer)) { offer } else { none }
}

fn acceptance_in(group: Group?) -> Acceptance? { offer_in(group)?.acceptance }

fn start_in(group: Group?) -> Start? { acceptance_in(group)?.start }
