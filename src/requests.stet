// What a group's members do about a move.
import calls { Seen }
import server/backend { Tx, User }
import ./access
import ./group { Group }
import ./history
import ./moves
import ./progress { Step, Terms }
import ./ranking
import ./request { Acceptance, Request }
import ./servers
import ./state { State }
import ./truth

pub type Message = request.Message

export mutation ask(user: User, edit db: State, edit tx: Tx, id: Text, complaint: Message) {
  var asking = access.own_group(db, user, id)
  if why_not_ask(db, asking) is some(reason) { fail calls.invalid(reason) }
  asking.request = Request { id: tx.new_id(), asker_id: user.id, complaint, asked_at: tx.now }
  history.save(edit db, edit tx, id, asking, :asked(complaint))
}

// Every slowdown is measured from the group's own server, so everyone has to have confirmed that.
// An engineer also needs something to compare: that server, and at least one other.
pub fn why_not_ask(db: State, of: Group) -> Text? {
  if of.has_open_request() { return "Your group has a request open already." }
  unconfirmed = of.unconfirmed()
  if not unconfirmed.is_empty() {
    home = servers.named(db, of.home_id).name
    return "First {progress.names(db, unconfirmed)} must confirm that the group is on {home}."
  }

  ranked = ranking.rank(of, servers.compared_by(db, of).map(server => server.id))
  if ranked.size >= 2 and ranked.any(it => it.server_id == of.home_id) { return none }
  "First everyone has to give a figure for the server you're on, and for at least one other."
}

export mutation withdraw(user: User, edit db: State, edit tx: Tx, seen: Seen<Step>) {
  id = seen.value.group_id
  var withdrawing = access.own_group(db, user, id)
  withdrawing.check_is_not_moving()
  seen.check_unchanged(Step(id, withdrawing))
  withdrawing.check_has_open_request()
  if not access.may_withdraw(user.id, withdrawing) {
    fail calls.forbidden("Only the captain, or whoever asked, can withdraw the request.")
  }

  withdrawing.set_stage(:withdrawn)
  history.save(edit db, edit tx, id, withdrawing, :withdrew)
}

// The request goes back to the engineers.
export mutation turn_down(user: User, edit db: State, edit tx: Tx, seen: Seen<Step>) {
  id = seen.value.group_id
  var changed = access.own_group(db, user, id)
  changed.check_is_not_moving()
  seen.check_unchanged(Step(id, changed))
  if not access.may_turn_down(user.id, changed) {
    fail calls.forbidden(
      "Only the captain, or someone whom it would slow down, can turn down an offer."
    )
  }

  changed.set_stage(:waiting)
  history.save(edit db, edit tx, id, changed, :turned_down)
}

// `seen` has the figures that were on the member's screen, which are what they're agreeing to.
export mutation agree(user: User, edit db: State, edit tx: Tx, seen: Seen<Terms>) {
  spec group_id = seen.value.step.group_id
  claim succeeds
    == (truth.is_up_to_date(old db, seen.value)
      and (old db).groups.row(group_id) is some(saved)
      and truth.offer_in(saved) is some(open)
      and truth.can_compare(old db, saved, open.server_id)
      and truth.is_slowed(saved, user.id, open.server_id)
      and (open.agreed.has(user.id) or not truth.is_moving(old db, group_id)))
  claim if succeeds { truth.offer_to(db, group_id)?.agreed.has(user.id) == true }

  id = seen.value.step.group_id
  var changed = access.own_group(db, user, id)
  progress.check_terms(seen, changed)
  if changed.offer() is some(offer) { servers.check_in_service(db, offer.server_id) }
  moves.agree(edit changed, user.id)
  history.save(edit db, edit tx, id, changed, :agreed)
}

// This can't hurt the member, so it works from a screen that's out of date.
export mutation take_back(user: User, edit db: State, edit tx: Tx, id: Text) {
  claim succeeds
    == (truth.is_member(old db, user.id, id)
      and truth.offer_to(old db, id) is not none
      and not truth.is_moving(old db, id))
  claim if succeeds { truth.offer_to(db, id)?.agreed.has(user.id) == false }

  var changed = access.own_group(db, user, id)
  changed.check_is_not_moving()
  moves.take_back(edit changed, user.id)
  history.save(edit db, edit tx, id, changed, :took_back)
}

// This hands the move to the engineers, in moving.stet.
export mutation accept(user: User, edit db: State, edit tx: Tx, seen: Seen<Terms>) {
  spec group_id = seen.value.step.group_id
  claim succeeds
    == (truth.is_up_to_date(old db, seen.value)
      and (old db).groups.row(group_id) is some(saved)
      and saved.members.has(user.id)
      and truth.can_go_ahead(old db, saved))

  claim if succeeds { truth.offer_to(db, group_id)?.acceptance is not none }
  claim if succeeds and truth.offer_to(old db, group_id)?.acceptance is not none {
    identical(db, old db)
  }

  id = seen.value.step.group_id
  var changed = access.own_group(db, user, id)
  _ = changed.open_offer()  // If it has gone, say so, and not just that something has changed.
  progress.check_terms(seen, changed)
  offer = progress.offer_to_go_ahead(db, changed)
  moves.accept(edit changed, Acceptance { member_id: user.id, at: tx.now })
  history.save(edit db, edit tx, id, changed, :accepted(offer.server_id))
}
