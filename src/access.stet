// Who may see and do what. Queries and mutations get their rows from these functions, and don't
// test the user themselves.
import calls
import server/backend { Staff, Tx, User }
import ./group { Group }
import ./moves
import ./requests
import ./roles { Role }
import ./servers
import ./state { State }
import ./truth

// An admin is an engineer too.
pub fn is_engineer(user: User) -> Bool { user.role >= Role.engineer.rank() }

// ## Groups

// The user's groups and their ids, oldest first.
pub fn own_groups(db: State, user: User) -> List<(Text, Group)> {
  db.groups.all_with_key(it => it.member, user.id).to_list()
}

// An outsider gets the same answer as for a group that doesn't exist.
pub fn own_group(db: State, user: User, id: Str) -> Group {
  claim succeeds == (db.groups.row(id) is some(saved) and saved.members.has(user.id))

  if db.groups.get(id) is some(found) and found.members.has(user.id) { return found }
  fail calls.not_found("You aren't in that group.")
}

pub fn captained_group(db: State, user: User, id: Str) -> Group {
  found = own_group(db, user, id)
  if found.captain_id != user.id {
    fail calls.forbidden("Only the group's captain can do that.")
  }

  found
}

// Its members see a group, and so do engineers once it has asked for a move.
pub fn visible_group(db: State, user: User, id: Str) -> Group {
  claim succeeds
    == (db.groups.row(id) is some(saved)
      and (saved.members.has(user.id)
        or (user.role >= Role.engineer.rank() and saved.request is not none)))

  if is_engineer(user) and db.groups.get(id) is some(found) and found.request is not none {
    return found
  }

  own_group(db, user, id)
}

// The code is all that it takes to join. Returns the group and its id.
pub fn group_with_code(db: State, code: Str) -> (Text, Group) {
  db.groups.find(it => it.invite_code, code)
    else fail calls.not_found("That link no longer works. Ask the group for a new one.")
}

pub fn may_withdraw(user_id: Str, group: Group) -> Bool {
  group.members.has(user_id)
    and group.has_open_request()
    and (user_id == group.captain_id or group.request?.asker_id == user_id)
}

pub fn may_turn_down(user_id: Str, group: Group) -> Bool {
  group.offer() is not none
    and (user_id == group.captain_id or moves.is_slowed_by_offer(group, user_id))
}

// What the page offers someone who is looking at a group. Only an engineer can look from outside.
pub data Permissions {
  manage: Bool,
  remove_members: Bool,
  ask: Bool,
  withdraw: Bool,
  turn_down: Bool,
  answer: Bool,
  start_move: Bool,
  end_move: Bool,
}

pub fn permissions(db: State, viewer_id: Str, group: Group) -> Permissions {
  (is_captain, is_moving) = (viewer_id == group.captain_id, group.is_moving())
  may_answer = group.has_open_request() and not group.members.has(viewer_id) and not is_moving
  awaits_start = group.offer() is some(offer)
    and offer.acceptance is not none
    and servers.is_in_service(db, offer.server_id)
  Permissions {
    manage: is_captain,
    remove_members: is_captain and group.offer() is none,
    ask: group.members.has(viewer_id) and requests.why_not_ask(db, group) is none,
    withdraw: may_withdraw(viewer_id, group) and not is_moving,
    turn_down: may_turn_down(viewer_id, group) and not is_moving,
    answer: may_answer,
    start_move: may_answer and awaits_start,
    end_move: is_moving and not group.members.has(viewer_id),
  }
}

// ## The desk

const max_closed_requests = 100

// The groups that have an open request, oldest first, and then those whose request was closed.
pub fn groups_at_desk(db: State, _engineer: Staff) -> List<(Text, Group)> {
  claim every id: Text {
    if truth.has_open_request(db, id) {
      any it in result { it.0 == id }
    }
  }

  claim every it in result { db.groups.row(it.0) == it.1 }

  open = db.groups.all_by(it => it.open).to_list()
  prove every id: Text {
    if truth.has_open_request(db, id) {
      any it in open { it.0 == id }
    }
  }

  open + db.groups.all_by(it => it.closed).reversed().limit(max_closed_requests).to_list()
}

// The groups whose move is accepted or under way.
pub fn accepted_groups(db: State, _engineer: Staff) -> List<(Text, Group)> {
  claim every id: Text {
    if truth.is_accepted(db, id) {
      any it in result { it.0 == id }
    }
  }

  claim every it in result { db.groups.row(it.0) == it.1 }

  db.groups.all_by(it => it.accepted).to_list()
}

pub fn group_to_review(db: State, _engineer: Staff, id: Str) -> Group {
  claim succeeds == (db.groups.row(id) is some(saved) and saved.request is not none)

  if db.groups.get(id) is some(found) and found.request is not none { return found }
  fail calls.not_found("There's no such request.")
}

// The ids of a group's members, while an engineer may need to find them in the game.
pub fn members_to_move(db: State, engineer: Staff, id: Str) -> List<Text> {
  claim succeeds == truth.has_asked(db, id)
  claim if succeeds {
    every user_id: Text {
      result.has(user_id) == (truth.is_accepted(db, id) and truth.is_member(db, user_id, id))
    }
  }

  found = group_to_review(db, engineer, id)
  if found.acceptance() is none { [] } else { found.members.keys() }
}

pub fn group_to_answer(db: State, engineer: Staff, tx: Tx, id: Str) -> Group {
  found = group_to_review(db, engineer, id)
  if found.members.has(tx.user_id) {
    fail calls.forbidden("You're in this group, so only another engineer can answer it.")
  }

  found
}
