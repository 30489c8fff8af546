// Joining a group by its link, leaving it, and being removed.
import calls { Seen }
import server/backend { Tx, User }
import ./access
import ./account
import ./group { Place, max_members }
import ./groups
import ./history
import ./servers { ListedServer }
import ./state { State }
import ./truth

// All that a link shows of its group. `joined_id` is the group's id, for someone who is in it.
pub data Invitation { name: Text, captain: Text, home: ListedServer, size: Int, joined_id: Text? }

export query invite_code(user: User, db: State, id: Text) -> Text {
  claim succeeds == truth.is_member(db, user.id, id)

  access.own_group(db, user, id).invite_code
}

export query invitation(user: User, db: State, code: Text) -> Invitation {
  claim if succeeds {
    any id: Text {
      db.groups.row(id) is some(saved)
        and saved.invite_code == code
        and saved.home_id == result.home.id
        and db.servers.row(saved.home_id)?.name == result.home.name
    }
  }

  (id, invited_to) = access.group_with_code(db, code)
  Invitation {
    name: invited_to.name,
    captain: account.name_of(db, invited_to.captain_id),
    home: servers.named(db, invited_to.home_id),
    size: invited_to.members.size,
    joined_id: if invited_to.members.has(user.id) { id } else { none },
  }
}

// Joining confirms `home_id`, which is the server that the invitation showed. Returns the group's
// id. Joining twice changes nothing.
export mutation join(
  user: User,
  edit db: State,
  edit tx: Tx,
  code: Text,
  home_id: Seen<Text>,
  place: Place,
) -> Text {
  claim if succeeds {
    (old db).groups.row(result)?.invite_code == code and truth.is_member(db, user.id, result)
  }

  claim if succeeds and not truth.is_member(old db, user.id, result) {
    truth.has_confirmed(db, user.id, result, home_id.value)
  }

  var (id, joined) = access.group_with_code(db, code)
  if joined.members.has(user.id) { return id }
  joined.check_is_not_moving()
  if joined.members.size >= max_members {
    fail calls.invalid("This group is full, with {max_members} players.")
  }

  groups.check_has_room_for_group(db, user)
  home_id.check_unchanged(joined.home_id)
  joined.add_member(user.id, place)
  history.save(edit db, edit tx, id, joined, :joined)
  id
}

// A group ends when its last member leaves. `is_last` is whether they were told that it would.
export mutation leave(user: User, edit db: State, edit tx: Tx, id: Text, is_last: Seen<Bool>) {
  claim if succeeds { (db.groups.row(id) is none) == is_last.value }
  claim if succeeds { not truth.is_member(db, user.id, id) }

  var left = access.own_group(db, user, id)
  left.check_is_not_moving()
  left.remove_member(user.id)
  is_last.check_unchanged(left.members.is_empty())
  if left.members.is_empty() {
    history.delete_group(edit db, id)
  } else {
    history.save(edit db, edit tx, id, left, :left)
  }
}

export mutation remove(user: User, edit db: State, edit tx: Tx, id: Text, member_id: Text) {
  var changed = access.captained_group(db, user, id)
  changed.check_is_not_moving()
  if member_id == user.id { fail calls.invalid("To take yourself out, leave the group.") }
  if not changed.members.has(member_id) { fail calls.invalid("They're no longer in the group.") }

  // Otherwise a captain could push a move through, by removing whoever hadn't agreed to it.
  if changed.offer() is not none {
    fail calls.invalid("Nobody can be removed while an offer is open. Turn it down first.")
  }

  changed.remove_member(member_id)
  changed.invite_code = tx.new_id()  // They know the old link, and could come straight back.
  history.save(edit db, edit tx, id, changed, :removed(member_id))
}

export mutation replace_link(user: User, edit db: State, edit tx: Tx, id: Text) {
  var changed = access.captained_group(db, user, id)
  changed.invite_code = tx.new_id()
  db.groups.put(id, changed)
}
