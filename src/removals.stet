// Whom a group's captains have removed. A captain can drop someone who won't agree to a move, so an
// engineer is told before they answer.
import server/backend { Staff }
import ./access
import ./account
import ./state { State }
import ./truth

const max_named = 5

pub data Removal { key player_id: Text, name: Text, at: Moment }

// Those who were removed since the group last moved, and aren't back, latest first. It's empty
// unless the request is open.
export query since_move(engineer: Staff, db: State, id: Text) -> List<Removal> {
  claim succeeds == truth.has_asked(db, id)
  claim if succeeds {
    result.size <= 5
      and result.all_distinct(it => it.player_id)
      and every it in result { not truth.is_member(db, it.player_id, id) }
  }

  group = access.group_to_review(db, engineer, id)
  var named = List<Removal>()
  if not group.has_open_request() { return named }
  for row in db.history.all_with_key(it => it.removals_and_moves, id).reversed() {
    line = row.value()
    :removed(player_id) = line.event else break  // It's the latest move.
    if group.members.has(player_id) or named.any(it => it.player_id == player_id) { continue }
    named.push(Removal { player_id, name: account.name_of(db, player_id), at: line.at })
    if named.size == max_named { break }
  }

  named
}
