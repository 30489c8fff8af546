// The desk's list of moves to make.
import server/backend { Now, Staff }
import ./access
import ./group { Group }
import ./progress { Act, Route }
import ./servers
import ./state { State }
import ./truth

const overdue_after = 1h

pub data Move {
  key id: Text,  // the group's
  group: Text,
  size: Int,
  route: Route,
  is_retired: Bool,  // whether the new server is, so that it can't start
  accepted_at: Moment,
  started: Act?,
  is_overdue: Bool,
}

// Those under way come first, by when they started, and then the rest, by when they were accepted.
export query all(engineer: Staff, db: State, now: Now) -> List<Move> {
  claim succeeds and every it in result { truth.is_move(db, now, it) }
  claim succeeds and every id: Text {
    if truth.is_accepted(db, id) {
      any it in result { it.id == id }
    }
  }

  claim succeeds and every i in 1..result.size { truth.may_precede(result[i - 1], result[i]) }

  var listed =
    access.accepted_groups(db, engineer).filter_map(((id, group)) => to_make(db, now, id, group))
  listed.sort_by(it => (it.started is none, it.started?.at else it.accepted_at))
  listed
}

fn to_make(db: State, now: Moment, id: Str, of: Group) -> Move? {
  offer = try of.offer()
  accepted = try offer.acceptance
  Move {
    id,
    group: of.name,
    size: of.members.size,
    route: Route(db, of.home_id, offer.server_id),
    is_retired: not servers.is_in_service(db, offer.server_id),
    accepted_at: accepted.at,
    started: accepted.start.map(it => Act(db, it.engineer_id, it.at)),
    is_overdue: accepted.start is some(start) and now - start.at > overdue_after,
  }
}
