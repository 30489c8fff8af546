// What the page is shown of a group.
import ./access { Permissions }
import ./account
import ./group { Delay, Group }
import ./progress { Handover, Progress, Terms }
import ./servers { ListedServer }
import ./standings { Standing, Unranked }
import ./state { State }
import ./truth

pub data Player {
  key id: Text,
  name: Text,
  place: Text,
  is_me: Bool,
  is_captain: Bool,
  has_confirmed: Bool,
  delays: Map<Text, Delay>,  // by server id
}

// A correction that someone has yet to confirm. It has the names of the captain who made it, and of
// the server that it replaced.
pub data PendingCorrection { captain: Text, from: Text }

pub data Report {
  id: Text,
  name: Text,
  home: ListedServer,
  correction: PendingCorrection?,
  servers: List<ListedServer>,
  players: List<Player>,
  ranking: List<Standing>,
  unranked: List<Unranked>,
  progress: Progress?,
  terms: Terms,
  handover: Handover,
  may: Permissions,
}

pub fn Report.new(db: State, viewer_id: Str, id: Str, group: Group) -> Report {
  claim truth.is_report(db, group, result)

  compared = servers.compared_by(db, group)
  Report {
    id,
    name: group.name,
    home: servers.named(db, group.home_id),
    correction: pending_correction(db, group),
    servers: compared,
    players: players(db, viewer_id, group),
    ranking: standings.ranked(db, group, compared),
    unranked: standings.unranked(db, group, compared),
    progress: progress.of_group(db, group, compared),
    terms: Terms(id, group),
    handover: Handover(group),
    may: access.permissions(db, viewer_id, group),
  }
}

fn players(db: State, viewer_id: Str, group: Group) -> List<Player> {
  group.members.map((id, member) => Player {
    id,
    name: account.name_of(db, id),
    place: member.place,
    is_me: id == viewer_id,
    is_captain: id == group.captain_id,
    has_confirmed: group.has_confirmed(id),
    delays: member.delays,
  })
}

fn pending_correction(db: State, group: Group) -> PendingCorrection? {
  if group.unconfirmed().is_empty() { return none }
  latest = try group.correction
  PendingCorrection {
    captain: account.name_of(db, latest.captain_id),
    from: servers.named(db, latest.from_id).name,
  }
}
