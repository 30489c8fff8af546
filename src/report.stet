// What the page is shown of a group.
import ./access { Permissions }
import ./account
import ./group { Delay, Group }
import ./progress { Progress, Terms }
import ./servers { ListedServer }
import ./standings { Standing, Unranked }
import ./state { State }
import ./truth

// by server id
pub data Player {
  key id: Text,
  name: Text,
  place: Text,
  is_me: Bool,
  is_captain: Bool,
  delays: Map<Text, Delay>,
}

pub data Report {
  id: Text,
  name: Text,
  home: ListedServer,
  servers: List<ListedServer>,
  players: List<Player>,
  ranking: List<Standing>,
  unranked: List<Unranked>,
  progress: Progress?,
  terms: Terms,
  may: Permissions,
}

pub fn Report.new(db: State, viewer_id: Str, id: Str, group: Group) -> Report {
  claim truth.is_report(db, group, result)

  compared = servers.compared_by(db, group)
  Report {
    id,
    name: group.name,
    home: servers.named(db, group.home_id),
    servers: compared,
    players: players(db, viewer_id, group),
    ranking: standings.ranked(db, group, compared),
    unranked: standings.unranked(db, group, compared),
    progress: progress.of_group(db, group),
    terms: Terms(id, group),
    may: access.permissions(db, viewer_id, group),
  }
}

fn players(db: State, viewer_id: Str, group: Group) -> List<Player> {
  group.members.map((id, member) => Player {
    id,
    name: account.name_of(db, id),
    place: member.place,
    is_me: id == viewer_id,
    is_captain: id == group.captain_id,
    delays: member.delays,
  })
}
