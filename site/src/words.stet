// Wording that several screens share.
import ../../src/progress { Status }
import ../../src/report { Report }

pub fn summary(group: Report) -> Text {
  "{group.players.size.with_noun("player", "players")}, on {group.home.name}"
}

// Goes beside "Moved", since the group may have corrected its server after that.
pub fn route(status: Status) -> Text? {
  :moved(moved) = status else return none
  "from {moved.from} to {moved.to}"
}

// What the ranking suggests, or none until the group's own server and another are in it.
pub fn advice(group: Report) -> Text? {
  if group.ranking.size < 2 { return none }
  home = try group.ranking.first_where(it => it.server_id == group.home.id)
  top = group.ranking[0]
  if home.place == 1 {
    "No ranked server is fairer than {home.name}"
  } else if top.worst < home.worst {
    "{top.name} would cut the worst delay by {home.worst - top.worst} ms"
  } else {
    "{top.name} would narrow the gap by {top.best - home.best} ms"
  }
}
