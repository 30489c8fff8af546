// Wording that several screens share.
import ../../src/report { Report }

pub fn summary(group: Report) -> Text {
  "{group.players.size.with_noun("player", "players")}, on {group.home.name}"
}
