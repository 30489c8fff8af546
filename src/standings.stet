// A group's ranking as the page shows it, with who would gain or lose on each server.
import ./account
import ./group { Delay, Group }
import ./ranking { Score }
import ./servers { ListedServer }
import ./state { State }

// `now` is their figure for the group's own server, if they've given one.
pub data Outcome { key player_id: Text, name: Text, delay: Delay, now: Delay? }

pub data Standing {
  key server_id: Text,
  name: Text,
  place: Int,
  worst: Delay,
  best: Delay,
  outcomes: List<Outcome>,
}

// `waiting_for` has the names of those who haven't given a figure.
pub data Unranked { key server_id: Text, name: Text, waiting_for: List<Text> }

pub fn ranked(db: State, of: Group, compared: [ListedServer]) -> List<Standing> {
  scores = ranking.rank(of, compared.map(server => server.id))
  scores.map(score => Standing {
    server_id: score.server_id,
    name: servers.named(db, score.server_id).name,
    place: ranking.place_of(score, scores),
    worst: score.worst,
    best: score.best,
    outcomes: outcomes(db, of, score),
  })
}

fn outcomes(db: State, of: Group, score: Score) -> List<Outcome> {
  of.members.map((id, member) => Outcome {
    player_id: id,
    name: account.name_of(db, id),
    delay: member.delays[score.server_id],
    now: member.delays.get(of.home_id),
  })
}

pub fn unranked(db: State, of: Group, compared: [ListedServer]) -> List<Unranked> {
  compared.filter(server => ranking.score(of, server.id) is none).map(server => Unranked {
    server_id: server.id,
    name: server.name,
    waiting_for: of.missing_figure(server.id).map(id => account.name_of(db, id)),
  })
}
