// A group's ranking as the page shows it, with who would gain or lose on each server.
import ./account
import ./group { Delay, Group }
import ./ranking { Score }
import ./servers { ListedServer }
import ./state { State }
import ./truth

// `now` is their figure for the group's own server, if they've given one. `added` is then how many
// milliseconds the move adds, which is negative for a gain.
pub data Outcome { key player_id: Text, name: Text, delay: Delay, now: Delay?, added: Int? }

pub data Standing {
  key server_id: Text,
  name: Text,
  place: Int,
  worst: Delay,
  best: Delay,
  outcomes: List<Outcome>,
}

// `waiting_for` has the names of those who haven't given a figure.
pub data Unranked { key server_id: Text, name: Text, waiting_for: List<Text> }

pub fn ranked(db: State, of: Group, compared: [ListedServer]) -> List<Standing> {
  proved require truth.are_compared(db, of, compared)
  claim truth.is_ranking(db, of, result)

  scores = ranking.rank(of, compared.map(server => server.id))
  prove scores.all_distinct(it => it.server_id)
  standings = scores.map(score => Standing {
    server_id: score.server_id,
    name: servers.named(db, score.server_id).name,
    place: ranking.place_of(score, scores),
    worst: score.worst,
    best: score.best,
    outcomes: outcomes(db, of, score),
  })

  prove every i, standing in standings {
    standings.count(it => truth.beats(it, standing))
      == scores.count(it => it.is_fairer_than(scores[i]))
  }

  standings
}

fn outcomes(db: State, of: Group, score: Score) -> List<Outcome> {
  claim truth.are_outcomes(db, of, score.server_id, result)

  of.members.map((id, member) => {
    (delay, now) = (member.delays[score.server_id], member.delays.get(of.home_id))
    Outcome {
      player_id: id,
      name: account.name_of(db, id),
      delay,
      now,
      added: now.map(it => delay - it),
    }
  })
}

pub fn unranked(db: State, of: Group, compared: [ListedServer]) -> List<Unranked> {
  proved require truth.are_compared(db, of, compared)
  claim truth.are_unranked(db, of, result)

  compared.filter(server => ranking.score(of, server.id) is none).map(server => Unranked {
    server_id: server.id,
    name: server.name,
    waiting_for: of.missing_figure(server.id).map(id => account.name_of(db, id)),
  })
}
