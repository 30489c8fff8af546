// Ranks servers by how the group's worst-connected member would do on each.
import ./group { Delay, Group }
import ./truth

pub data Score { server_id: Text, worst: Delay, best: Delay }

pub fn Score.gap(self) -> Int { @worst - @best }

// Neither of two servers that tie is fairer.
pub fn Score.is_fairer_than(self, other: Score) -> Bool {
  claim result
    == (@worst < other.worst
      or (@worst == other.worst and @worst - @best < other.worst - other.best))

  (@worst, @gap()) < (other.worst, other.gap())
}

// Returns none unless every member has given a figure for the server.
pub fn score(group: Group, server_id: Str) -> Score? {
  claim (result is not none) == (not group.members.is_empty() and is_measured(group, server_id))

  // The comment on `is_true_of` says why the worst and the best are claimed twice.
  claim if result is some(found) { found.server_id == server_id and is_true_of(found, group) }
  claim if result is some(found) {
    found.worst == truth.worst_on(group, server_id)
      and found.best == truth.best_on(group, server_id)
  }

  if not group.members.all((_, member) => member.delays.has(server_id)) { return none }
  delays = group.members.values().map(member => member.delays[server_id])
  Score { server_id, worst: try delays.max(), best: try delays.min() }
}

// Returns the servers that can be ranked, fairest first. Those that tie keep their order.
pub fn rank(group: Group, server_ids: [Text]) -> List<Score> {
  // Just the servers that have everyone's figure are ranked, each with its true worst and best.
  claim every ranked in result {
    server_ids.has(ranked.server_id)
      and is_measured(group, ranked.server_id)
      and is_true_of(ranked, group)
      and ranked.worst == truth.worst_on(group, ranked.server_id)
      and ranked.best == truth.best_on(group, ranked.server_id)
  }

  claim every id in server_ids {
    if not group.members.is_empty() and is_measured(group, id) {
      any ranked in result { ranked.server_id == id }
    }
  }

  claim result.size == server_ids.count(id => score(group, id) is not none)  // So none is repeated.
  claim if server_ids.all_distinct(id => id) { result.all_distinct(it => it.server_id) }

  claim every i in 0..result.size {
    every j in i..result.size { not result[j].is_fairer_than(result[i]) }
  }

  // The harm would be to recommend a server where someone does worse than anyone need do.
  claim if result.first() is some(top) {
    every other in result {
      any _, member in group.members { member.delays[other.server_id] >= top.worst }
    }
  }

  server_ids.filter_map(id => score(group, id)).sorted_by(it => (it.worst, it.gap()))
}

// Counts from 1. Servers that tie share a place, and the next one's is skipped.
pub fn place_of(ranked: Score, ranking: [Score]) -> Int {
  1 + ranking.count(other => other.is_fairer_than(ranked))
}

spec fn is_measured(group: Group, server_id: Str) -> Bool {
  every _, member in group.members { member.delays.has(server_id) }
}

// Everyone's figure is between the best and the worst, and each of those is someone's.
//
// `score` and `rank` claim both this and `truth.worst_on` and `truth.best_on`. Those two name the
// numbers, which the claims about each screen compare. But they take a max and a min just as the
// code does, so one slip could be in both. This says what the numbers mean to the members.
spec fn is_true_of(score: Score, group: Group) -> Bool {
  id = score.server_id
  (every _, member in group.members {
    member.delays.get(id) is some(delay) and score.best <= delay <= score.worst
  })
    and (any _, member in group.members { member.delays.get(id) == score.worst })
    and (any _, member in group.members { member.delays.get(id) == score.best })
}
