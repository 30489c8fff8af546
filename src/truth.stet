// What it takes for the page to be told the truth about a group. The queries claim these, and they
// go by the saved rows alone: they don't call the code that they judge.
import ./group { Group, Member }
import ./report { Report }
import ./servers { ListedServer }
import ./standings { Outcome, Standing, Unranked }
import ./state { State }

pub spec fn is_report(db: State, group: Group, report: Report) -> Bool {
  report.home.id == group.home_id
    and are_compared(db, group, report.servers)
    and is_ranking(db, group, report.ranking)
    and are_unranked(db, group, report.unranked)
}

// ## The ranking

// A group compares the servers that are in service, and its own.
pub spec fn is_compared(db: State, group: Group, server_id: Str) -> Bool {
  db.servers.row(server_id) is some(server)
    and (not server.is_retired or server_id == group.home_id)
}

pub spec fn are_compared(db: State, group: Group, servers: [ListedServer]) -> Bool {
  (every server in servers {
    is_compared(db, group, server.id) and db.servers.row(server.id)?.name == server.name
  })
    and (every id: Text {
      if is_compared(db, group, id) {
        any it in servers { it.id == id }
      }
    })
    and servers.all_distinct(server => server.id)
}

pub spec fn is_ranked(db: State, group: Group, server_id: Str) -> Bool {
  is_compared(db, group, server_id)
    and not group.members.is_empty()
    and every _, member in group.members { member.delays.has(server_id) }
}

pub spec fn is_ranking(db: State, group: Group, ranking: [Standing]) -> Bool {
  (every standing in ranking { is_standing(db, group, standing) })
    and (every id: Text {
      if is_ranked(db, group, id) {
        any it in ranking { it.server_id == id }
      }
    })
    and ranking.all_distinct(it => it.server_id)
    and (every i in 0..ranking.size {
      every j in i..ranking.size { not beats(ranking[j], ranking[i]) }
    })
    and every standing in ranking {
      standing.place == 1 + ranking.count(it => beats(it, standing))
    }
}

pub spec fn beats(a: Standing, b: Standing) -> Bool {
  a.worst < b.worst or (a.worst == b.worst and a.worst - a.best < b.worst - b.best)
}

// It has an outcome for each member, in the order that they joined.
pub spec fn is_standing(db: State, group: Group, standing: Standing) -> Bool {
  Standing { server_id, name, worst, best, outcomes, .. } = standing
  is_ranked(db, group, server_id)
    and db.servers.row(server_id)?.name == name
    and is_worst(group, server_id, worst)
    and is_best(group, server_id, best)
    and are_outcomes(db, group, server_id, outcomes)
}

pub spec fn is_worst(group: Group, server_id: Str, worst: Int) -> Bool {
  (every _, member in group.members {
    member.delays.get(server_id) is some(delay) and delay <= worst
  }) and any _, member in group.members { member.delays.get(server_id) == worst }
}

spec fn is_best(group: Group, server_id: Str, best: Int) -> Bool {
  (every _, member in group.members {
    member.delays.get(server_id) is some(delay) and delay >= best
  }) and any _, member in group.members { member.delays.get(server_id) == best }
}

pub spec fn are_outcomes(db: State, group: Group, server_id: Str, outcomes: [Outcome]) -> Bool {
  outcomes.size == group.members.size and every i, entry in group.members.entry_list() {
    (id, member, outcome) = (entry.key, entry.value, outcomes[i])
    outcome.player_id == id
      and outcome.name == (db.names.row(id) else "")
      and member.delays.get(server_id) == outcome.delay
      and member.delays.get(group.home_id) == outcome.now
      and if outcome.now is some(now) {
        outcome.added == outcome.delay - now
      } else {
        outcome.added is none
      }
  }
}

pub spec fn are_unranked(db: State, group: Group, unranked: [Unranked]) -> Bool {
  every id: Text {
    (any it in unranked { it.server_id == id })
      == (is_compared(db, group, id) and not is_ranked(db, group, id))
  }
}
