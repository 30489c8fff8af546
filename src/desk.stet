// The engineers' side: the queue of requests, and their answers.
import calls { Seen }
import server/backend { Staff }
import ./access
import ./group { Group }
import ./progress { Status, Terms }
import ./ranking
import ./report { Report }
import ./request { Message }
import ./servers
import ./state { State }

// A server's name, and the group's worst delay there.
pub data Worst { server: Text, delay: Int }

// `worst_now` is none while the group's own server is unranked, and `fairest` while they all are.
pub data Ticket {
  key id: Text,
  group: Text,
  places: List<Text>,
  home: Text,
  worst_now: Int?,
  fairest: Worst?,
  asked_at: Moment,
  status: Status,
}

// Every open request, oldest first, and then the latest of those that are closed.
export query queue(engineer: Staff, db: State) -> List<Ticket> {
  access.groups_at_desk(db, engineer).filter_map(((id, asking)) => ticket(db, id, asking))
}

fn ticket(db: State, id: Str, of: Group) -> Ticket? {
  latest = try progress.of_group(db, of)
  fairest = ranking.rank(of, servers.compared_by(db, of).map(server => server.id)).first()
  Ticket {
    id,
    group: of.name,
    places: of.members.map((_, member) => member.place),
    home: servers.named(db, of.home_id).name,
    worst_now: ranking.score(of, of.home_id)?.worst,
    fairest: fairest.map(it => Worst {
      server: servers.named(db, it.server_id).name,
      delay: it.worst,
    }),
    asked_at: latest.asked_at,
    status: latest.status,
  }
}

export query review(engineer: Staff, db: State, id: Text) -> Report {
  Report(db, engineer.id, id, access.group_to_review(db, engineer, id))
}

export mutation decline(engineer: Staff, edit db: State, seen: Seen<Terms>, reason: Message) {
  id = seen.value.step.group_id
  var declined = access.group_to_answer(db, engineer, id)
  declined.check_has_open_request()
  seen.check_unchanged(Terms(id, declined))
  declined.set_stage(:declined(request.Refusal { engineer_id: engineer.id, reason }))
  db.groups.put(id, declined)
}
