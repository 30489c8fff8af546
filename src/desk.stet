// The engineers' side: the queue of requests, and their answers.
import calls { Seen }
import server/backend { Staff, Tx }
import ./access
import ./group { Group }
import ./history
import ./moves
import ./progress { DeskTerms, Phase, Status }
import ./ranking
import ./report { Report }
import ./request { Message, Offer, Refusal, Remark }
import ./servers
import ./state { State }
import ./truth

// A server's name, and the group's worst delay there.
pub data Worst { server: Text, delay: Int }

// `worst_now` is none while the group's own server is unranked, and `fairest` while they all are.
pub data Ticket {
  key id: Text,
  group: Text,
  places: List<Text>,
  home: Text,
  worst_now: Int?,
  fairest: Worst?,
  asked_at: Moment,
  phase: Phase,
  status: Status,
}

// Every open request, oldest first, and then the latest of those that are closed.
export query queue(engineer: Staff, db: State) -> List<Ticket> {
  claim succeeds and every it in result { truth.has_asked(db, it.id) }
  claim succeeds and every id: Text {
    if truth.has_open_request(db, id) {
      any it in result { it.id == id }
    }
  }

  claim succeeds and every it in result {
    db.groups.row(it.id) is some(saved) and truth.is_ticket(db, saved, it)
  }

  access.groups_at_desk(db, engineer).filter_map(((id, asking)) => ticket(db, id, asking))
}

fn ticket(db: State, id: Str, of: Group) -> Ticket? {
  claim (result is none) == (of.request is none)
  claim if result is some(found) { found.id == id and truth.is_ticket(db, of, found) }

  compared = servers.compared_by(db, of)
  latest = try progress.of_group(db, of, compared)
  scores = ranking.rank(of, compared.map(server => server.id))
  fairest = scores.first()

  prove every other: Text {
    if truth.is_ranked(db, of, other) {
      any it in scores { it.server_id == other }
    }
  }

  prove if fairest is some(top) { truth.is_fairest(db, of, top.server_id) }
  Ticket {
    id,
    group: of.name,
    places: of.members.map((_, member) => member.place),
    home: servers.named(db, of.home_id).name,
    worst_now: ranking.score(of, of.home_id)?.worst,
    fairest: fairest.map(it => Worst {
      server: servers.named(db, it.server_id).name,
      delay: it.worst,
    }),
    asked_at: latest.asked_at,
    phase: latest.phase,
    status: latest.status,
  }
}

export query review(engineer: Staff, db: State, id: Text) -> Report {
  claim succeeds == truth.has_asked(db, id)
  claim if succeeds {
    db.groups.row(id) is some(saved) and truth.is_report(db, saved, result)
  }

  Report(db, engineer.id, id, access.group_to_review(db, engineer, id))
}

export mutation offer(
  engineer: Staff,
  edit db: State,
  edit tx: Tx,
  seen: Seen<DeskTerms>,
  server_id: Text,
  remark: Remark,
) {
  spec group_id = seen.value.terms.step.group_id
  claim succeeds
    == (truth.may_act_on(old db, (old tx).user_id, seen.value)
      and (old db).groups.row(group_id) is some(saved)
      and not truth.is_moving(old db, group_id)
      and server_id != saved.home_id
      and truth.can_compare(old db, saved, server_id))
  claim if succeeds {
    truth.offer_to(db, group_id) is some(made)
      and made.server_id == server_id
      and made.remark == remark
  }

  var (id, answered) = group_as_seen(db, engineer, tx, seen, :answer)
  servers.check_in_service(db, server_id)
  moves.make_offer(edit answered, Offer {
    id: tx.new_id(),
    server_id,
    engineer_id: tx.user_id,
    remark,
  })

  history.save(edit db, edit tx, id, answered, :offered(server_id, remark))
}

export mutation decline(
  engineer: Staff,
  edit db: State,
  edit tx: Tx,
  seen: Seen<DeskTerms>,
  reason: Message,
) {
  claim succeeds
    == (truth.may_act_on(old db, (old tx).user_id, seen.value)
      and not truth.is_moving(old db, seen.value.terms.step.group_id))

  var (id, answered) = group_as_seen(db, engineer, tx, seen, :answer)
  answered.set_stage(:declined(Refusal { engineer_id: tx.user_id, reason }))
  history.save(edit db, edit tx, id, answered, :declined(reason))
}

// An answer is an offer or a refusal. The steps of a move are in moving.stet.
pub type Press = answer | move_step

// Returns a group and its id, if the engineer may act on it and it's still as they saw it. If it's
// too late for an answer, they're told why, and not just that something has changed.
pub fn group_as_seen(
  db: State,
  engineer: Staff,
  tx: Tx,
  seen: Seen<DeskTerms>,
  press: Press,
) -> (Text, Group) {
  id = seen.value.terms.step.group_id
  found = access.group_to_answer(db, engineer, tx, id)
  if press is :answer {
    found.check_has_open_request()
    found.check_is_not_moving()
  }

  progress.check_desk_terms(seen, found)
  (id, found)
}
