// What it takes for the page to be told the truth about a group. The queries claim these, and they
// go by the saved rows alone: they don't call the code that they judge.
import server/members { Members }
import ./desk { Ticket }
import ./figures { Sheet }
import ./group { Delay, Group, Member }
import ./move_list { Move }
import ./progress { Act, DeskTerms, Handover, Phase, Status, Terms }
import ./report { Player, Report }
import ./request { Offer }
import ./servers { ListedServer }
import ./standings { Outcome, Standing, Unranked }
import ./state { State }

pub spec fn is_report(db: State, group: Group, report: Report) -> Bool {
  report.home.id == group.home_id
    and db.servers.row(group.home_id)?.name == report.home.name
    and are_players(db, group, report.players)
    and are_compared(db, group, report.servers)
    and is_ranking(db, group, report.ranking)
    and are_unranked(db, group, report.unranked)
    and shows_offer(db, group, report.progress?.status)
    and shows_move(db, group, report.progress?.status)
    and shows_failure(db, group, report.progress?.status)
    and shows_need(db, group, report.progress?.phase)
    and are_terms(group, report.terms)
    and is_handover(group, report.handover)
}

pub spec fn are_players(db: State, group: Group, players: [Player]) -> Bool {
  players.size == group.members.size and every i, entry in group.members.entry_list() {
    players[i].id == entry.key
      and players[i].name == (db.names.row(entry.key) else "")
      and players[i].has_confirmed != is_unconfirmed(group, entry.key)
      and players[i].delays == entry.value.delays
  }
}

// ## The ranking

// A group compares the servers that are in service, and its own.
pub spec fn is_compared(db: State, group: Group, server_id: Str) -> Bool {
  db.servers.row(server_id) is some(server)
    and (not server.is_retired or server_id == group.home_id)
}

pub spec fn are_compared(db: State, group: Group, servers: [ListedServer]) -> Bool {
  (every server in servers {
    is_compared(db, group, server.id) and db.servers.row(server.id)?.name == server.name
  })
    and (every id: Text {
      if is_compared(db, group, id) {
        any it in servers { it.id == id }
      }
    })
    and servers.all_distinct(server => server.id)
}

pub spec fn is_ranked(db: State, group: Group, server_id: Str) -> Bool {
  is_compared(db, group, server_id) and is_measured(group, server_id)
}

spec fn is_measured(group: Group, server_id: Str) -> Bool {
  not group.members.is_empty() and every _, member in group.members { member.delays.has(server_id) }
}

pub spec fn is_ranking(db: State, group: Group, ranking: [Standing]) -> Bool {
  (every standing in ranking { is_standing(db, group, standing) })
    and (every id: Text {
      if is_ranked(db, group, id) {
        any it in ranking { it.server_id == id }
      }
    })
    and ranking.all_distinct(it => it.server_id)
    and (every i in 0..ranking.size {
      every j in i..ranking.size { not beats(ranking[j], ranking[i]) }
    })
    and every standing in ranking {
      standing.place == 1 + ranking.count(it => beats(it, standing))
    }
}

pub spec fn beats(a: Standing, b: Standing) -> Bool {
  a.worst < b.worst or (a.worst == b.worst and a.worst - a.best < b.worst - b.best)
}

// It has an outcome for each member, in the order that they joined.
pub spec fn is_standing(db: State, group: Group, standing: Standing) -> Bool {
  Standing { server_id, name, worst, best, outcomes, .. } = standing
  is_ranked(db, group, server_id)
    and db.servers.row(server_id)?.name == name
    and worst == worst_on(group, server_id)
    and best == best_on(group, server_id)
    and are_outcomes(db, group, server_id, outcomes)
}

// These two are only asked about a server that has everyone's figure.
pub spec fn worst_on(group: Group, server_id: Str) -> Int {
  group.members.values().map(member => member.delays.get(server_id) else 0).max() else 0
}

pub spec fn best_on(group: Group, server_id: Str) -> Int {
  group.members.values().map(member => member.delays.get(server_id) else 0).min() else 0
}

pub spec fn are_outcomes(db: State, group: Group, server_id: Str, outcomes: [Outcome]) -> Bool {
  outcomes.size == group.members.size and every i, entry in group.members.entry_list() {
    (id, member, outcome) = (entry.key, entry.value, outcomes[i])
    outcome.player_id == id
      and outcome.name == (db.names.row(id) else "")
      and member.delays.get(server_id) == outcome.delay
      and member.delays.get(group.home_id) == outcome.now
      and if outcome.now is some(now) {
        outcome.added == outcome.delay - now
      } else {
        outcome.added is none
      }
  }
}

pub spec fn are_unranked(db: State, group: Group, unranked: [Unranked]) -> Bool {
  every id: Text {
    (any it in unranked { it.server_id == id })
      == (is_compared(db, group, id) and not is_ranked(db, group, id))
  }
}

// ## An offer

pub spec fn shows_offer(db: State, group: Group, status: Status?) -> Bool {
  some(:offered(offer)) = group.request?.stage else return status is not some(:offered(_))
  some(:offered(shown)) = status else return false
  shown.server.id == offer.server_id
    and db.servers.row(offer.server_id)?.name == shown.server.name
    and is_act(db, offer.acceptance?.member_id, offer.acceptance?.at, shown.accepted)
    and is_act(db, offer.acceptance?.start?.engineer_id, offer.acceptance?.start?.at, shown.started)
    and (every it in shown.slowed {
      group.members.get(it.player_id) is some(member)
        and it.name == (db.names.row(it.player_id) else "")
        and member.delays.get(group.home_id) is some(now)
        and member.delays.get(offer.server_id) == now + it.added
        and it.added > 0
        and (it.consent is :agreed) == offer.agreed.has(it.player_id)
    })
    and every id, _ in group.members {
      if is_slowed(group, id, offer.server_id) {
        any it in shown.slowed { it.player_id == id }
      }
    }
}

// A step is shown just if someone has taken it, with their name and its time.
spec fn is_act(db: State, user_id: Text?, at: Moment?, shown: Act?) -> Bool {
  id = user_id else return shown is none
  shown is some(act) and act.by == (db.names.row(id) else "") and act.at == at
}

pub spec fn shows_move(db: State, group: Group, status: Status?) -> Bool {
  some(:moved(from_id, to_id)) = group.request?.stage else return status is not some(:moved(_))
  status is some(:moved(route))
    and db.servers.row(from_id)?.name == route.from
    and db.servers.row(to_id)?.name == route.to
}

pub spec fn shows_failure(db: State, group: Group, status: Status?) -> Bool {
  some(:failed(failed)) = group.request?.stage else return status is not some(:failed(_))
  status is some(:failed(shown))
    and db.servers.row(failed.server_id)?.name == shown.server
    and shown.reply.text == failed.reason
}

pub spec fn is_slowed(group: Group, member_id: Str, server_id: Str) -> Bool {
  group.members.get(member_id) is some(member)
    and member.delays.get(group.home_id) is some(now)
    and member.delays.get(server_id) is some(then)
    and then > now
}

// Whether a server is in service, and everyone has a figure for it and for the group's own.
pub spec fn can_compare(db: State, group: Group, server_id: Str) -> Bool {
  db.servers.row(server_id)?.is_retired == false and every _, member in group.members {
    member.delays.has(server_id) and member.delays.has(group.home_id)
  }
}

// Whether a request is shown as needing an answer, or as stalled, just when it is.
pub spec fn shows_need(db: State, group: Group, phase: Phase?) -> Bool {
  (phase is some(:needs_answer | :stalled)) == is_unanswered(db, group)
    and (phase is some(:stalled)) == is_stalled(db, group)
}

// Whether a request is open with no offer of a server that's in service.
spec fn is_unanswered(db: State, group: Group) -> Bool {
  group.request?.stage is some(:waiting | :failed(_))
    or (offer_in(group) is some(offer) and db.servers.row(offer.server_id)?.is_retired != false)
}

// Whether it's unanswered, and another server is in service, but none has the figures for an offer.
spec fn is_stalled(db: State, group: Group) -> Bool {
  is_unanswered(db, group)
    and (any id: Text {
      id != group.home_id and db.servers.row(id)?.is_retired == false
    })
    and every id: Text { id == group.home_id or not can_compare(db, group, id) }
}

// Whether the group has an offer that can be compared, and everyone whom it slows has agreed.
pub spec fn can_go_ahead(db: State, group: Group) -> Bool {
  offer_in(group) is some(offer)
    and can_compare(db, group, offer.server_id)
    and every id, _ in group.members {
      offer.agreed.has(id) or not is_slowed(group, id, offer.server_id)
    }
}

pub spec fn slows_disabled(accounts: Members, group: Group) -> Bool {
  offer_in(group) is some(offer) and any id, _ in group.members {
    is_slowed(group, id, offer.server_id) and accounts.get(id)?.disabled == true
  }
}

pub spec fn offer_in(group: Group) -> Offer? {
  if group.request?.stage is some(:offered(offer)) { offer } else { none }
}

pub spec fn offer_to(db: State, group_id: Str) -> Offer? { offer_in(try db.groups.row(group_id)) }

pub spec fn is_accepted(db: State, group_id: Str) -> Bool {
  offer_to(db, group_id)?.acceptance is not none
}

pub spec fn is_moving(db: State, group_id: Str) -> Bool {
  offer_to(db, group_id)?.acceptance?.start is not none
}

// ## A member's figures

pub spec fn member_in(db: State, group_id: Str, user_id: Str) -> Member? {
  db.groups.row(group_id)?.members.get(user_id)
}

pub spec fn figure(db: State, group_id: Str, user_id: Str, server_id: Str) -> Delay? {
  member_in(db, group_id, user_id)?.delays.get(server_id)
}

pub spec fn is_on_form(db: State, group_id: Str, server_id: Str) -> Bool {
  db.groups.row(group_id) is some(group) and is_compared(db, group, server_id)
}

// Whether a sheet has a member's place, and their figure or blank for each server that's compared.
pub spec fn shows_entry(db: State, group: Group, user_id: Str, sheet: Sheet) -> Bool {
  group.members.get(user_id) is some(member)
    and sheet.place == member.place
    and (every it in sheet.figures {
      is_compared(db, group, it.server_id) and it.delay == member.delays.get(it.server_id)
    })
    and (every id: Text {
      if is_compared(db, group, id) {
        any it in sheet.figures { it.server_id == id }
      }
    })
    and sheet.figures.all_distinct(it => it.server_id)
}

pub spec fn is_sheet(db: State, group_id: Str, user_id: Str, sheet: Sheet) -> Bool {
  db.groups.row(group_id) is some(group) and shows_entry(db, group, user_id, sheet)
}

// Whether everyone else's entry is as it was, and so is the whole group if the user isn't in it.
pub spec fn spares_others(before: State, after: State, user_id: Str, group_id: Str) -> Bool {
  (is_member(before, user_id, group_id)
      or after.groups.row(group_id) == before.groups.row(group_id))
    and every id: Text {
      id == user_id or member_in(after, group_id, id) == member_in(before, group_id, id)
    }
}

// Whether a member has the place that they had, and a figure wherever they had one.
pub spec fn loses_nothing(before: State, after: State, user_id: Str, group_id: Str) -> Bool {
  member_in(after, group_id, user_id)?.place == member_in(before, group_id, user_id)?.place
    and every id: Text {
      figure(before, group_id, user_id, id) is none
        or figure(after, group_id, user_id, id) is not none
    }
}

// Whether a member's figures in one group have been copied to another, for just the servers that
// are on both forms, unless its move is under way.
pub spec fn has_copies(
  before: State,
  after: State,
  user_id: Str,
  from_id: Str,
  to_id: Str,
) -> Bool {
  every id: Text {
    original = figure(after, from_id, user_id, id)
    is_copied = original is not none
      and is_member(before, user_id, to_id)
      and not is_moving(before, to_id)
      and is_on_form(before, from_id, id)
      and is_on_form(before, to_id, id)
    figure(after, to_id, user_id, id)
      == if is_copied { original } else { figure(before, to_id, user_id, id) }
  }
}

// ## What a screen showed

// Whether these are the group's request, offer, round, members and figures, as they are now.
pub spec fn are_terms(group: Group, terms: Terms) -> Bool {
  terms.step.request_id == group.request?.id
    and terms.step.offer_id == offer_in(group)?.id
    and terms.round == offer_in(group)?.round
    and terms.step.is_open == (group.request?.stage is some(:waiting | :offered(_) | :failed(_)))
    and every id: Text { terms.figures.get(id) == group.members.get(id)?.delays }
}

pub spec fn is_up_to_date(db: State, terms: Terms) -> Bool {
  db.groups.row(terms.step.group_id) is some(group) and are_terms(group, terms)
}

pub spec fn is_handover(group: Group, handover: Handover) -> Bool {
  handover.acceptances == group.acceptances
    and handover.is_accepted == (offer_in(group)?.acceptance is not none)
    and handover.is_moving == (offer_in(group)?.acceptance?.start is not none)
}

// Whether an engineer is outside the group, and its request is open and just as they saw it.
pub spec fn may_act_on(db: State, engineer_id: Str, seen: DeskTerms) -> Bool {
  db.groups.row(seen.terms.step.group_id) is some(group)
    and not group.members.has(engineer_id)
    and seen.terms.step.is_open
    and are_terms(group, seen.terms)
    and is_handover(group, seen.handover)
}

// Whether a group is on this server, and this member has confirmed it.
pub spec fn has_confirmed(db: State, user_id: Str, group_id: Str, server_id: Str) -> Bool {
  db.groups.row(group_id) is some(group)
    and group.home_id == server_id
    and group.members.has(user_id)
    and not is_unconfirmed(group, user_id)
}

spec fn is_unconfirmed(group: Group, member_id: Str) -> Bool {
  group.correction?.unconfirmed.has(member_id) == true
}

// ## The desk

pub spec fn is_ticket(db: State, group: Group, ticket: Ticket) -> Bool {
  has_worst_now = if ticket.worst_now is some(worst) {
    is_measured(group, group.home_id) and worst == worst_on(group, group.home_id)
  } else {
    not is_measured(group, group.home_id)
  }

  has_fairest = if ticket.fairest is some(fairest) {
    any id: Text {
      is_fairest(db, group, id)
        and db.servers.row(id)?.name == fairest.server
        and fairest.delay == worst_on(group, id)
    }
  } else {
    every id: Text { not is_ranked(db, group, id) }
  }

  has_worst_now
    and has_fairest
    and shows_move(db, group, ticket.status)
    and shows_need(db, group, ticket.phase)
}

// No ranked server has a lower worst delay, or the same one and a narrower gap.
pub spec fn is_fairest(db: State, group: Group, server_id: Str) -> Bool {
  (worst, best) = (worst_on(group, server_id), best_on(group, server_id))
  is_ranked(db, group, server_id) and every other: Text {
    if is_ranked(db, group, other) {
      worst_on(group, other) > worst
        or (worst_on(group, other) == worst and best_on(group, other) <= best)
    }
  }
}

pub spec fn is_move(db: State, now: Moment, move: Move) -> Bool {
  db.groups.row(move.id) is some(group)
    and offer_in(group) is some(offer)
    and offer.acceptance is some(accepted)
    and move.group == group.name
    and move.size == group.members.size
    and db.servers.row(group.home_id)?.name == move.route.from
    and db.servers.row(offer.server_id)?.name == move.route.to
    and db.servers.row(offer.server_id)?.is_retired == move.is_retired
    and move.accepted_at == accepted.at
    and is_act(db, accepted.start?.engineer_id, accepted.start?.at, move.started)
    and move.is_overdue == (accepted.start is some(start) and now - start.at > 1h)
}

pub spec fn may_precede(first: Move, second: Move) -> Bool {
  match (first.started, second.started) {
    (some(one), some(other)) => one.at <= other.at
    (some(_), none) => true
    (none, some(_)) => false
    (none, none) => first.accepted_at <= second.accepted_at
  }
}

// ## Who may look

pub spec fn is_member(db: State, user_id: Str, group_id: Str) -> Bool {
  db.groups.row(group_id) is some(group) and group.members.has(user_id)
}

pub spec fn has_open_request(db: State, group_id: Str) -> Bool {
  db.groups.row(group_id)?.request?.stage is some(:waiting | :offered(_) | :failed(_))
}

pub spec fn has_asked(db: State, group_id: Str) -> Bool {
  db.groups.row(group_id) is some(group) and group.request is not none
}
