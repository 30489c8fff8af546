// How far a group's request has got, as the page shows it.
import calls { Seen }
import ../share/wording
import ./account
import ./group { Delay, Group }
import ./moves
import ./request { Offer, Stage }
import ./servers { ListedServer }
import ./state { State }
import ./truth

pub data Progress { asker: Text, complaint: Text, asked_at: Moment, phase: Phase, status: Status }

// Where a request stands. It's worked out here alone, and every screen goes by it.
pub type Phase =
  | needs_answer  // It's open, with no offer of a server that's in service.
  | stalled       // It would need an answer, but missing figures leave nothing to offer.
  | offer_needs_figures
  | offer_needs_agreement
  | offer_needs_acceptance
  | accepted
  | moving
  | moved
  | declined
  | withdrawn

// What there is to show of the request, such as its offer or why it was declined.
pub type Status =
  | waiting
  | offered(Proposal)
  | failed(Setback)
  | moved(Route)
  | declined(Reply)
  | withdrawn

// The name of the server that a move failed to reach, and the engineer's reason.
pub data Setback { server: Text, reply: Reply }

// The names of a move's two servers. After one, the group may have corrected where it is.
pub data Route { from: Text, to: Text }

pub data Proposal {
  server: ListedServer,
  reply: Reply,
  slowed: List<Slowed>,
  outlook: Text,  // a sentence that says what it's waiting for
  accepted: Act?,
  started: Act?,
}

// The name of whoever took a step, and when they did.
pub data Act { by: Text, at: Moment }

// Someone whose delay an offer would raise, and by how many milliseconds.
pub data Slowed { key player_id: Text, name: Text, added: Int, consent: Consent }

pub type Consent = not_given | agreed | lapsed

// What an engineer wrote, and their name.
pub data Reply { engineer: Text, text: Text }

// Returns none if the group has never asked.
pub fn of_group(db: State, of: Group, compared: [ListedServer]) -> Progress? {
  proved require truth.are_compared(db, of, compared)
  claim (result is none) == (of.request is none)
  claim truth.shows_offer(db, of, result?.status)
  claim truth.shows_move(db, of, result?.status)
  claim truth.shows_failure(db, of, result?.status)
  claim truth.shows_need(db, of, result?.phase)

  latest = try of.request
  Progress {
    asker: account.name_of(db, latest.asker_id),
    complaint: latest.complaint,
    asked_at: latest.asked_at,
    phase: phase(db, of, latest.stage, compared),
    status: status(db, of, latest.stage),
  }
}

fn phase(db: State, of: Group, stage: Stage, compared: [ListedServer]) -> Phase {
  match stage {
    :offered(offer) if servers.is_in_service(db, offer.server_id) => offer_phase(of, offer)
    :waiting | :offered(_) | :failed(_) => if lacks_figures_for_offer(of, compared) {
      :stalled
    } else {
      :needs_answer
    }
    :moved(_, _) => :moved
    :declined(_) => :declined
    :withdrawn => :withdrawn
  }
}

fn offer_phase(of: Group, offer: Offer) -> Phase {
  if offer.acceptance is some(accepted) {
    return if accepted.start is none { :accepted } else { :moving }
  }

  match moves.obstacle(of, offer) {
    some(:figures(_)) => :offer_needs_figures
    some(:agreement(_)) => :offer_needs_agreement
    none => :offer_needs_acceptance
  }
}

// If no other server is in service, more figures wouldn't help.
fn lacks_figures_for_offer(of: Group, compared: [ListedServer]) -> Bool {
  compared.any(server => server.id != of.home_id)
    and compared.all(server => server.id == of.home_id or not moves.can_compare(of, server.id))
}

fn status(db: State, of: Group, stage: Stage) -> Status {
  match stage {
    :waiting => :waiting
    :offered(offer) => :offered(proposal(db, of, offer))
    :failed(failed) => :failed(Setback {
      server: servers.named(db, failed.server_id).name,
      reply: Reply(db, failed.engineer_id, failed.reason),
    })
    :moved(from_id, to_id) => :moved(Route(db, from_id, to_id))
    :declined(refusal) => :declined(Reply(db, refusal.engineer_id, refusal.reason))
    :withdrawn => :withdrawn
  }
}

pub fn Route.new(db: State, from_id: Str, to_id: Str) -> Route {
  Route { from: servers.named(db, from_id).name, to: servers.named(db, to_id).name }
}

fn Reply.new(db: State, engineer_id: Str, text: Str) -> Reply {
  Reply { engineer: account.name_of(db, engineer_id), text }
}

pub fn Act.new(db: State, user_id: Str, at: Moment) -> Act {
  Act { by: account.name_of(db, user_id), at }
}

fn proposal(db: State, of: Group, offer: Offer) -> Proposal {
  Proposal {
    server: servers.named(db, offer.server_id),
    reply: Reply(db, offer.engineer_id, offer.remark),
    slowed: of.members.filter_map((id, member) => Slowed {
      player_id: id,
      name: account.name_of(db, id),
      added: try moves.slowdown(of, member, offer.server_id),
      consent: consent(offer, id),
    }),
    outlook: outlook(db, of, offer),
    accepted: offer.acceptance.map(it => Act(db, it.member_id, it.at)),
    started: (offer.acceptance?.start).map(it => Act(db, it.engineer_id, it.at)),
  }
}

fn outlook(db: State, of: Group, offer: Offer) -> Text {
  (from, to) = (servers.named(db, of.home_id).name, servers.named(db, offer.server_id).name)
  if not servers.is_in_service(db, offer.server_id) {
    return "{to} has been retired, so it takes another offer."
  }

  match moves.obstacle(of, offer) {
    some(:figures(ids)) => "It needs figures for both {from} and {to} from {names(db, ids)}."
    some(:agreement(ids)) => {
      verb = if ids.size == 1 { "has" } else { "have" }
      "It can go ahead once {names(db, ids)} {verb} agreed."
    }
    none if of.is_moving() =>
      "It can't be stopped halfway, so the figures and members are held still until it ends."
    none if offer.acceptance is not none =>
      "It's waiting for an engineer to make the move in the game."
    none if offer.agreed.is_empty() => "It slows nobody down."
    none => "Everyone whom it slows down has agreed."
  }
}

// Returns the open offer, if its server is in service and everyone whom it slows has agreed.
pub fn offer_to_go_ahead(db: State, of: Group) -> Offer {
  claim succeeds == truth.can_go_ahead(db, of)

  offer = of.open_offer()
  if not servers.is_in_service(db, offer.server_id) or moves.obstacle(of, offer) is not none {
    fail calls.invalid(outlook(db, of, offer))
  }

  offer
}

pub fn names(db: State, ids: [Text]) -> Text {
  wording.names(ids.map(id => account.name_of(db, id)))
}

fn consent(offer: Offer, member_id: Str) -> Consent {
  if offer.agreed.has(member_id) { return :agreed }
  if offer.lapsed.has(member_id) { :lapsed } else { :not_given }
}

// A screen may be out of date, so a button sends back the step that it was drawn for.
pub data Step { group_id: Text, request_id: Text?, offer_id: Text?, is_open: Bool }

pub fn Step.new(group_id: Str, of: Group) -> Step {
  Step {
    group_id,
    request_id: of.request?.id,
    offer_id: of.offer()?.id,
    is_open: of.has_open_request(),
  }
}

// A decision that rests on the figures sends those back too, by member and then by server.
pub data Terms { step: Step, round: Int?, figures: Map<Text, Map<Text, Delay>> }

pub fn Terms.new(group_id: Str, of: Group) -> Terms {
  claim result.step.group_id == group_id and truth.are_terms(of, result)

  figures = Map.of_pairs(of.members.map((id, member) => (id, member.delays)))
  Terms { step: Step(group_id, of), round: of.offer()?.round, figures }
}

pub fn check_terms(seen: Seen<Terms>, of: Group) {
  claim succeeds == truth.are_terms(of, seen.value)

  seen.check_unchanged(Terms(seen.value.step.group_id, of))
}

// An engineer's press also sends back how far the move had got. A member's doesn't, since it isn't
// made wrong by someone else's accepting first.
pub data DeskTerms { terms: Terms, handover: Handover }
pub data Handover { acceptances: Int, is_accepted: Bool, is_moving: Bool }

pub fn Handover.new(of: Group) -> Handover {
  Handover {
    acceptances: of.acceptances,
    is_accepted: of.acceptance() is not none,
    is_moving: of.is_moving(),
  }
}

pub fn check_desk_terms(seen: Seen<DeskTerms>, of: Group) {
  claim succeeds
    == (truth.are_terms(of, seen.value.terms) and truth.is_handover(of, seen.value.handover))

  seen.check_unchanged(DeskTerms {
    terms: Terms(seen.value.terms.step.group_id, of),
    handover: Handover(of),
  })
}
