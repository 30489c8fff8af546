// Where a group stands, from one member's side, and what has to happen next.
import ../../src/progress { Proposal, Slowed }
import ../../src/report { Report }

// `step` is how many of the four steps to a move are done.
pub table Situation  | label: Str                 | tone: Literal | step: Int {
  needs_my_figures   | "Your figures are needed"  | "warning"     | 0
  needs_figures      | "Waiting for figures"      | ""            | 0
  ready_to_ask       | "Ready to ask"             | ""            | 1
  with_engineers     | "With the engineers"       | "primary"     | 2
  needs_my_agreement | "Your agreement is needed" | "warning"     | 3
  offer_made         | "Offer made"               | "primary"     | 3
}

pub fn Situation.new(group: Report) -> Situation {
  if group.progress?.status is some(:waiting) { return :with_engineers }
  if offer_in(group) is some(offer) { return during_offer(group, offer) }
  if group.may.ask { return :ready_to_ask }
  has_blanks = group.players.any(player => {
    player.is_me and group.servers.any(server => not player.delays.has(server.id))
  })

  if has_blanks { :needs_my_figures } else { :needs_figures }
}

fn during_offer(group: Report, offer: Proposal) -> Situation {
  if my_slowdown(group, offer) is some(mine) and mine.consent is not :agreed {
    :needs_my_agreement
  } else {
    :offer_made
  }
}

// Returns none if the offer wouldn't slow down whoever is looking at it.
pub fn my_slowdown(group: Report, offer: Proposal) -> Slowed? {
  me = try group.players.first_where(player => player.is_me)
  offer.slowed.first_where(slowed => slowed.player_id == me.id)
}

pub fn offer_in(group: Report) -> Proposal? {
  if group.progress?.status is some(:offered(offer)) { offer } else { none }
}
