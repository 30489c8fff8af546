// Where a group stands, from one member's side, and what has to happen next.
import ../../src/progress { Proposal }
import ../../src/report { Report }

// `step` is how many of the four steps to a move are done.
pub table Situation | label: Str                | tone: Literal | step: Int {
  needs_my_figures  | "Your figures are needed" | "warning"     | 0
  needs_figures     | "Waiting for figures"     | ""            | 0
  ready_to_ask      | "Ready to ask"            | ""            | 1
  with_engineers    | "With the engineers"      | "primary"     | 2
  offer_made        | "Offer made"              | "primary"     | 3
}

pub fn Situation.new(group: Report) -> Situation {
  if group.progress?.status is some(:waiting) { return :with_engineers }
  if offer_in(group) is not none { return :offer_made }
  if group.may.ask { return :ready_to_ask }
  has_blanks = group.players.any(player => {
    player.is_me and group.servers.any(server => not player.delays.has(server.id))
  })

  if has_blanks { :needs_my_figures } else { :needs_figures }
}

pub fn offer_in(group: Report) -> Proposal? {
  if group.progress?.status is some(:offered(offer)) { offer } else { none }
}
