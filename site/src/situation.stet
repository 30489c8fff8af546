// Where a group stands, from one member's side, and what has to happen next.
import ../../src/report { Report }

// `step` is how many of the four steps to a move are done.
pub table Situation | label: Str                | tone: Literal | step: Int {
  needs_my_figures  | "Your figures are needed" | "warning"     | 0
  needs_figures     | "Waiting for figures"     | ""            | 0
  ready_to_ask      | "Ready to ask"            | ""            | 1
  with_engineers    | "With the engineers"      | "primary"     | 2
}

pub fn Situation.new(group: Report) -> Situation {
  if group.progress?.status is some(:waiting) { return :with_engineers }
  if group.may.ask { return :ready_to_ask }
  has_blanks = group.players.any(player => {
    player.is_me and group.servers.any(server => not player.delays.has(server.id))
  })

  if has_blanks { :needs_my_figures } else { :needs_figures }
}
