// Where a group stands, from one member's side, and what has to happen next.
import ../../src/progress { Proposal, Slowed }
import ../../src/report { Report }
import ../../src/servers { ListedServer }
import ./words

pub table Situation     | label: Str                    | tone: Literal {
  needs_my_confirmation | "Your confirmation is needed" | "warning"
  needs_confirmation    | "Waiting for confirmation"    | ""
  needs_my_figures      | "Your figures are needed"     | "warning"
  needs_figures         | "Waiting for figures"         | ""
  ready_to_ask          | "Ready to ask"                | ""
  with_engineers        | "With the engineers"          | "primary"
  needs_my_agreement    | "Your agreement is needed"    | "warning"
  needs_agreement       | "Waiting for agreement"       | "primary"
  ready_to_move         | "Ready to move"               | "success"
  accepted              | "Waiting for an engineer"     | "primary"
  moving                | "Move under way"              | "primary"
  moved                 | "Moved"                       | "success"
}

pub fn Situation.new(group: Report) -> Situation {
  match group.progress?.phase {
    some(:needs_answer) => :with_engineers
    some(:stalled) => missing_figures(group, group.servers)
    some(:offer_needs_figures) => {
      offer = offer_in(group) else never
      missing_figures(group, [copy group.home, copy offer.server])
    }
    some(:offer_needs_agreement) if awaits_my_agreement(group) => :needs_my_agreement
    some(:offer_needs_agreement) => :needs_agreement
    some(:offer_needs_acceptance) => :ready_to_move
    some(:accepted) => :accepted
    some(:moving) => :moving
    some(:moved) if group.may.ask => :moved
    none | some(:moved | :declined | :withdrawn) => before_asking(group)
  }
}

fn before_asking(group: Report) -> Situation {
  if group.may.ask { return :ready_to_ask }
  if group.correction is not none { return during_correction(group) }
  missing_figures(group, group.servers)
}

fn during_correction(group: Report) -> Situation {
  if group.players.any(player => player.is_me and not player.has_confirmed) {
    return :needs_my_confirmation
  }

  lacks_my_figures =
    words.advice(group) is none and missing_figures(group, group.servers) is :needs_my_figures
  if lacks_my_figures { :needs_my_figures } else { :needs_confirmation }
}

fn missing_figures(group: Report, wanted: [ListedServer]) -> Situation {
  are_mine = group.players.any(player => {
    player.is_me and wanted.any(server => not player.delays.has(server.id))
  })

  if are_mine { :needs_my_figures } else { :needs_figures }
}

fn awaits_my_agreement(group: Report) -> Bool {
  offer_in(group) is some(offer)
    and my_slowdown(group, offer)?.consent is some(:not_given | :lapsed)
}

// Returns none if the offer wouldn't slow down whoever is looking at it.
pub fn my_slowdown(group: Report, offer: Proposal) -> Slowed? {
  me = try group.players.first_where(player => player.is_me)
  offer.slowed.first_where(slowed => slowed.player_id == me.id)
}

pub fn offer_in(group: Report) -> Proposal? {
  if group.progress?.status is some(:offered(offer)) { offer } else { none }
}

// This is only drawn for someone whose figures are needed.
pub view FiguresLink(group: Report) {
  if Situation(group) is :needs_my_figures {
    <a class="button primary" href="/groups/{group.id}/figures">"Enter my figures"</a>
  }
}
