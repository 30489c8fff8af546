// Where a group stands, from one member's side, and what has to happen next.
import ../../src/progress { Proposal, Slowed }
import ../../src/report { Report }
import ../../src/servers { ListedServer }
import ./words

pub table Situation     | label: Str                    | tone: Literal {
  needs_my_confirmation | "Your confirmation is needed" | "warning"
  needs_confirmation    | "Waiting for confirmation"    | ""
  needs_my_figures      | "Your figures are needed"     | "warning"
  needs_figures         | "Waiting for figures"         | ""
  ready_to_ask          | "Ready to ask"                | ""
  with_engineers        | "With the engineers"          | "primary"
  needs_my_agreement    | "Your agreement is needed"    | "warning"
  needs_agreement       | "Waiting for agreement"       | "primary"
  ready_to_move         | "Ready to move"               | "success"
  accepted              | "Waiting for an engineer"     | "primary"
  moving                | "Move under way"              | "primary"
  moved                 | "Moved"                       | "success"
}

pub fn Situation.new(group: Report) -> Situation {
  if is_stalled(group) { return missing_figures(group, group.servers) }
  match group.progress?.status {
    some(:waiting | :failed(_)) => :with_engineers
    some(:offered(offer)) => during_offer(group, offer)
    some(:moved(_)) if group.may.ask => :moved
    _ if group.may.ask => :ready_to_ask
    _ if group.correction is not none => during_correction(group)
    else => missing_figures(group, group.servers)
  }
}

fn during_correction(group: Report) -> Situation {
  if group.players.any(player => player.is_me and not player.has_confirmed) {
    return :needs_my_confirmation
  }

  lacks_my_figures =
    words.advice(group) is none and missing_figures(group, group.servers) is :needs_my_figures
  if lacks_my_figures { :needs_my_figures } else { :needs_confirmation }
}

fn during_offer(group: Report, offer: Proposal) -> Situation {
  match offer.outlook.awaits {
    :another_offer => :with_engineers
    :figures => missing_figures(group, [copy group.home, copy offer.server])
    :agreement if my_slowdown(group, offer)?.consent is some(:not_given | :lapsed) =>
      :needs_my_agreement
    :agreement => :needs_agreement
    :acceptance => :ready_to_move
    :start => :accepted
    :end => :moving
  }
}

fn missing_figures(group: Report, wanted: [ListedServer]) -> Situation {
  are_mine = group.players.any(player => {
    player.is_me and wanted.any(server => not player.delays.has(server.id))
  })

  if are_mine { :needs_my_figures } else { :needs_figures }
}

// Returns none if the offer wouldn't slow down whoever is looking at it.
pub fn my_slowdown(group: Report, offer: Proposal) -> Slowed? {
  me = try group.players.first_where(player => player.is_me)
  offer.slowed.first_where(slowed => slowed.player_id == me.id)
}

pub fn offer_in(group: Report) -> Proposal? {
  if group.progress?.status is some(:offered(offer)) { offer } else { none }
}

pub fn is_moving(group: Report) -> Bool { offer_in(group)?.started is not none }

pub fn is_stalled(group: Report) -> Bool { group.progress?.is_stalled == true }
