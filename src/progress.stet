// How far a group's request has got, as the page shows it.
import ./account
import ./group { Delay, Group }
import ./request { Stage }
import ./state { State }

pub data Progress { asker: Text, complaint: Text, asked_at: Moment, status: Status }

pub type Status = waiting | declined(Reply) | withdrawn

// What an engineer wrote, and their name.
pub data Reply { engineer: Text, text: Text }

// Returns none if the group has never asked.
pub fn of_group(db: State, of: Group) -> Progress? {
  latest = try of.request
  Progress {
    asker: account.name_of(db, latest.asker_id),
    complaint: latest.complaint,
    asked_at: latest.asked_at,
    status: status(db, latest.stage),
  }
}

fn status(db: State, stage: Stage) -> Status {
  match stage {
    :waiting => :waiting
    :declined(refusal) =>
      :declined(Reply { engineer: account.name_of(db, refusal.engineer_id), text: refusal.reason })
    :withdrawn => :withdrawn
  }
}

// A screen may be out of date, so a button sends back the step that it was drawn for.
pub data Step { group_id: Text, request_id: Text?, is_open: Bool }

pub fn Step.new(group_id: Str, of: Group) -> Step {
  Step { group_id, request_id: of.request?.id, is_open: of.has_open_request() }
}

// A decision that rests on the figures sends those back too, by member and then by server.
pub data Terms { step: Step, figures: Map<Text, Map<Text, Delay>> }

pub fn Terms.new(group_id: Str, of: Group) -> Terms {
  figures = Map.of_pairs(of.members.map((id, member) => (id, member.delays)))
  Terms { step: Step(group_id, of), figures }
}
