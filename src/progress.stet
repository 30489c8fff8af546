// How far a group's request has got, as the page shows it.
import ./account
import ./group { Group }
import ./request { Stage }
import ./state { State }

pub data Progress { asker: Text, complaint: Text, asked_at: Moment, status: Status }

pub type Status = waiting | withdrawn

// Returns none if the group has never asked.
pub fn of_group(db: State, of: Group) -> Progress? {
  latest = try of.request
  Progress {
    asker: account.name_of(db, latest.asker_id),
    complaint: latest.complaint,
    asked_at: latest.asked_at,
    status: status(latest.stage),
  }
}

fn status(stage: Stage) -> Status {
  match stage {
    :waiting => :waiting
    :withdrawn => :withdrawn
  }
}

// A screen may be out of date, so a button sends back the step that it was drawn for.
pub data Step { group_id: Text, request_id: Text?, is_open: Bool }

pub fn Step.new(group_id: Str, of: Group) -> Step {
  Step { group_id, request_id: of.request?.id, is_open: of.has_open_request() }
}
