// A disabled player can't take their agreement back, so a move that slows them has to wait. Only
// engineers are told who is disabled, so none of this goes in a group's report.
import calls
import server/backend { Staff }
import server/members { Members }
import ./access
import ./group { Group }
import ./moves
import ./progress
import ./state { database, State }
import ./truth

pub fn check_none_is_slowed(db: State, accounts: Members, of: Group) {
  claim fails == truth.slows_disabled(accounts, of)

  if why_not_start(db, accounts, of) is some(reason) { fail calls.invalid(reason) }
}

fn why_not_start(db: State, accounts: Members, of: Group) -> Text? {
  claim (result is not none) == truth.slows_disabled(accounts, of)

  ids = of.members
    .filter((id, _) => moves.is_slowed_by_offer(of, id) and accounts.get(id)?.disabled == true)
    .keys()
  if ids.is_empty() { return none }
  verb = if ids.size == 1 { "is" } else { "are" }
  "The move can't start while {progress.names(db, ids)} {verb} disabled."
}

pub data Holdup { key group_id: Text, reason: Text }

// The accepted moves that can't start.
export query holdups(engineer: Staff) -> List<Holdup> {
  (db, accounts) = (database.state(), database.members())
  access.accepted_groups(db, engineer).filter_map(((group_id, accepted)) => {
    if accepted.is_moving() { return none }
    Holdup { group_id, reason: try why_not_start(db, accounts, accepted) }
  })
}
