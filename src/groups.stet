// Starting a group, looking at one's own, the captain's settings, and confirming its server.
import calls { Edit, Seen }
import server/backend { Tx, User }
import ./access
import ./group { Group, Member }
import ./history
import ./report { Report }
import ./servers
import ./state { State }
import ./truth

pub type GroupName = group.GroupName
pub type Place = group.Place

const max_groups_per_player = 20

export query mine(user: User, db: State) -> List<Report> {
  claim succeeds and every report in result { truth.is_member(db, user.id, report.id) }
  claim succeeds and every id: Text {
    if truth.is_member(db, user.id, id) {
      any report in result { report.id == id }
    }
  }

  claim succeeds and every report in result {
    db.groups.row(report.id) is some(saved) and truth.is_report(db, saved, report)
  }

  access.own_groups(db, user).map(((id, saved)) => Report(db, user.id, id, saved))
}

export query show(user: User, db: State, id: Text) -> Report {
  claim succeeds == truth.is_member(db, user.id, id)
  claim if succeeds {
    db.groups.row(id) is some(saved) and truth.is_report(db, saved, result)
  }

  Report(db, user.id, id, access.own_group(db, user, id))
}

export mutation start(
  user: User,
  edit db: State,
  edit tx: Tx,
  name: GroupName,
  home_id: Text,
  place: Place,
) -> Text {
  check_has_room_for_group(db, user)
  servers.check_in_service(db, home_id)
  var members = Map<Text, Member>()
  members[user.id] = Member { place }
  id = tx.new_id()
  started = Group { name, captain_id: user.id, home_id, invite_code: tx.new_id(), members }
  db.groups.insert(id, started)
  history.record(edit db, edit tx, id, :started)

  id
}

pub data Settings { name: GroupName, home_id: Text }

export mutation update(
  user: User,
  edit db: State,
  edit tx: Tx,
  id: Text,
  change: Edit<Settings>,
) -> Settings {
  var changed = access.captained_group(db, user, id)
  settings = change.over(Settings { name: changed.name, home_id: changed.home_id })
  changed.name = settings.name
  if settings.home_id == changed.home_id {
    db.groups.put(id, changed)
    return settings
  }

  if changed.has_open_request() {
    fail calls.invalid(
      "While a request is open, only an engineer's offer changes the group's server."
    )
  }

  servers.check_in_service(db, settings.home_id)
  changed.correct_home(settings.home_id)
  history.save(edit db, edit tx, id, changed, :corrected_home(settings.home_id))
  settings
}

// `home_id` is the server that was on the member's screen.
export mutation confirm(user: User, edit db: State, edit tx: Tx, id: Text, home_id: Seen<Text>) {
  claim succeeds
    == (truth.is_member(old db, user.id, id) and (old db).groups.row(id)?.home_id == home_id.value)
  claim if succeeds { truth.has_confirmed(db, user.id, id, home_id.value) }

  var changed = access.own_group(db, user, id)
  home_id.check_unchanged(changed.home_id)
  changed.confirm_home(user.id)
  history.save(edit db, edit tx, id, changed, :confirmed_home(home_id.value))
}

pub fn check_has_room_for_group(db: State, user: User) {
  if db.groups.count_by(it => it.member, user.id) >= max_groups_per_player {
    fail calls.invalid("You're in {max_groups_per_player} groups already. Leave one first.")
  }
}
