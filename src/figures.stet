// A member's own figures. Nothing here takes a user's id, so there's no way to name someone else.
import calls { Edit }
import server/backend { Tx, User }
import ./access
import ./event { FigureChange }
import ./group { Delay, Group, Member, Place }
import ./history
import ./servers
import ./state { State }
import ./truth

pub data Figure { key server_id: Text, server_name: Text, delay: Delay? }

// The form that a member fills in, with a row for each server that the group can compare.
pub data Sheet { place: Place, figures: List<Figure> }

export query mine(user: User, db: State, id: Text) -> Sheet {
  claim succeeds == truth.is_member(db, user.id, id)

  sheet_of(db, access.own_group(db, user, id), user.id)
}

export mutation save(
  user: User,
  edit db: State,
  edit tx: Tx,
  id: Text,
  change: Edit<Sheet>,
) -> Sheet {
  var changed = access.own_group(db, user, id)
  saved = sheet_of(db, changed, user.id)
  typed = change.over(saved)
  if typed.figures.map(it => it.server_id) != saved.figures.map(it => it.server_id) {
    fail calls.invalid("Those aren't the servers on the list. Reload the page, and try again.")
  }

  member = filled_in(changed.members[user.id], typed)
  has_same_figures = member.delays == changed.members[user.id].delays
  if not has_same_figures { changed.check_is_not_moving() }
  changed.update_member(user.id, member)
  if has_same_figures {
    db.groups.put(id, changed)
  } else {
    history.save(edit db, edit tx, id, changed, :changed_figures(differences(saved, typed)))
  }

  sheet_of(db, changed, user.id)
}

// The two sheets list the same servers, in the same order.
fn differences(saved: Sheet, typed: Sheet) -> List<FigureChange> {
  var changes = List<FigureChange>()
  for i, figure in saved.figures {
    to = typed.figures[i].delay
    if to != figure.delay {
      changes.push(FigureChange { server_id: figure.server_id, from: figure.delay, to })
    }
  }

  changes
}

fn sheet_of(db: State, of: Group, member_id: Str) -> Sheet {
  member = of.members[member_id]
  figures = servers.compared_by(db, of).map(server => {
    Figure { server_id: server.id, server_name: server.name, delay: member.delays.get(server.id) }
  })

  Sheet { place: member.place, figures }
}

// A figure for a retired server isn't on the sheet, and is kept in case the server comes back.
fn filled_in(member: Member, sheet: Sheet) -> Member {
  var delays = copy member.delays
  for figure in sheet.figures {
    match figure.delay {
      some(delay) => delays[figure.server_id] = delay
      none => _ = delays.swap_remove(figure.server_id)
    }
  }

  Member { place: sheet.place, delays }
}
