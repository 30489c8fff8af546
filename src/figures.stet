// A member's own figures. Nothing here takes a user's id, so there's no way to name someone else.
import calls { Edit, LateEdit }
import server/backend { Tx, User }
import ./access
import ./event { FigureChange }
import ./group { Delay, Group, Member, Place }
import ./history
import ./servers
import ./state { State }
import ./truth

pub data Figure { key server_id: Text, server_name: Text, delay: Delay? }

// The form that a member fills in, with a row for each server that the group can compare.
pub data Sheet { place: Place, figures: List<Figure> }

export query mine(user: User, db: State, id: Text) -> Sheet {
  claim succeeds == truth.is_member(db, user.id, id)

  sheet_of(db, access.own_group(db, user, id), user.id)
}

export mutation save(
  user: User,
  edit db: State,
  edit tx: Tx,
  id: Text,
  change: Edit<Sheet>,
) -> Sheet {
  var changed = access.own_group(db, user, id)
  saved = sheet_of(db, changed, user.id)
  typed = change.over(saved)
  if typed.figures.map(it => it.server_id) != saved.figures.map(it => it.server_id) {
    fail calls.invalid("Those aren't the servers on the list. Reload the page, and try again.")
  }

  member = filled_in(changed.members[user.id], typed)
  has_same_figures = member.delays == changed.members[user.id].delays
  if not has_same_figures { changed.check_is_not_moving() }
  changed.update_member(user.id, member)
  if has_same_figures {
    db.groups.put(id, changed)
  } else {
    history.save(edit db, edit tx, id, changed, :changed_figures(differences(saved, typed)))
  }

  sheet_of(db, changed, user.id)
}

// The names of the groups in which a figure changed, and of those in which one would have if their
// move weren't under way. The oldest group comes first.
pub data Receipt { changed: List<Text> = [], held_still: List<Text> = [] }

// Saves the form, and copies its figures to the member's other groups. A mutation that takes an
// Edit can only reply with the saved value, so this takes a LateEdit, and checks it in the same
// way.
export mutation save_to_all(
  user: User,
  edit db: State,
  edit tx: Tx,
  id: Text,
  change: LateEdit<Sheet>,
) -> Receipt {
  saved = save(user, edit db, edit tx, id, Edit.of(change.was, change.now))
  delays = Map.of(saved.figures, figure => (figure.server_id, figure.delay))
  var receipt = Receipt {}
  for (group_id, own) in access.own_groups(db, user) {
    if group_id == id {
      if saved.figures != change.was.figures { receipt.changed.push(own.name) }
      continue
    }

    earlier = sheet_of(db, own, user.id)
    copied = with_copies(earlier, delays)
    if copied == earlier { continue }
    if own.is_moving() {
      receipt.held_still.push(own.name)
    } else {
      _ = save(user, edit db, edit tx, group_id, Edit.of(earlier, copied))
      receipt.changed.push(own.name)
    }
  }

  receipt
}

// The sheet keeps its place, its servers, and any figure that's blank or missing in `delays`.
fn with_copies(sheet: Sheet, delays: Map<Text, Delay?>) -> Sheet {
  figures = sheet.figures.map(figure => {
    some(some(delay)) = delays.get(figure.server_id) else return figure
    Figure { ..figure, delay }
  })

  Sheet { place: sheet.place, figures }
}

// The two sheets list the same servers, in the same order.
fn differences(saved: Sheet, typed: Sheet) -> List<FigureChange> {
  var changes = List<FigureChange>()
  for i, figure in saved.figures {
    to = typed.figures[i].delay
    if to != figure.delay {
      changes.push(FigureChange { server_id: figure.server_id, from: figure.delay, to })
    }
  }

  changes
}

fn sheet_of(db: State, of: Group, member_id: Str) -> Sheet {
  member = of.members[member_id]
  figures = servers.compared_by(db, of).map(server => {
    Figure { server_id: server.id, server_name: server.name, delay: member.delays.get(server.id) }
  })

  Sheet { place: member.place, figures }
}

// A figure for a retired server isn't on the sheet, and is kept in case the server comes back.
fn filled_in(member: Member, sheet: Sheet) -> Member {
  var delays = copy member.delays
  for figure in sheet.figures {
    match figure.delay {
      some(delay) => delays[figure.server_id] = delay
      none => _ = delays.swap_remove(figure.server_id)
    }
  }

  Member { place: sheet.place, delays }
}
