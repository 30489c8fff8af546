// A member's own figures. Nothing here takes a user's id, so there's no way to name someone else.
// The `proof` and `spec` lines never run, and what they refer to is in proofs/figures.stet.
part proofs/figures

import calls { Edit }
import server/backend { Tx, User }
import ./access
import ./event { FigureChange }
import ./group { Delay, Group, Member, Place }
import ./history
import ./receipts { Receipt }
import ./servers
import ./state { State }
import ./truth

pub data Figure { key server_id: Text, server_name: Text, delay: Delay? }

// The form that a member fills in, with a row for each server that the group can compare.
pub data Sheet { place: Place, figures: List<Figure> }

export query mine(user: User, db: State, id: Text) -> Sheet {
  claim succeeds == truth.is_member(db, user.id, id)

  sheet_of(db, access.own_group(db, user, id), user.id)
}

export mutation save(
  user: User,
  edit db: State,
  edit tx: Tx,
  id: Text,
  change: Edit<Sheet>,
) -> Sheet {
  write(user, edit db, edit tx, id, change.over(mine(user, db, id)))
}

// Saves a member's form in one group, and returns it as it was saved.
fn write(user: User, edit db: State, edit tx: Tx, id: Str, typed: Sheet) -> Sheet {
  // It edits my entry in this group, and nothing else.
  claim if succeeds { is_own_edit(old db, db, user.id, stamp_of(old tx), id) }
  claim if succeeds {
    every other_id: Text { other_id == id or is_untouched(old db, db, other_id) }
  }

  // It saves what was typed, and keeps my figures that aren't on the form.
  claim if succeeds {
    truth.is_sheet(db, id, user.id, result) and truth.is_sheet(db, id, user.id, typed)
  }

  claim if succeeds {
    every server_id: Text {
      truth.is_on_form(old db, id, server_id)
        or truth.figure(db, id, user.id, server_id) == truth.figure(old db, id, user.id, server_id)
    }
  }

  var changed = access.own_group(db, user, id)
  saved = sheet_of(db, changed, user.id)
  if typed.figures.map(it => it.server_id) != saved.figures.map(it => it.server_id) {
    fail calls.invalid("Those aren't the servers on the list. Reload the page, and try again.")
  }

  // So each server gets just one figure or blank.
  proof lists_same_servers(db, changed, user.id, saved, typed)
  has_new_figures = replace_entry(edit changed, user.id, filled_in(changed.members[user.id], typed))
  if has_new_figures {
    history.save(edit db, edit tx, id, changed, :changed_figures(differences(saved, typed)))
  } else {
    db.groups.put(id, changed)
  }

  sheet_of(db, changed, user.id)
}

// Returns whether a figure has changed, which is refused during a move.
fn replace_entry(edit of: Group, member_id: Str, take entry: Member) -> Bool {
  proved require of.members.has(member_id)
  claim if succeeds {
    identical(of.members.get(member_id), some(old entry)) and replaces_entry(old of, of, member_id)
  }

  // `history.save` only adds its line if the group differs.
  claim if succeeds {
    result != keeps_figures(old of, of) and (not result or of != old of)
  }

  has_new_figures = entry.delays != of.members[member_id].delays
  if has_new_figures { of.check_is_not_moving() }
  of.update_member(member_id, entry)
  has_new_figures
}

// Saves the form, and copies its figures to the member's other groups. The reply has to be the form
// as it was saved, so the page asks `receipts.of_press` which groups changed.
export mutation save_to_all(
  user: User,
  edit db: State,
  edit tx: Tx,
  id: Text,
  press_id: Int,
  change: Edit<Sheet>,
) -> Sheet {
  // Nobody's figures change but mine, and nothing changes in a group that I'm not in.
  claim if succeeds {
    every group_id: Text { truth.spares_others(old db, db, user.id, group_id) }
  }

  // No other group loses a figure of mine, or my place.
  claim if succeeds {
    every group_id: Text {
      group_id == id or truth.loses_nothing(old db, db, user.id, group_id)
    }
  }

  // The form is saved as it was typed, and copied.
  claim if succeeds {
    truth.is_sheet(db, id, user.id, change.over(mine(user, old db, id)))
  }

  claim if succeeds {
    every group_id: Text {
      group_id == id or truth.has_copies(old db, db, user.id, id, group_id)
    }
  }

  // A group gets one line if a figure has changed, and otherwise none.
  claim if succeeds {
    every group_id: Text { is_own_edit(old db, db, user.id, stamp_of(old tx), group_id) }
  }

  // Nobody's receipts change but mine.
  claim if succeeds {
    db.receipts.differs_only_at(old db.receipts, (old tx).user_id)
  }

  earlier = mine(user, db, id)
  saved = write(user, edit db, edit tx, id, change.over(earlier))
  delays = Map.of(saved.figures, figure => (figure.server_id, figure.delay))
  spec first = db
  receipt = copy_to_others(user, edit db, edit tx, id, delays, saved.figures != earlier.figures)

  // The rules compare the start with the end, so the two stages have to be joined up.
  proof copies_follow_form(old db, first, db, user.id, stamp_of(old tx), id, delays)
  receipts.keep(edit db, tx, press_id, receipt)
  saved
}

// Copies `delays` to each of the member's groups but `id`, which has been saved already. The
// receipt names that one in its place among the rest, if `has_changed`.
fn copy_to_others(
  user: User,
  edit db: State,
  edit tx: Tx,
  id: Str,
  delays: Map<Text, Delay?>,
  has_changed: Bool,
) -> Receipt {
  claim if succeeds {
    is_copied_to_others(old db, db, user.id, stamp_of(old tx), id, delays)
  }

  own_groups = access.own_groups(db, user)
  var receipt = Receipt {}
  for at, (group_id, own) in own_groups {
    // The groups so far have their copies, and the rest haven't been touched.
    invariant stamp_of(tx) == stamp_of(old tx)
    invariant every other_id: Text {
      if other_id != id and any it in own_groups[..at] { it.0 == other_id } {
        is_copied(old db, db, user.id, stamp_of(old tx), other_id, delays)
      } else {
        is_untouched(old db, db, other_id)
      }
    }

    if group_id == id {
      if has_changed { receipt.changed.push(own.name) }
      continue
    }

    spec so_far = db
    match copy_to(user, edit db, edit tx, group_id, delays) {
      :changed => receipt.changed.push(own.name)
      :held_still => receipt.held_still.push(own.name)
      :same => {}
    }

    // This group joins those that are done.
    proof one_more_copy(old db, so_far, db, user.id, stamp_of(old tx), group_id, delays)
  }

  receipt
}

type Copying = same | changed | held_still

// A group is held still while it moves. That's no reason to refuse the member's other groups.
fn copy_to(user: User, edit db: State, edit tx: Tx, id: Str, delays: Map<Text, Delay?>) -> Copying {
  claim if succeeds { is_copied(old db, db, user.id, stamp_of(old tx), id, delays) }
  claim if succeeds {
    every other_id: Text { other_id == id or is_untouched(old db, db, other_id) }
  }

  own = access.own_group(db, user, id)
  earlier = sheet_of(db, own, user.id)
  copied = with_copies(earlier, delays)
  if copied == earlier { return :same }
  if own.is_moving() { return :held_still }
  _ = write(user, edit db, edit tx, id, copied)
  :changed
}

// The sheet keeps its place, its servers, and any figure that's blank or missing in `delays`.
fn with_copies(sheet: Sheet, delays: Map<Text, Delay?>) -> Sheet {
  claim result.place == sheet.place and result.figures.size == sheet.figures.size
  claim every i, was in sheet.figures {
    result.figures[i].server_id == was.server_id
      and result.figures[i].delay
        == if delays.get(was.server_id) is some(some(delay)) { some(delay) } else { was.delay }
  }

  figures = sheet.figures.map(figure => {
    some(some(delay)) = delays.get(figure.server_id) else return figure
    Figure { ..figure, delay }
  })

  Sheet { place: sheet.place, figures }
}

// The two sheets list the same servers, in the same order.
fn differences(saved: Sheet, typed: Sheet) -> List<FigureChange> {
  var changes = List<FigureChange>()
  for i, figure in saved.figures {
    to = typed.figures[i].delay
    if to != figure.delay {
      changes.push(FigureChange { server_id: figure.server_id, from: figure.delay, to })
    }
  }

  changes
}

fn sheet_of(db: State, of: Group, member_id: Str) -> Sheet {
  claim truth.shows_entry(db, of, member_id, result)

  member = of.members[member_id]
  figures = servers.compared_by(db, of).map(server => {
    Figure { server_id: server.id, server_name: server.name, delay: member.delays.get(server.id) }
  })

  Sheet { place: member.place, figures }
}

// A figure for a retired server isn't on the sheet, and is kept in case the server comes back.
fn filled_in(member: Member, sheet: Sheet) -> Member {
  claim result.place == sheet.place
  claim if sheet.figures.all_distinct(it => it.server_id) {
    every it in sheet.figures { result.delays.get(it.server_id) == it.delay }
  }

  claim every id: Text {
    result.delays.get(id) == member.delays.get(id) or any it in sheet.figures { it.server_id == id }
  }

  var delays = copy member.delays
  for figure in sheet.figures {
    match figure.delay {
      some(delay) => delays[figure.server_id] = delay
      none => _ = delays.swap_remove(figure.server_id)
    }
  }

  Member { place: sheet.place, delays }
}
