// What saving a form does to one group and its history. `State.rules` is proved from this for a
// save that goes through many groups.
part of figures

import ../request { Request }
import ../rules

// Whose a new line of history is, and when it's written.
data Stamp { author_id: Text, at: Moment }

spec fn stamp_of(tx: Tx) -> Stamp { Stamp { author_id: tx.user_id, at: tx.now } }

spec fn is_untouched(before: State, after: State, id: Str) -> Bool {
  identical(after.groups.row(id), before.groups.row(id)) and has_same_lines(before, after, id)
}

spec fn has_same_lines(before: State, after: State, id: Str) -> Bool {
  after.history.count_in(:under(id)) == before.history.count_in(:under(id))
    and every key: (Text, Text) {
      key.0 != id or identical(after.history.row(key), before.history.row(key))
    }
}

// Whether at most a member's own entry has been replaced, with one line just if a figure has
// changed.
spec fn is_own_edit(before: State, after: State, user_id: Str, stamp: Stamp, id: Str) -> Bool {
  if is_untouched(before, after, id) { return true }
  (some(earlier), some(later)) = (before.groups.row(id), after.groups.row(id)) else return false
  replaces_entry(earlier, later, user_id)
    and if keeps_figures(earlier, later) {
      has_same_lines(before, after, id)
    } else {
      has_new_line(before, after, stamp, id)
    }
}

spec fn replaces_entry(earlier: Group, later: Group, user_id: Str) -> Bool {
  (some(was), some(now)) =
    (earlier.members.get(user_id), later.members.get(user_id)) else return false
  identical(later, Group { ..earlier, members: later.members, request: later.request })
    and (every id: Text {
      id == user_id or identical(later.members.get(id), earlier.members.get(id))
    })
    and (rules.is_agreed_while_accepted(later) or not rules.is_agreed_while_accepted(earlier))
    and keeps_figures(earlier, later) == (now.delays == was.delays)
    and if keeps_figures(earlier, later) {
      identical(later.request, earlier.request)
    } else {
      not earlier.is_moving() and has_lapsed(earlier, later)
    }
}

spec fn keeps_figures(earlier: Group, later: Group) -> Bool {
  earlier.members.all((id, _) => later.members.has(id))
    and later.members.all((id, member) => earlier.members.get(id)?.delays == member.delays)
}

spec fn has_lapsed(earlier: Group, later: Group) -> Bool {
  offer = truth.offer_in(earlier) else return identical(later.request, earlier.request)
  (some(asked), some(latest), some(next)) =
    (earlier.request, later.request, truth.offer_in(later)) else return false
  identical(latest, Request { ..asked, stage: latest.stage })
    and (next.id, next.server_id, next.engineer_id, next.remark)
      == (offer.id, offer.server_id, offer.engineer_id, offer.remark)
    and next.agreed.is_empty()
    and next.round > offer.round
    and next.acceptance is none
}

spec fn has_new_line(before: State, after: State, stamp: Stamp, id: Str) -> Bool {
  after.history.count_in(:under(id)) == before.history.count_in(:under(id)) + 1
    and every key: (Text, Text) {
      key.0 != id
        or identical(after.history.row(key), before.history.row(key))
        or (before.history.row(key) is none
          and after.history.row(key) is some(line)
          and line.author_id == stamp.author_id
          and line.at == stamp.at
          and line.event is :changed_figures(_))
    }
}

// Whether `delays` has just what's on a member's form.
spec fn are_on_form(db: State, user_id: Str, id: Str, delays: Map<Text, Delay?>) -> Bool {
  every server_id: Text {
    if truth.is_on_form(db, id, server_id) {
      delays.get(server_id) is some(delay) and delay == truth.figure(db, id, user_id, server_id)
    } else {
      not delays.has(server_id)
    }
  }
}

// Whether a group has had `delays` copied to it, as far as it can take them, and nothing else done.
spec fn is_copied(
  before: State,
  after: State,
  user_id: Str,
  stamp: Stamp,
  id: Str,
  delays: Map<Text, Delay?>,
) -> Bool {
  is_open = truth.is_member(before, user_id, id) and not truth.is_moving(before, id)
  is_own_edit(before, after, user_id, stamp, id)
    and truth.member_in(after, id, user_id)?.place == truth.member_in(before, id, user_id)?.place
    and every server_id: Text {
      truth.figure(after, id, user_id, server_id)
        == if is_open
            and truth.is_on_form(before, id, server_id)
            and delays.get(server_id) is some(some(delay)) {
              some(delay)
            } else {
              truth.figure(before, id, user_id, server_id)
            }
    }
}

// Whether that's so of every group but `id`, which is untouched.
spec fn is_copied_to_others(
  before: State,
  after: State,
  user_id: Str,
  stamp: Stamp,
  id: Str,
  delays: Map<Text, Delay?>,
) -> Bool {
  is_untouched(before, after, id) and every other_id: Text {
    other_id == id or is_copied(before, after, user_id, stamp, other_id, delays)
  }
}

// Saving the form in group `id`, and then copying it to the others, leaves each group with at most
// one edit. `first` is the state between the two.
proof fn copies_follow_form(
  start: State,
  first: State,
  last: State,
  user_id: Str,
  stamp: Stamp,
  id: Str,
  delays: Map<Text, Delay?>,
) {
  require identical(start.servers, first.servers) and identical(first.servers, last.servers)
  require is_own_edit(start, first, user_id, stamp, id) and are_on_form(first, user_id, id, delays)
  require every other_id: Text { other_id == id or is_untouched(start, first, other_id) }
  require is_copied_to_others(first, last, user_id, stamp, id, delays)
  claim is_own_edit(start, last, user_id, stamp, id) and are_on_form(last, user_id, id, delays)
  claim every other_id: Text {
    other_id == id or is_copied(start, last, user_id, stamp, other_id, delays)
  }
}

// Copying to a group that nothing has touched yet adds it to those that are done, and leaves the
// rest as they stood.
proof fn one_more_copy(
  start: State,
  so_far: State,
  next: State,
  user_id: Str,
  stamp: Stamp,
  id: Str,
  delays: Map<Text, Delay?>,
) {
  require is_untouched(start, so_far, id)
  require identical(start.servers, so_far.servers)
  require is_copied(so_far, next, user_id, stamp, id, delays)
  require every other_id: Text { other_id == id or is_untouched(so_far, next, other_id) }
  claim is_copied(start, next, user_id, stamp, id, delays)
  claim every other_id: Text {
    if other_id != id and is_copied(start, so_far, user_id, stamp, other_id, delays) {
      is_copied(start, next, user_id, stamp, other_id, delays)
    }
  }

  claim every other_id: Text {
    if other_id != id and is_untouched(start, so_far, other_id) {
      is_untouched(start, next, other_id)
    }
  }
}

// A sheet with the same servers as the saved one has each of the group's servers just once.
proof fn lists_same_servers(db: State, of: Group, user_id: Str, saved: Sheet, typed: Sheet) {
  require truth.shows_entry(db, of, user_id, saved)
  require typed.figures.map(it => it.server_id) == saved.figures.map(it => it.server_id)
  claim typed.figures.all_distinct(it => it.server_id)
  claim every id: Text {
    truth.is_compared(db, of, id) == any it in typed.figures { it.server_id == id }
  }
}
