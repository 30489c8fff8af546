// Recording what happens in a group, and reading it back.
import server/backend { Tx, User }
import ./access
import ./event { Entry, Event }
import ./group { Group }
import ./narration { Line }
import ./notices
import ./request { Message }
import ./roles { Role }
import ./state { State }
import ./truth

const page_size = 12

pub data Page { items: List<Line>, next: Text? }

// Gives the newest lines first. `before` is "" at first, and then the last page's `next`.
export query page(user: User, db: State, id: Text, before: Text) -> Page {
  claim if succeeds {
    truth.is_member(db, user.id, id)
      or (user.role >= Role.engineer.rank() and truth.has_asked(db, id))
  }

  claim if succeeds {
    every line in result.items { db.history.row((id, line.id)) is not none }
  }

  _ = access.visible_group(db, user, id)
  newest_first = db.history.all().under(id).reversed()
  found = newest_first.page(before, page_size, (key, entry) => some((copy key.1, copy entry)))
  Page { items: found.items.map(((line_id, entry)) => Line(db, line_id, entry)), next: found.next }
}

export mutation say(user: User, edit db: State, edit tx: Tx, id: Text, text: Message) {
  is_member = access.visible_group(db, user, id).members.has(user.id)
  record(edit db, edit tx, id, if is_member { :said(text) } else { :replied(text) })
}

pub fn record(
  edit db: State,
  edit tx: Tx,
  id: Str,
  take event: Event,
  take lapsed_ids: List<Text> = [],
) {
  db.history.insert((id, tx.new_id()), Entry {
    at: tx.now,
    author_id: tx.user_id,
    event,
    lapsed_ids,
  })
}

// Saves a group, along with the event that changed it. If nothing has changed, there's no event.
pub fn save(edit db: State, edit tx: Tx, id: Str, take changed: Group, take event: Event) {
  claim db.groups.row(id) is some(saved) and saved == old changed
  claim if (old db).groups.row(id) != old changed {
    identical(db.groups.row(id), some(old changed))
      and db.groups.differs_only_at(old db.groups, id)
      and any line_id: Text {
        db.history.differs_only_at(old db.history, (id, line_id))
          and (old db).history.row((id, line_id)) is none
          and db.history.row((id, line_id)) is some(line)
          and (line.at, line.author_id, line.event) == ((old tx).now, (old tx).user_id, old event)
      }
  }

  earlier = db.groups.get(id) else panic("only a saved group is changed")
  if earlier == changed { return }
  lapsed_ids = newly_lapsed(earlier, changed)
  notices.add(edit tx, id, earlier, changed, event, lapsed_ids)
  record(edit db, edit tx, id, event, lapsed_ids)
  db.groups.put(id, changed)
}

fn newly_lapsed(earlier: Group, changed: Group) -> List<Text> {
  (some(old_offer), some(offer)) = (earlier.offer(), changed.offer()) else return []
  old_offer.agreed.keys().filter(id => offer.lapsed.has(id) and changed.members.has(id))
}

pub fn delete_group(edit db: State, id: Str) {
  db.groups.remove(id)
  _ = db.history.remove_range(:under(id))
}
