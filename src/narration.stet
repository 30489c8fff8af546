// Puts a group's history into words.
import ../share/wording
import ./account
import ./event { Entry, Event, FigureChange }
import ./group { Delay }
import ./servers
import ./state { State }

// `action` follows the author's name in a sentence, and `quote` is whatever they wrote.
pub data Line { key id: Text, at: Moment, author: Text, action: Text, quote: Text, lapse: Text? }

pub fn Line.new(db: State, id: Str, entry: Entry) -> Line {
  lapsed = entry.lapsed_ids.map(member_id => account.name_of(db, member_id))
  Line {
    id,
    at: entry.at,
    author: account.name_of(db, entry.author_id),
    action: action(db, entry.event),
    quote: quote(entry.event),
    lapse: if lapsed.is_empty() {
      none
    } else {
      "That ended the agreement from {wording.names(lapsed)}."
    },
  }
}

fn action(db: State, event: Event) -> Text {
  match event {
    :started => "started the group"
    :corrected_home(server_id) =>
      "corrected the group's server to {servers.named(db, server_id).name}"
    :confirmed_home(server_id) =>
      "confirmed that the group is on {servers.named(db, server_id).name}"
    :joined => "joined"
    :left => "left"
    :removed(member_id) => "removed {account.name_of(db, member_id)}"
    :changed_figures(changes) => figures_changed(db, changes)
    :asked(_) => "asked for a move"
    :withdrew => "withdrew the request"
    :offered(server_id, _) => "offered a move to {servers.named(db, server_id).name}"
    :declined(_) => "declined the request"
    :turned_down => "turned down the offer"
    :agreed => "agreed to be slowed down"
    :took_back => "took back their agreement"
    :accepted(server_id) | :moved(server_id) =>
      "accepted the move to {servers.named(db, server_id).name}"
    :started_move(server_id) => "started the move to {servers.named(db, server_id).name}"
    :finished_move(server_id) => "marked the move to {servers.named(db, server_id).name} as done"
    :failed_move(server_id, _) => "marked the move to {servers.named(db, server_id).name} as failed"
    :said(_) => "wrote"
    :replied(_) => "wrote from the desk"
  }
}

fn quote(event: Event) -> Text {
  match event {
    :asked(text) | :declined(text) | :failed_move(_, text) | :said(text) | :replied(text) => text
    :offered(_, remark) => remark
    else => ""
  }
}

// Someone who is asked to agree again will want to know just what has changed.
fn figures_changed(db: State, changes: [FigureChange]) -> Text {
  if changes.size > 1 and changes.all(change => change.from is none) {
    return "entered {changes.size} figures"
  }

  wording.names(
    changes.map(
      change => figure_changed(servers.named(db, change.server_id).name, change.from, change.to)
    )
  )
}

fn figure_changed(server: Str, from: Delay?, to: Delay?) -> Text {
  delay = to else return "cleared {server}"
  if from is some(earlier) {
    "changed {server} from {earlier} to {delay} ms"
  } else {
    "entered {delay} ms for {server}"
  }
}
