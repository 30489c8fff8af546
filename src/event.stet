// A group's history, as it's saved.
import ./group { Delay }
import ./request { Message, Remark }

// `lapsed_ids` has the members whose agreement the event ended.
pub data Entry { at: Moment, author_id: Text, event: Event, lapsed_ids: List<Text> = [] }

pub type Event =
  | started
  | corrected_home(server_id: Text)
  | confirmed_home(server_id: Text)
  | joined
  | left
  | removed(member_id: Text)
  | changed_figures(List<FigureChange>)
  | asked(complaint: Message)
  | withdrew
  | offered(server_id: Text, remark: Remark)
  | declined(reason: Message)
  | turned_down
  | agreed
  | took_back
  | accepted(server_id: Text)
  | started_move(server_id: Text)
  | finished_move(server_id: Text)
  | failed_move(server_id: Text, reason: Message)
  | moved(server_id: Text)  // an acceptance, from when that was all it took to move
  | said(text: Message)
  | replied(text: Message)  // by an engineer who isn't in the group

// The daily limit on lines leaves these out, so that it never traps anyone in a move. Each undoes
// an earlier event, so they can't pile up by themselves.
pub fn Event.backs_out(self) -> Bool {
  self is :left | :removed(_) | :withdrew | :turned_down | :took_back
}

pub data FigureChange { server_id: Text, from: Delay?, to: Delay? }
