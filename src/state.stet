// What the server saves. Rows are held in memory, and each change is synced to a log on disk before
// the reply is sent.
part capacity_notes
part state_rules

import time
import unicode
import server/backend { Staff }
import server/members
import server/private_rows { Private }
import server/saved_state
import server/store
import ./event { Entry }
import ./group { Group }
import ./receipts { KeptReceipt }
import ./roles { Role }
import ./rules { Change }

// A form shows the message that follows each `where`.
pub type UserName = Text
  where not it.is_blank() and it.char_count() <= 40, "Enter a name of up to 40 characters."

pub type ServerName = Text
  where not it.is_blank() and it.char_count() <= 40, "Enter a name of up to 40 characters."

// A place where the game runs. One that has shut down is retired and not removed, since groups and
// their histories still name it.
pub data GameServer { name: ServerName, is_retired: Bool = false }

pub data ServerIndexes { name: store.Index<Text> }

pub ServerIndexes is store.Indexes<Text, GameServer> {
  fn add_keys(edit self, _id: Text, server: GameServer) {
    @name.add_unique(unicode.name_key(server.name))
  }
}

// What engineers know about a server's room. Players never see it.
pub data Capacity { headroom: Headroom = :unknown, note: CapacityNote = "" }
pub type Headroom = unknown | plenty | tight | full
pub type CapacityNote = Text where it.char_count() <= 500, "Keep the note to 500 characters."

// `open` and `closed` have the groups that have asked for a move, by when they last did.
// `accepted` has those whose move is accepted or under way, by when it was accepted, and
// `moving_to` those whose move is under way, by their new server.
pub data GroupIndexes {
  member: store.Index<Text>,
  invite_code: store.Index<Text>,
  open: store.Index<Moment>,
  closed: store.Index<Moment>,
  accepted: store.Index<Moment>,
  moving_to: store.Index<Text>,
}

pub GroupIndexes is store.Indexes<Text, Group> {
  fn add_keys(edit self, _id: Text, group: Group) {
    claim every id: Text {
      @member.has(id) == ((old @member).has(id) or group.members.has(id))
    }

    claim every code: Text {
      @invite_code.has(code) == ((old @invite_code).has(code) or code == group.invite_code)
    }

    claim every at: Moment {
      @open.has(at)
        == ((old @open).has(at)
          or (group.request is some(asked) and asked.is_open() and asked.asked_at == at))
    }

    claim every at: Moment {
      @accepted.has(at) == ((old @accepted).has(at) or group.acceptance()?.at == at)
    }

    claim every id: Text {
      @moving_to.has(id) == ((old @moving_to).has(id) or rules.is_moving_to(group, id))
    }

    @invite_code.add_unique(group.invite_code)
    for member_id, _ in group.members { @member.add(member_id) }
    request = group.request else return
    if request.is_open() { @open.add(request.asked_at) } else { @closed.add(request.asked_at) }
    if group.acceptance() is some(acceptance) { @accepted.add(acceptance.at) }
    if group.is_moving() and group.offer() is some(offer) { @moving_to.add(offer.server_id) }
  }
}

// The history is never trimmed and anyone can make an account, so each player's part of it has a
// daily limit. `counted` has the lines that go toward that, by their author and day.
const max_lines_per_day = 500

pub data HistoryIndexes {
  counted: store.Index<(Text, time.Date)>,
  removals_and_moves: store.Index<Text>,  // by group id
}

pub HistoryIndexes is store.Indexes<(Text, Text), Entry> {
  fn add_keys(edit self, key: (Text, Text), line: Entry) {
    if line.event is :removed(_) | :finished_move(_) | :moved(_) { @removals_and_moves.add(key.0) }
    if not line.event.backs_out() { @counted.add(author_and_day(line)) }
  }
}

fn author_and_day(line: Entry) -> (Text, time.Date) { (line.author_id, time.date(line.at)) }

pub type State {
  // By user id. Show these to others, and not email addresses.
  pub names: store.Table<Text, UserName> = store.Table(),
  pub servers: store.Table<Text, GameServer, store.InMemory, ServerIndexes> = store.Table(),
  capacities: store.Table<Text, Private<Capacity>> = store.Table(),  // by server id
  pub groups: store.Table<Text, Group, store.InMemory, GroupIndexes> = store.Table(),

  // By group, and then in order.
  pub history: store.Table<(Text, Text), Entry, store.InMemory, HistoryIndexes> = store.Table(),
  pub receipts: store.Table<Text, List<KeptReceipt>> = store.Table(),  // by user id, oldest first
}

pub State is store.Tables

pub const database = saved_state.Database<State>.new()

// Users sign in with an email address that they've shown is theirs. Their session is in a cookie.
pub const store_options: saved_state.Options = saved_state.Options {
  members: members.Options {
    token_transport: :cookie,
    names: :confirmed_emails,
    top_role: Role.admin.rank(),  // so that an admin who leaves can be removed by another
  },

  // The reply to each of the page's saves is kept in memory for a day, even if it changed nothing.
  max_idempotency_keys_per_caller: 5_000,
}

pub State is saved_state.Stored {
  keeps_members = true
  keeps_jobs = true
  staff_role = Role.engineer.rank()  // The lowest rank for an export that takes `Staff`.

  // This runs after every change, whichever mutation, job or sign-up made it. If a rule is broken,
  // nothing is saved, and the log names the first. state_rules.stet has each topic's rules.
  fn rules(before: State, after: State, edit tx: saved_state.Tx) {
    // A new table won't compile until it's listed here, which is the time to give it rules.
    State { names, receipts, servers: _, capacities: _, groups: _, history: _ } = after

    // These two stay here, since a function needs a `proved require` of its own to pass on those
    // of the functions that it calls.
    var kept = tx.keeps_rule(
      "only an engineer can set someone else's name",
      names.all_changes(before.names, (id, _, _) => id == tx.user_id) or is_by_engineer(tx),
    )
    proved require kept

    kept = tx.keeps_rule(
      "only my own saves change my receipts",
      receipts.all_changes(before.receipts, (id, _, _) => id == tx.user_id),
    )
    proved require kept

    keep_server_rules(before, after, edit tx)
    keep_membership_rules(before, after, edit tx)
    keep_request_rules(before, after, edit tx)
    keep_offer_rules(before, after, edit tx)
    keep_agreement_rules(before, after, edit tx)
    keep_acceptance_rules(before, after, edit tx)
    keep_confirmation_rules(before, after, edit tx)
    keep_move_rules(before, after, edit tx)
    keep_history_rules(before, after, edit tx)
    guard_daily_limit(before, after, edit tx)
  }

  // `rules` proves that every change preserves these three. A start also runs this on the rows that
  // were saved earlier, so they're true of every group.
  fn invariants(before: State, after: State, edit checks: saved_state.Checks) {
    is_sound = after.groups.all_changes(before.groups, (_, _, saved) => {
      group = saved else return true
      rules.has_its_captain(group)
        and rules.is_confirmed_while_asking(group)
        and rules.is_agreed_while_accepted(group)
    })

    checks.guard_rule(
      "a group has its captain, has confirmed its server if it's asking, and agreed to what it accepted",
      is_sound,
    )
  }
}
