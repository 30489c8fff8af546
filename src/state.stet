// What the server saves. Rows are held in memory, and each change is synced to a log on disk before
// the reply is sent.
part capacity_notes

import time
import unicode
import server/backend { Staff }
import server/members
import server/private_rows { Private }
import server/saved_state
import server/store
import ./event { Entry }
import ./group { Group }
import ./receipts { KeptReceipt }
import ./roles { Role }
import ./rules { Change }

// A form shows the message that follows each `where`.
pub type UserName = Text
  where not it.is_blank() and it.char_count() <= 40, "Enter a name of up to 40 characters."

pub type ServerName = Text
  where not it.is_blank() and it.char_count() <= 40, "Enter a name of up to 40 characters."

// A place where the game runs. One that has shut down is retired and not removed, since groups and
// their histories still name it.
pub data GameServer { name: ServerName, is_retired: Bool = false }

pub data ServerIndexes { name: store.Index<Text> }

pub ServerIndexes is store.Indexes<Text, GameServer> {
  fn add_keys(edit self, _id: Text, server: GameServer) {
    @name.add_unique(unicode.name_key(server.name))
  }
}

// What engineers know about a server's room. Players never see it.
pub data Capacity { headroom: Headroom = :unknown, note: CapacityNote = "" }
pub type Headroom = unknown | plenty | tight | full
pub type CapacityNote = Text where it.char_count() <= 500, "Keep the note to 500 characters."

// `open` and `closed` have the groups that have asked for a move, by when they last did.
// `accepted` has those whose move is accepted or under way, by when it was accepted, and
// `moving_to` those whose move is under way, by their new server.
pub data GroupIndexes {
  member: store.Index<Text>,
  invite_code: store.Index<Text>,
  open: store.Index<Moment>,
  closed: store.Index<Moment>,
  accepted: store.Index<Moment>,
  moving_to: store.Index<Text>,
}

pub GroupIndexes is store.Indexes<Text, Group> {
  fn add_keys(edit self, _id: Text, group: Group) {
    claim every id: Text {
      @member.has(id) == ((old @member).has(id) or group.members.has(id))
    }

    claim every code: Text {
      @invite_code.has(code) == ((old @invite_code).has(code) or code == group.invite_code)
    }

    claim every at: Moment {
      @open.has(at)
        == ((old @open).has(at)
          or (group.request is some(asked) and asked.is_open() and asked.asked_at == at))
    }

    claim every at: Moment {
      @accepted.has(at) == ((old @accepted).has(at) or group.acceptance()?.at == at)
    }

    claim every id: Text {
      @moving_to.has(id) == ((old @moving_to).has(id) or rules.is_moving_to(group, id))
    }

    @invite_code.add_unique(group.invite_code)
    for member_id, _ in group.members { @member.add(member_id) }
    request = group.request else return
    if request.is_open() { @open.add(request.asked_at) } else { @closed.add(request.asked_at) }
    if group.acceptance() is some(acceptance) { @accepted.add(acceptance.at) }
    if group.is_moving() and group.offer() is some(offer) { @moving_to.add(offer.server_id) }
  }
}

// The history is never trimmed and anyone can make an account, so each player's part of it has a
// daily limit. `counted` has the lines that go toward that, by their author and day.
const max_lines_per_day = 500

pub data HistoryIndexes {
  counted: store.Index<(Text, time.Date)>,
  removals_and_moves: store.Index<Text>,  // by group id
}

pub HistoryIndexes is store.Indexes<(Text, Text), Entry> {
  fn add_keys(edit self, key: (Text, Text), line: Entry) {
    if line.event is :removed(_) | :finished_move(_) | :moved(_) { @removals_and_moves.add(key.0) }
    if not line.event.backs_out() { @counted.add(author_and_day(line)) }
  }
}

fn author_and_day(line: Entry) -> (Text, time.Date) { (line.author_id, time.date(line.at)) }

pub type State {
  // By user id. Show these to others, and not email addresses.
  pub names: store.Table<Text, UserName> = store.Table(),
  pub servers: store.Table<Text, GameServer, store.InMemory, ServerIndexes> = store.Table(),
  capacities: store.Table<Text, Private<Capacity>> = store.Table(),  // by server id
  pub groups: store.Table<Text, Group, store.InMemory, GroupIndexes> = store.Table(),

  // By group, and then in order.
  pub history: store.Table<(Text, Text), Entry, store.InMemory, HistoryIndexes> = store.Table(),
  pub receipts: store.Table<Text, List<KeptReceipt>> = store.Table(),  // by user id, oldest first
}

pub State is store.Tables

pub const database = saved_state.Database<State>.new()

// Users sign in with an email address that they've shown is theirs. Their session is in a cookie.
pub const store_options: saved_state.Options = saved_state.Options {
  members: members.Options {
    token_transport: :cookie,
    names: :confirmed_emails,
    top_role: Role.admin.rank(),  // so that an admin who leaves can be removed by another
  },

  // The reply to each of the page's saves is kept in memory for a day, even if it changed nothing.
  max_idempotency_keys_per_caller: 5_000,
}

pub State is saved_state.Stored {
  keeps_members = true
  keeps_jobs = true
  staff_role = Role.engineer.rank()  // The lowest rank for an export that takes `Staff`.

  // This runs after every change, whichever mutation, job or sign-up made it. If a rule is broken,
  // nothing is saved. `stet prove` shows that no change can break one that says `proved require`.
  fn rules(before: State, after: State, edit tx: saved_state.Tx) {
    State { names, servers, capacities, groups, history, receipts } = after
    is_engineer = tx.role >= Role.engineer.rank()

    only_own_name = names.all_changes(before.names, (member_id, _, _) => member_id == tx.user_id)
    kept_names =
      tx.keeps_rule("only an engineer can set someone else's name", only_own_name or is_engineer)
    proved require kept_names

    own_receipts = receipts.all_changes(before.receipts, (user_id, _, _) => user_id == tx.user_id)
    kept_own_receipts = tx.keeps_rule("only my own saves change my receipts", own_receipts)
    proved require kept_own_receipts

    servers_kept =
      servers.all_changes(before.servers, (_, _, server) => { is_engineer and server is not none })
    kept_servers = tx.keeps_rule("only engineers change servers, and none is removed", servers_kept)
    proved require kept_servers

    stays_in_service = servers.all_changes(before.servers, (id, _, server) => {
      server?.is_retired != true or groups.count_by(it => it.moving_to, id) == 0
    })

    kept_stays_in_service =
      tx.keeps_rule("a server isn't retired during a move to it", stays_in_service)
    proved require kept_stays_in_service

    capacities_kept = capacities.all_changes(before.capacities, (_, _, _) => is_engineer)
    kept_capacities = tx.keeps_rule("only engineers write capacity notes", capacities_kept)
    proved require kept_capacities

    by_insider = all_groups(before, after, tx, change => {
      change.is_by_member()
        or (is_engineer and (change.only_answers() or change.only_carries_out()))
    })

    kept_by_insider =
      tx.keeps_rule("only its members change a group, apart from an engineer's steps", by_insider)
    proved require kept_by_insider

    own_figures = all_groups(before, after, tx, change => change.edits_only_own_entry())
    kept_own_figures =
      tx.keeps_rule("only I can enter my figures or put me in a group", own_figures)
    proved require kept_own_figures

    fair_removal = all_groups(before, after, tx, change => change.removes_fairly())
    kept_fair_removal =
      tx.keeps_rule("only the captain removes someone else, and not during an offer", fair_removal)
    proved require kept_fair_removal

    captains_own = all_groups(before, after, tx, change => change.leaves_settings_to_captain())
    kept_captains_own =
      tx.keeps_rule("only the captain changes a group's name, link or captain", captains_own)
    proved require kept_captains_own

    has_captain = all_groups(before, after, tx, change => change.preserves(rules.has_its_captain))
    kept_has_captain = tx.keeps_rule("a group's captain is one of its members", has_captain)
    proved require kept_has_captain

    request_as_made = all_groups(before, after, tx, change => change.keeps_request_as_made())
    kept_request_as_made = tx.keeps_rule("an open request is never rewritten", request_as_made)
    proved require kept_request_as_made

    stays_closed = all_groups(before, after, tx, change => change.opens_only_new_request())
    kept_stays_closed =
      tx.keeps_rule("a closed request stays closed, and a new one is its asker's own", stays_closed)
    proved require kept_stays_closed

    fair_withdrawal = all_groups(before, after, tx, change => change.withdraws_fairly())
    kept_fair_withdrawal =
      tx.keeps_rule("only the captain, or whoever asked, withdraws a request", fair_withdrawal)
    proved require kept_fair_withdrawal

    fair_turn_down = all_groups(before, after, tx, change => change.turns_down_fairly())
    kept_fair_turn_down = tx.keeps_rule(
      "only the captain, or someone whom it slows, turns an offer down",
      fair_turn_down,
    )
    proved require kept_fair_turn_down

    answered_fairly = all_groups(before, after, tx, change => {
      not change.answers_request()
        or (is_engineer and change.is_by_outsider() and change.answers_in_own_name())
    })

    kept_answered_fairly = tx.keeps_rule(
      "only an engineer outside the group answers, in their own name",
      answered_fairly,
    )
    proved require kept_answered_fairly

    offer_as_made = all_groups(before, after, tx, change => change.keeps_offer_as_made())
    kept_offer_as_made = tx.keeps_rule("an offer is never rewritten", offer_as_made)
    proved require kept_offer_as_made

    offer_ranked = all_groups(before, after, tx, change => change.offers_only_ranked_server())
    kept_offer_ranked =
      tx.keeps_rule("an offer is of another server, and both are ranked", offer_ranked)
    proved require kept_offer_ranked

    own_agreement = all_groups(before, after, tx, change => change.agrees_only_for_self())
    kept_own_agreement = tx.keeps_rule("nobody can agree to a move for me", own_agreement)
    proved require kept_own_agreement

    agreement_stands =
      all_groups(before, after, tx, change => change.takes_back_only_own_agreement())
    kept_agreement_stands =
      tx.keeps_rule("nobody can take back my agreement for me", agreement_stands)
    proved require kept_agreement_stands

    fresh = all_groups(before, after, tx, change => change.lapses_stale_agreements())
    kept_fresh = tx.keeps_rule("every agreement lapses when a figure or a member changes", fresh)
    proved require kept_fresh

    new_round = all_groups(before, after, tx, change => change.outdates_earlier_decisions())
    kept_new_round =
      tx.keeps_rule("a new round begins when a figure changes or an agreement ends", new_round)
    proved require kept_new_round

    own_acceptance = all_groups(before, after, tx, change => change.accepts_only_for_self())
    kept_own_acceptance = tx.keeps_rule("only a member accepts, in their own name", own_acceptance)
    proved require kept_own_acceptance

    acceptance_lasts =
      all_groups(before, after, tx, change => change.keeps_acceptance_while_undisturbed())
    kept_acceptance_lasts =
      tx.keeps_rule("an acceptance lasts just as long as what was accepted", acceptance_lasts)
    proved require kept_acceptance_lasts

    agreed_acceptance =
      all_groups(before, after, tx, change => change.preserves(rules.is_agreed_while_accepted))
    kept_agreed_acceptance =
      tx.keeps_rule("an accepted move has every agreement that it needs", agreed_acceptance)
    proved require kept_agreed_acceptance

    agreed_move = all_groups(before, after, tx, change => change.moves_only_by_agreement())
    kept_agreed_move = tx.keeps_rule("nobody is slowed down without agreeing", agreed_move)
    proved require kept_agreed_move

    true_move = all_groups(before, after, tx, change => change.records_move_truly())
    kept_true_move =
      tx.keeps_rule("a request ends as moved just when the group takes its offer", true_move)
    proved require kept_true_move

    in_service = all_groups(before, after, tx, change => {
      change.chooses_only_server_that(id => servers.get(id)?.is_retired == false)
    })

    kept_in_service =
      tx.keeps_rule("a retired server isn't offered, agreed to or moved to", in_service)
    proved require kept_in_service

    own_confirmation = all_groups(before, after, tx, change => change.confirms_only_for_self())
    kept_own_confirmation = tx.keeps_rule("nobody can confirm a server for me", own_confirmation)
    proved require kept_own_confirmation

    confirmed =
      all_groups(before, after, tx, change => change.preserves(rules.is_confirmed_while_asking))
    kept_confirmed =
      tx.keeps_rule("while a request is open, every member has confirmed the server", confirmed)
    proved require kept_confirmed

    confirmation_stands = all_groups(before, after, tx, change => change.keeps_confirmations())
    kept_confirmation_stands =
      tx.keeps_rule("only someone else's correction leaves me to confirm", confirmation_stands)
    proved require kept_confirmation_stands

    accepted_start = all_groups(before, after, tx, change => change.starts_only_accepted_move())
    kept_accepted_start =
      tx.keeps_rule("a move starts only once it's accepted and agreed", accepted_start)
    proved require kept_accepted_start

    enabled_start = all_groups(before, after, tx, change => {
      change.starts_slowing_only(id => tx.members.get(id)?.disabled != true)
    })

    kept_enabled_start =
      tx.keeps_rule("no move starts while someone whom it slows is disabled", enabled_start)
    proved require kept_enabled_start

    held_still = all_groups(before, after, tx, change => change.holds_moving_group_still())
    kept_held_still = tx.keeps_rule("a group is held still while it moves", held_still)
    proved require kept_held_still

    true_failure = all_groups(before, after, tx, change => change.records_failure_truly())
    kept_true_failure = tx.keeps_rule("only a move that's under way can fail", true_failure)
    proved require kept_true_failure

    carried_out = all_groups(before, after, tx, change => {
      not change.carries_out() or (is_engineer and change.is_by_outsider())
    })

    kept_carried_out =
      tx.keeps_rule("only an engineer outside the group carries out a move", carried_out)
    proved require kept_carried_out

    counted = all_groups(before, after, tx, change => change.counts_acceptances())
    kept_counted = tx.keeps_rule("every acceptance is counted", counted)
    proved require kept_counted

    history_is_true = history.all_changes(before.history, (key, old_entry, entry) => {
      if entry is some(added) {
        old_entry is none and added.author_id == tx.user_id
      } else {
        not groups.has(key.0)
      }
    })

    kept_history =
      tx.keeps_rule("history is never rewritten, or written in another's name", history_is_true)
    proved require kept_history

    written_by_insider = all_new_lines(before, after, tx, (change, _) => {
      change.is_by_member() or (is_engineer and change.before?.request is not none)
    })

    kept_written_by_insider = tx.keeps_rule(
      "only its members write in a group's history, and engineers once it has asked",
      written_by_insider,
    )
    proved require kept_written_by_insider

    borne_out = all_new_lines(before, after, tx, (change, line) => {
      line.at == tx.now and change.bears_out(line.event)
    })

    kept_borne_out = tx.keeps_rule("a line of history says what happened, and when", borne_out)
    proved require kept_borne_out

    recorded = groups.all_changes(before.groups, (id, old_group, new_group) => {
      change = Change { user_id: tx.user_id, now: tx.now, before: old_group, after: new_group }
      if new_group is none {
        history.count_under(id) == 0
      } else {
        not change.is_news() or history.count_under(id) > before.history.count_under(id)
      }
    })

    kept_recorded =
      tx.keeps_rule("a group's news adds to its history, which goes when it does", recorded)
    proved require kept_recorded

    within_limit = is_engineer or history.all_changes(before.history, (_, _, entry) => {
      line = entry else return true
      line.event.backs_out()
        or history.count_by(it => it.counted, author_and_day(line)) <= max_lines_per_day
    })

    // An honest call can break this one, so it has a message, and no mutation tests it first.
    tx.guard_rule(
      "a player adds only so many lines of history in a day",
      within_limit,
      message: "You've made a great many changes today. Please try again tomorrow.",
    )
  }

  // `rules` proves that every change preserves these three. A start also runs this on the rows that
  // were saved earlier, so they're true of every group.
  fn invariants(before: State, after: State, edit checks: saved_state.Checks) {
    is_sound = after.groups.all_changes(before.groups, (_, _, saved) => {
      group = saved else return true
      rules.has_its_captain(group)
        and rules.is_confirmed_while_asking(group)
        and rules.is_agreed_while_accepted(group)
    })

    checks.guard_rule(
      "a group has its captain, has confirmed its server if it's asking, and agreed to what it accepted",
      is_sound,
    )
  }
}

// Whether `rule` holds for each group that was added, edited or removed.
fn all_groups(before: State, after: State, tx: saved_state.Tx, rule: fn(Change) -> Bool) -> Bool {
  after.groups.all_changes(before.groups, (_, old_group, new_group) => {
    rule(Change { user_id: tx.user_id, now: tx.now, before: old_group, after: new_group })
  })
}

// Whether `rule` holds for each line that was added to the history, and the change to its group.
fn all_new_lines(
  before: State,
  after: State,
  tx: saved_state.Tx,
  rule: fn(Change, Entry) -> Bool,
) -> Bool {
  after.history.all_changes(before.history, (key, _, entry) => {
    added = entry else return true
    (old_group, new_group) = (before.groups.get(key.0), after.groups.get(key.0))
    rule(Change { user_id: tx.user_id, now: tx.now, before: old_group, after: new_group }, added)
  })
}
