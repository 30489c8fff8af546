// The rules that `State.rules` holds every change to, by topic. `keeps_rule` refuses a change that
// breaks one, and the `proved require` after it has `stet prove` show that no change can. A
// `Change` is one group's part in a change, and rules.stet has its methods.
part of state

fn keep_server_rules(before: State, after: State, edit tx: saved_state.Tx) {
  var kept = tx.keeps_rule(
    "only engineers change servers, and none is removed",
    after.servers.all_changes(before.servers, (_, _, server) => {
      is_by_engineer(tx) and server is not none
    }),
  )
  proved require kept

  kept = tx.keeps_rule(
    "a server isn't retired during a move to it",
    after.servers.all_changes(before.servers, (id, _, server) => {
      server?.is_retired != true or after.groups.count_by(it => it.moving_to, id) == 0
    }),
  )
  proved require kept

  kept = tx.keeps_rule(
    "only engineers write capacity notes",
    after.capacities.all_changes(before.capacities, (_, _, _) => is_by_engineer(tx)),
  )
  proved require kept

  kept = tx.keeps_rule(
    "a retired server isn't offered, agreed to or moved to",
    all_groups(before, after, tx, change => {
      change.chooses_only_server_that(id => after.servers.get(id)?.is_retired == false)
    }),
  )
  proved require kept
}

fn keep_membership_rules(before: State, after: State, edit tx: saved_state.Tx) {
  var kept = tx.keeps_rule(
    "only its members change a group, apart from an engineer's steps",
    all_groups(before, after, tx, change => {
      change.is_by_member()
        or (is_by_engineer(tx) and (change.only_answers() or change.only_carries_out()))
    }),
  )
  proved require kept

  kept = tx.keeps_rule(
    "only I can enter my figures or put me in a group",
    all_groups(before, after, tx, change => change.edits_only_own_entry()),
  )
  proved require kept

  kept = tx.keeps_rule(
    "only the captain removes someone else, and not during an offer",
    all_groups(before, after, tx, change => change.removes_fairly()),
  )
  proved require kept

  kept = tx.keeps_rule(
    "only the captain changes a group's name, link or captain",
    all_groups(before, after, tx, change => change.leaves_settings_to_captain()),
  )
  proved require kept

  kept = tx.keeps_rule(
    "a group's captain is one of its members",
    all_groups(before, after, tx, change => change.preserves(rules.has_its_captain)),
  )
  proved require kept
}

fn keep_request_rules(before: State, after: State, edit tx: saved_state.Tx) {
  var kept = tx.keeps_rule(
    "an open request is never rewritten",
    all_groups(before, after, tx, change => change.keeps_request_as_made()),
  )
  proved require kept

  kept = tx.keeps_rule(
    "a closed request stays closed, and a new one is its asker's own",
    all_groups(before, after, tx, change => change.opens_only_new_request()),
  )
  proved require kept

  kept = tx.keeps_rule(
    "only the captain, or whoever asked, withdraws a request",
    all_groups(before, after, tx, change => change.withdraws_fairly()),
  )
  proved require kept
}

fn keep_offer_rules(before: State, after: State, edit tx: saved_state.Tx) {
  var kept = tx.keeps_rule(
    "only the captain, or someone whom it slows, turns an offer down",
    all_groups(before, after, tx, change => change.turns_down_fairly()),
  )
  proved require kept

  kept = tx.keeps_rule(
    "only an engineer outside the group answers, in their own name",
    all_groups(before, after, tx, change => {
      not change.answers_request()
        or (is_by_engineer(tx) and change.is_by_outsider() and change.answers_in_own_name())
    }),
  )
  proved require kept

  kept = tx.keeps_rule(
    "an offer is never rewritten",
    all_groups(before, after, tx, change => change.keeps_offer_as_made()),
  )
  proved require kept

  kept = tx.keeps_rule(
    "an offer is of another server, and both are ranked",
    all_groups(before, after, tx, change => change.offers_only_ranked_server()),
  )
  proved require kept
}

fn keep_agreement_rules(before: State, after: State, edit tx: saved_state.Tx) {
  var kept = tx.keeps_rule(
    "nobody can agree to a move for me",
    all_groups(before, after, tx, change => change.agrees_only_for_self()),
  )
  proved require kept

  kept = tx.keeps_rule(
    "nobody can take back my agreement for me",
    all_groups(before, after, tx, change => change.takes_back_only_own_agreement()),
  )
  proved require kept

  kept = tx.keeps_rule(
    "every agreement lapses when a figure or a member changes",
    all_groups(before, after, tx, change => change.lapses_stale_agreements()),
  )
  proved require kept

  kept = tx.keeps_rule(
    "a new round begins when a figure changes or an agreement ends",
    all_groups(before, after, tx, change => change.outdates_earlier_decisions()),
  )
  proved require kept

  kept = tx.keeps_rule(
    "nobody is slowed down without agreeing",
    all_groups(before, after, tx, change => change.moves_only_by_agreement()),
  )
  proved require kept
}

fn keep_acceptance_rules(before: State, after: State, edit tx: saved_state.Tx) {
  var kept = tx.keeps_rule(
    "only a member accepts, in their own name",
    all_groups(before, after, tx, change => change.accepts_only_for_self()),
  )
  proved require kept

  kept = tx.keeps_rule(
    "an acceptance lasts just as long as what was accepted",
    all_groups(before, after, tx, change => change.keeps_acceptance_while_undisturbed()),
  )
  proved require kept

  kept = tx.keeps_rule(
    "an accepted move has every agreement that it needs",
    all_groups(before, after, tx, change => change.preserves(rules.is_agreed_while_accepted)),
  )
  proved require kept

  kept = tx.keeps_rule(
    "every acceptance is counted",
    all_groups(before, after, tx, change => change.counts_acceptances()),
  )
  proved require kept
}

fn keep_confirmation_rules(before: State, after: State, edit tx: saved_state.Tx) {
  var kept = tx.keeps_rule(
    "nobody can confirm a server for me",
    all_groups(before, after, tx, change => change.confirms_only_for_self()),
  )
  proved require kept

  kept = tx.keeps_rule(
    "while a request is open, every member has confirmed the server",
    all_groups(before, after, tx, change => change.preserves(rules.is_confirmed_while_asking)),
  )
  proved require kept

  kept = tx.keeps_rule(
    "only someone else's correction leaves me to confirm",
    all_groups(before, after, tx, change => change.keeps_confirmations()),
  )
  proved require kept
}

fn keep_move_rules(before: State, after: State, edit tx: saved_state.Tx) {
  var kept = tx.keeps_rule(
    "a request ends as moved just when the group takes its offer",
    all_groups(before, after, tx, change => change.records_move_truly()),
  )
  proved require kept

  kept = tx.keeps_rule(
    "a move starts only once it's accepted and agreed",
    all_groups(before, after, tx, change => change.starts_only_accepted_move()),
  )
  proved require kept

  kept = tx.keeps_rule(
    "no move starts while someone whom it slows is disabled",
    all_groups(before, after, tx, change => {
      change.starts_slowing_only(id => tx.members.get(id)?.disabled != true)
    }),
  )
  proved require kept

  kept = tx.keeps_rule(
    "a group is held still while it moves",
    all_groups(before, after, tx, change => change.holds_moving_group_still()),
  )
  proved require kept

  kept = tx.keeps_rule(
    "only a move that's under way can fail",
    all_groups(before, after, tx, change => change.records_failure_truly()),
  )
  proved require kept

  kept = tx.keeps_rule(
    "only an engineer outside the group carries out a move",
    all_groups(before, after, tx, change => {
      not change.carries_out() or (is_by_engineer(tx) and change.is_by_outsider())
    }),
  )
  proved require kept
}

fn keep_history_rules(before: State, after: State, edit tx: saved_state.Tx) {
  var kept = tx.keeps_rule(
    "history is never rewritten, or written in another's name",
    after.history.all_changes(before.history, (key, old_entry, entry) => {
      if entry is some(added) {
        old_entry is none and added.author_id == tx.user_id
      } else {
        not after.groups.has(key.0)
      }
    }),
  )
  proved require kept

  kept = tx.keeps_rule(
    "only its members write in a group's history, and engineers once it has asked",
    all_new_lines(before, after, tx, (change, _) => {
      change.is_by_member() or (is_by_engineer(tx) and change.before?.request is not none)
    }),
  )
  proved require kept

  kept = tx.keeps_rule(
    "a line of history says what happened, and when",
    all_new_lines(before, after, tx, (change, line) => {
      line.at == tx.now and change.bears_out(line.event)
    }),
  )
  proved require kept

  kept = tx.keeps_rule(
    "a group's news adds to its history, which goes when it does",
    after.groups.all_changes(before.groups, (id, old_group, new_group) => {
      change = Change { user_id: tx.user_id, now: tx.now, before: old_group, after: new_group }
      if new_group is none {
        after.history.count_under(id) == 0
      } else {
        not change.is_news() or after.history.count_under(id) > before.history.count_under(id)
      }
    }),
  )
  proved require kept
}

// An honest call can break this one, so it has a message, and no mutation tests it first.
fn guard_daily_limit(before: State, after: State, edit tx: saved_state.Tx) {
  within_limit = is_by_engineer(tx) or after.history.all_changes(before.history, (_, _, entry) => {
    line = entry else return true
    line.event.backs_out()
      or after.history.count_by(it => it.counted, author_and_day(line)) <= max_lines_per_day
  })

  tx.guard_rule(
    "a player adds only so many lines of history in a day",
    within_limit,
    message: "You've made a great many changes today. Please try again tomorrow.",
  )
}

fn is_by_engineer(tx: saved_state.Tx) -> Bool { tx.role >= Role.engineer.rank() }

// Whether `rule` holds for each group that was added, edited or removed.
fn all_groups(before: State, after: State, tx: saved_state.Tx, rule: fn(Change) -> Bool) -> Bool {
  after.groups.all_changes(before.groups, (_, old_group, new_group) => {
    rule(Change { user_id: tx.user_id, now: tx.now, before: old_group, after: new_group })
  })
}

// Whether `rule` holds for each line that was added to the history, and the change to its group.
fn all_new_lines(
  before: State,
  after: State,
  tx: saved_state.Tx,
  rule: fn(Change, Entry) -> Bool,
) -> Bool {
  after.history.all_changes(before.history, (key, _, entry) => {
    added = entry else return true
    (old_group, new_group) = (before.groups.get(key.0), after.groups.get(key.0))
    rule(Change { user_id: tx.user_id, now: tx.now, before: old_group, after: new_group }, added)
  })
}
