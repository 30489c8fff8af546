// Seeing an accepted move through. The app doesn't talk to the game, so an engineer makes the move
// there, and says here how far it has got.
import calls { Seen }
import server/backend { Staff, Tx }
import ./access
import ./desk
import ./disabled
import ./history
import ./moves
import ./progress { DeskTerms }
import ./request { FailedMove, Message, Start }
import ./state { State }
import ./truth

export mutation start(engineer: Staff, edit db: State, edit tx: Tx, seen: Seen<DeskTerms>) {
  spec group_id = seen.value.terms.step.group_id
  claim succeeds
    == (truth.may_act_on(old db, (old tx).user_id, seen.value)
      and truth.is_accepted(old db, group_id)
      and not truth.is_moving(old db, group_id)
      and (old db).groups.row(group_id) is some(saved)
      and truth.can_go_ahead(old db, saved)
      and not truth.slows_disabled((old tx).members, saved))
  claim if succeeds { truth.is_moving(db, group_id) }

  var (id, started) = desk.group_as_seen(db, engineer, tx, seen, :move_step)
  offer = progress.offer_to_go_ahead(db, started)
  moves.start(edit started, Start { engineer_id: tx.user_id, at: tx.now })
  disabled.check_none_is_slowed(db, tx.members, started)
  history.save(edit db, edit tx, id, started, :started_move(offer.server_id))
}

export mutation mark_done(engineer: Staff, edit db: State, edit tx: Tx, seen: Seen<DeskTerms>) {
  spec group_id = seen.value.terms.step.group_id
  claim succeeds
    == (truth.may_act_on(old db, (old tx).user_id, seen.value)
      and truth.is_moving(old db, group_id)
      and (old db).groups.row(group_id) is some(saved)
      and truth.can_go_ahead(old db, saved))
  claim if succeeds {
    db.groups.row(group_id)?.home_id == truth.offer_to(old db, group_id)?.server_id
      and not truth.has_open_request(db, group_id)
  }

  var (id, moved) = desk.group_as_seen(db, engineer, tx, seen, :move_step)

  // This never refuses a move that's under way, since Start made the same check and the group has
  // been held still since. It's here to prove that nobody is slowed without agreeing, and that the
  // server is in service: a proof can't assume that a saved group came by way of Start.
  offer = progress.offer_to_go_ahead(db, moved)
  moves.finish(edit moved)
  history.save(edit db, edit tx, id, moved, :finished_move(offer.server_id))
}

// The offer goes, along with its agreements, and the request needs an answer again.
export mutation mark_failed(
  engineer: Staff,
  edit db: State,
  edit tx: Tx,
  seen: Seen<DeskTerms>,
  reason: Message,
) {
  spec group_id = seen.value.terms.step.group_id
  claim succeeds
    == (truth.may_act_on(old db, (old tx).user_id, seen.value)
      and truth.is_moving(old db, group_id))
  claim if succeeds {
    db.groups.row(group_id) is some(saved)
      and saved.home_id == (old db).groups.row(group_id)?.home_id
      and saved.request?.stage is some(:failed(failed))
      and failed.reason == reason
  }

  var (id, staying) = desk.group_as_seen(db, engineer, tx, seen, :move_step)
  server_id = moves.started_offer(staying).server_id
  staying.set_stage(:failed(FailedMove { engineer_id: tx.user_id, server_id, reason }))
  history.save(edit db, edit tx, id, staying, :failed_move(server_id, reason))
}
