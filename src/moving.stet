// Seeing an accepted move through. The app doesn't talk to the game, so an engineer makes the move
// there, and says here how far it has got.
import calls { Seen }
import server/backend { Staff, Tx }
import ./access
import ./group { Group }
import ./history
import ./moves
import ./progress { DeskTerms }
import ./request { FailedMove, Message, Start }
import ./state { State }

export mutation start(engineer: Staff, edit db: State, edit tx: Tx, seen: Seen<DeskTerms>) {
  var (id, started) = group_as_seen(db, engineer, tx, seen)
  offer = progress.offer_to_go_ahead(db, started)
  moves.start(edit started, Start { engineer_id: tx.user_id, at: tx.now })
  history.save(edit db, edit tx, id, started, :started_move(offer.server_id))
}

export mutation mark_done(engineer: Staff, edit db: State, edit tx: Tx, seen: Seen<DeskTerms>) {
  var (id, moved) = group_as_seen(db, engineer, tx, seen)
  offer = progress.offer_to_go_ahead(db, moved)
  moves.finish(edit moved)
  history.save(edit db, edit tx, id, moved, :finished_move(offer.server_id))
}

// The offer goes, along with its agreements, and the request needs an answer again.
export mutation mark_failed(
  engineer: Staff,
  edit db: State,
  edit tx: Tx,
  seen: Seen<DeskTerms>,
  reason: Message,
) {
  var (id, staying) = group_as_seen(db, engineer, tx, seen)
  server_id = moves.started_offer(staying).server_id
  staying.set_stage(:failed(FailedMove { engineer_id: tx.user_id, server_id, reason }))
  history.save(edit db, edit tx, id, staying, :failed_move(server_id, reason))
}

// Returns a group and its id, if it's still as the engineer saw it.
fn group_as_seen(db: State, engineer: Staff, tx: Tx, seen: Seen<DeskTerms>) -> (Text, Group) {
  id = seen.value.terms.step.group_id
  found = access.group_to_answer(db, engineer, tx, id)
  progress.check_desk_terms(seen, found)
  (id, found)
}
