// What a save to all groups did, kept for the page to ask about after the reply.
import server/backend { Tx, User }
import ./state { State }

// The names of the groups in which a figure changed, and of those in which one would have if their
// move weren't under way. The oldest group comes first.
pub data Receipt { changed: List<Text> = [], held_still: List<Text> = [] }

// The page makes up `press_id`, so that it never shows the receipt for a save from another tab.
pub data KeptReceipt { press_id: Int, receipt: Receipt }

// A tab asks for its own straight away, so this only has to outlast the other tabs' saves
// meanwhile.
const kept_per_player = 10

// Returns none if that press hasn't been saved.
export query of_press(user: User, db: State, press_id: Int) -> Receipt? {
  claim succeeds
    and if result is some(found) {
      db.receipts.row(user.id) is some(own)
        and any it in own { it.press_id == press_id and it.receipt == found }
    }

  own = try db.receipts.get(user.id)
  own.last_where(it => it.press_id == press_id)?.receipt
}

// `tx.user_id` is the same id as the `user.id` that a query reads by. A proof doesn't know that,
// and the rule that only my own saves change my receipts goes by `tx`, so this has to as well.
pub fn keep(edit db: State, tx: Tx, press_id: Int, take receipt: Receipt) {
  var own = db.receipts.get(tx.user_id) else []
  own.push(KeptReceipt { press_id, receipt })
  if own.size > kept_per_player { _ = own.remove(0) }
  db.receipts.put(tx.user_id, own)
}
