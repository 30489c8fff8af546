// Shows the receipt for a save to all groups. It belongs to the whole page, since its reader may
// have left the form before the reply came.
import widgets/toasts
import ../../share/wording
import ../../src/receipts { Receipt }

var awaited_press: Int? = none

// Returns an id to send with the save, whose receipt is shown once it has gone through.
pub fn new_press() -> Int {
  id = Random.below(1 << 50)
  @awaited_press = id
  id
}

pub fn clear() { @awaited_press = none }

pub view ReceiptToast() {
  if @awaited_press is some(id) { <AwaitedReceipt key={id} press_id={id}/> }
}

view AwaitedReceipt(press_id: Int) {
  live fetched = Server.receipts.of_press(press_id)

  // It may name twenty groups, so it has no time limit. A toast with a button goes with its task.
  task show {
    run while @fetched is some(some(_))

    some(some(receipt)) = @fetched else return
    kind: toasts.Kind = if receipt.held_still.is_empty() { :success } else { :warning }
    _ = await toasts.show_with_button(in_words(receipt), "OK", kind: kind, duration: 0s)
    clear()
  }
}

fn in_words(receipt: Receipt) -> Text {
  changes = if receipt.changed.is_empty() {
    "No group's figures changed."
  } else {
    "Your figures changed in {wording.names(receipt.changed)}."
  }

  if receipt.held_still.is_empty() { return changes }
  "{changes} Nothing was copied to {wording.names(receipt.held_still)}, where a move is under way. Save to all your groups again once that has ended."
}
