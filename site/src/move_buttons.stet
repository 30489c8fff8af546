// An engineer's buttons for seeing a move through.
import calls { Seen }
import widgets/dialog
import ../../src/moving
import ../../src/progress { Proposal, Terms }
import ../../src/report { Report }

pub view MoveButtons(group: Report, offer: Proposal, seen: Seen<Terms>) {
  if group.may.start_move {
    <button class="primary" on.click={await start(offer.server.name, seen)}>"Start…"</button>
  }
  if group.may.end_move {
    <button class="primary" on.click={await mark_done(offer.server.name, seen)}>"Done…"</button>
  }
}

fn start(server: Str, seen: Seen<Terms>) {
  detail = "The group is then held still, until an engineer marks the move as done or failed."
  if await dialog.confirm("Start the move to {server}?", detail, accept: "Start the move") {
    await Server.moving.start(seen)
  }
}

fn mark_done(server: Str, seen: Seen<Terms>) {
  detail = "This closes the request, and can't be undone."
  if await dialog.confirm("Is the whole group on {server}?", detail, accept: "Mark it done") {
    await Server.moving.mark_done(seen)
  }
}
