// An engineer's buttons for seeing a move through.
import calls { Seen }
import widgets/dialog
import ../../src/moving
import ../../src/progress { Proposal, Terms }
import ../../src/report { Report }

pub view MoveButtons(group: Report, offer: Proposal, seen: Seen<Terms>) {
  if group.may.end_move {
    <button class="primary" on.click={await mark_done(offer.server.name, seen)}>"Done…"</button>
  }
}

fn mark_done(server: Str, seen: Seen<Terms>) {
  detail = "This closes the request, and can't be undone."
  if await dialog.confirm("Is the whole group on {server}?", detail, accept: "Mark it done") {
    await Server.moving.mark_done(seen)
  }
}
