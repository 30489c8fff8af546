// An engineer's buttons for seeing a move through.
import calls { Seen }
import widgets/dialog
import ../../src/moving
import ../../src/progress { DeskTerms, Proposal }
import ../../src/report { Report }
import ./layout { MessageField }
import ./quotes { PublicWarning }

pub view MoveButtons(group: Report, offer: Proposal, seen: Seen<DeskTerms>) {
  if group.may.start_move {
    <button class="primary" on.click={await start(offer.server.name, seen)}>"Start…"</button>
  }
  if group.may.end_move {
    <FailedButton seen={seen}/>
    <button class="primary" on.click={await mark_done(offer.server.name, seen)}>"Done…"</button>
  }
}

view FailedButton(seen: Seen<DeskTerms>) {
  var is_open = false

  <button on.click={@is_open = true}>"Failed…"</button>
  if @is_open {
    <dialog.Dialog class="editor" aria-label="The move failed" on.close={@is_open = false}>
      <form on.submit={await Server.moving.mark_failed(seen, form)}>
        <h2>"The move failed"</h2>
        <p>"The group stays where it was, and its request needs an answer again."</p>
        <MessageField label="What went wrong?" name="reason" required autofocus/>
        <PublicWarning/>
        <footer>
          <button type="button" on.click={@is_open = false}>"Cancel"</button>
          <button class="danger">"Mark it failed"</button>
        </footer>
      </form>
    </dialog.Dialog>
  }
}

fn start(server: Str, seen: Seen<DeskTerms>) {
  detail = "The group is then held still, until an engineer marks the move as done or failed."
  if await dialog.confirm("Start the move to {server}?", detail, accept: "Start the move") {
    await Server.moving.start(seen)
  }
}

fn mark_done(server: Str, seen: Seen<DeskTerms>) {
  detail = "This closes the request, and can't be undone."
  if await dialog.confirm("Is the whole group on {server}?", detail, accept: "Mark it done") {
    await Server.moving.mark_done(seen)
  }
}
