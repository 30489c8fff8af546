// An offer, and whom it would slow down. Members and engineers both see it.
import avatar { Avatar }
import calls
import widgets/dialog
import ../../src/progress { Proposal }
import ../../src/report { Report }
import ../../src/requests
import ./quotes { Quote }

pub view OfferPanel(group: Report, offer: Proposal) {
  <div class="next-step">
    <hgroup>
      <h2 class="typed">"{offer.reply.engineer} offers a move to {offer.server.name}"</h2>
    </hgroup>
    if group.may.turn_down { <TurnDownButton group={group}/> }
  </div>
  if not offer.reply.text.is_blank() {
    <Quote text={offer.reply.text}>{offer.reply.engineer}</Quote>
  }
  if not offer.slowed.is_empty() {
    <ul class="consents" aria-label="Who would be slowed down">
      for slowed in offer.slowed {
        <li>
          <Avatar name={slowed.name}/>
          <div class="two-lines">
            <strong>{slowed.name}</strong><small class="danger">"{slowed.added} ms slower"</small>
          </div>
        </li>
      }
    </ul>
  }
}

view TurnDownButton(group: Report) {
  live decision = calls.deciding_on(group.terms.step)

  <button
    on.click={
      detail = "Your request goes back to the engineers, who can offer another server."
      if await dialog.confirm("Turn the offer down?", detail, accept: "Turn it down") {
        await Server.requests.turn_down(@decision.seen)
      }
    }
  >
    "Turn down…"
  </button>
}
