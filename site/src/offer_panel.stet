// An offer, and whom it would slow down. Members and engineers both see it.
import avatar { Avatar }
import calls
import widgets/dialog
import widgets/relative_time { RelativeTime }
import ../../src/progress { Consent, Proposal, Slowed }
import ../../src/report { Report }
import ../../src/requests
import ./quotes { Quote }
import ./situation { FiguresLink, my_slowdown }

// `children` has any other buttons.
pub view OfferPanel(group: Report, offer: Proposal, children: view()) {
  live phase = group.progress?.phase

  <div class="next-step">
    <hgroup>
      <h2 class="typed">{headline(offer)}</h2>
      if offer.started is some(started) {
        <p class="typed started">
          "{started.by} started it " <RelativeTime at={started.at} is_past={true}/>"."
        </p>
      }
      <p class="typed">{offer.outlook}</p>
    </hgroup>
    children()
    if group.may.turn_down { <TurnDownButton group={group}/> }
    if @phase is some(:offer_needs_figures) { <FiguresLink group={group}/> }
    if offer.started is none and my_slowdown(group, offer) is some(mine) {
      <AgreeButton group={group} mine={mine}/>
    }
    if @phase is some(:offer_needs_acceptance) and group.players.any(player => player.is_me) {
      <AcceptButton group={group} offer={offer}/>
    }
  </div>
  if not offer.reply.text.is_blank() {
    <Quote text={offer.reply.text}>{offer.reply.engineer}</Quote>
  }
  if not offer.slowed.is_empty() {
    <ul class="consents" aria-label="Who would be slowed down">
      for slowed in offer.slowed {
        <li>
          <Avatar name={slowed.name}/>
          <div class="two-lines">
            <strong>{slowed.name}</strong><small class="danger">"{slowed.added} ms slower"</small>
          </div>
          <ConsentBadge consent={slowed.consent}/>
        </li>
      }
    </ul>
  }
}

fn headline(offer: Proposal) -> Text {
  to = offer.server.name
  if offer.started is not none { return "The move to {to} is under way" }
  if offer.accepted is some(accepted) { return "{accepted.by} accepted the move to {to}" }
  "{offer.reply.engineer} offers a move to {to}"
}

view ConsentBadge(consent: Consent) {
  match consent {
    :not_given => <span class="badge">"Not yet"</span>
    :agreed => <span class="badge success">"Agreed"</span>
    :lapsed => <span class="badge warning">"Must agree again"</span>
  }
}

view AgreeButton(group: Report, mine: Slowed) {
  live decision = calls.deciding_on(group.terms)

  if mine.consent is :agreed {
    <button on.click={await Server.requests.take_back(group.id)}>"Take back my agreement"</button>
  } else if group.progress?.phase is some(:offer_needs_agreement) {
    <button class="primary" on.click={await Server.requests.agree(@decision.seen)}>
      "Agree to {mine.added} ms slower"
    </button>
  }
}

view AcceptButton(group: Report, offer: Proposal) {
  live decision = calls.deciding_on(group.terms)

  <button
    class="primary"
    on.click={
      detail = "An engineer will then move the whole group. Coming back would take a new request."
      if await dialog.confirm("Move to {offer.server.name}?", detail, accept: "Accept") {
        await Server.requests.accept(@decision.seen)
      }
    }
  >
    "Accept the move"
  </button>
}

view TurnDownButton(group: Report) {
  live decision = calls.deciding_on(group.terms.step)

  <button
    on.click={
      detail = "Your request goes back to the engineers, who can offer another server."
      if await dialog.confirm("Turn the offer down?", detail, accept: "Turn it down") {
        await Server.requests.turn_down(@decision.seen)
      }
    }
  >
    "Turn down…"
  </button>
}
