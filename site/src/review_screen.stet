// One group's request, as an engineer sees it.
import calls { Seen }
import widgets/dialog
import widgets/relative_time { RelativeTime }
import ../../src/contacts
import ../../src/desk
import ../../src/disabled
import ../../src/progress { DeskTerms, Progress }
import ../../src/removals { Removal }
import ../../src/report { Report }
import ../../src/servers { ManagedServer }
import ../../src/standings { Standing }
import ./desk_screen { StatusBadge }
import ./figures_table { FiguresTable }
import ./headroom { CapacityNote }
import ./history_view { HistoryView }
import ./layout { MessageField, Shell }
import ./move_buttons { MoveButtons }
import ./offer_panel { OfferPanel }
import ./quotes { Complaint, Declined, Failed, PublicWarning }
import ./ranking_view { RankingView }
import ./situation { offer_in }
import ./words

view ReviewScreen(id: Text) at "/desk/{id}" in Shell {
  live group = await Server.desk.review(id)
  live removed = await Server.removals.since_move(id)
  live managed = await Server.servers.managed()
  live holdups = await Server.disabled.holdups()

  // In a dialog, this would miss a change from before that opened.
  live decision = calls.deciding_on(DeskTerms { terms: @group.terms, handover: @group.handover })

  <title>"{@group.name} at the desk"</title>
  <header>
    <hgroup>
      <h1 class="typed">{@group.name}</h1>
      <p>{words.summary(@group)}</p>
      <p class="typed">
        {@group.players.map(player => "{player.name} ({player.place})").join(" · ")}
      </p>
    </hgroup>
    if @group.progress is some(progress) {
      <div class="row">
        <StatusBadge phase={progress.phase}/>
        if words.route(progress.status) is some(route) {
          <small class="muted typed">{route}</small>
        }
      </div>
    }
  </header>
  if @holdups.first_where(it => it.group_id == id) is some(holdup) {
    <p class="alert warning holdup" role="status">{holdup.reason}</p>
  }
  if @group.progress is some(progress) {
    <ReviewPanel group={@group} progress={progress} seen={@decision.seen}/>
  }
  if offer_in(@group)?.accepted is not none { <Contacts group_id={id}/> }
  if not @removed.is_empty() { <Removals removed={@removed}/> }
  <RankingView group={@group} capacities={@managed}>
    view footer(standing) {
      if @managed.first_where(it => it.id == standing.server_id) is some(server) {
        <CapacityNote details={server.details}/>
      }
      if can_offer(@group, standing) {
        <OfferButton
          key={standing.server_id}
          group={@group}
          standing={standing}
          seen={@decision.seen}
        />
      }
    }
  </RankingView>
  <div class="part"><FiguresTable group={@group}/></div>
  <HistoryView group_id={id}/>
}

view ReviewPanel(group: Report, progress: Progress, seen: Seen<DeskTerms>) {
  var is_declining = false

  <div class="card stack request-panel">
    <div class="next-step">
      <Complaint progress={progress}/>
      if group.may.answer {
        <button on.click={@is_declining = true}>"Decline…"</button>
      }
    </div>
    if progress.status is :offered(offer) {
      <OfferPanel group={group} offer={offer}>
        <MoveButtons group={group} offer={offer} seen={seen}/>
      </OfferPanel>
    }
    if progress.status is :failed(setback) { <Failed setback={setback}/> }
    if progress.status is :declined(refusal) { <Declined refusal={refusal}/> }
    if group.players.any(player => player.is_me) {
      <p class="alert">"You're in this group, so only another engineer can answer it."</p>
    }
  </div>
  if @is_declining {
    <DeclineDialog seen={seen} on.close={@is_declining = false}/>
  }
}

view Contacts(group_id: Text) {
  live contacts = Server.contacts.for_move(group_id)

  <div class="card stack contacts">
    <hgroup>
      <h2>"Players to move"</h2>
      <p>
        "Names can be shared, so find them in the game by these addresses. Only engineers see them."
      </p>
    </hgroup>
    <ul>
      for contact in @contacts else [] {
        <li class="two-lines"><strong>{contact.name}</strong><span>{contact.email}</span></li>
      }
    </ul>
  </div>
}

view Removals(removed: List<Removal>) {
  <div class="alert warning removals">
    <p>"A captain has removed these players, so their figures and agreement no longer count."</p>
    <ul>
      for removal in removed {
        <li>
          <strong>{removal.name}</strong>", removed " <RelativeTime at={removal.at} is_past={true}/>
        </li>
      }
    </ul>
  </div>
}

fn can_offer(group: Report, standing: Standing) -> Bool {
  group.may.answer
    and standing.server_id != group.home.id
    and standing.server_id != offer_in(group)?.server.id
    and standing.outcomes.all(outcome => outcome.now is not none)
}

view OfferButton(group: Report, standing: Standing, seen: Seen<DeskTerms>) {
  var is_offering = false

  <button class="primary" on.click={@is_offering = true}>"Offer {standing.name}…"</button>
  if @is_offering {
    <OfferDialog group={group} standing={standing} seen={seen} on.close={@is_offering = false}/>
  }
}

view OfferDialog(group: Report, standing: Standing, seen: Seen<DeskTerms>, on.close) {
  <dialog.Dialog class="editor" aria-label="Offer a move" on.close={on.close()}>
    <form on.submit={await Server.desk.offer(seen, standing.server_id, form)}>
      <h2 class="typed">"Offer a move to {standing.name}"</h2>
      if offer_in(group) is some(earlier) {
        <p>"This replaces the offer of {earlier.server.name}."</p>
      }
      <MessageField label="Message (optional)" name="remark" autofocus/>
      <PublicWarning/>
      <footer>
        <button type="button" on.click={on.close()}>"Cancel"</button>
        <button class="primary">"Send the offer"</button>
      </footer>
    </form>
  </dialog.Dialog>
}

view DeclineDialog(seen: Seen<DeskTerms>, on.close) {
  <dialog.Dialog class="editor" aria-label="Decline the request" on.close={on.close()}>
    <form
      on.submit={
        await Server.desk.decline(seen, form)
        on.close()
      }
    >
      <h2>"Decline the request"</h2>
      <MessageField label="Reason" name="reason" required autofocus/>
      <PublicWarning/>
      <footer>
        <button type="button" on.click={on.close()}>"Cancel"</button>
        <button class="danger">"Decline"</button>
      </footer>
    </form>
  </dialog.Dialog>
}
