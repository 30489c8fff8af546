// The top of a group's overview, which says how far its request has got and what to do next.
import calls
import icons { Icon }
import widgets/dialog
import ../../share/wording
import ../../src/groups
import ../../src/progress { Progress }
import ../../src/report { PendingCorrection, Report }
import ../../src/requests
import ./layout { MessageField }
import ./offer_panel { OfferPanel }
import ./quotes { Complaint, Declined, Failed }
import ./situation { FiguresLink, Situation, offer_in }
import ./words

pub view RequestPanel(group: Report) {
  live now = Situation(group)

  <div class="card stack request-panel">
    <Steps done={steps_done(group)}/>
    if group.terms.step.is_open and group.progress is some(progress) {
      <OpenRequest group={group} progress={progress}/>
    } else if @now is :ready_to_ask | :moved {
      <ReadyToAsk group={group}/>
    } else if group.correction is some(correction) {
      <Confirming group={group} correction={correction} situation={@now}/>
    } else {
      <Gathering group={group} situation={@now}/>
    }
    if group.progress?.status is some(:declined(refusal)) { <Declined refusal={refusal}/> }
  </div>
}

fn steps_done(group: Report) -> Int {
  if offer_in(group) is not none { return 3 }
  if group.terms.step.is_open { return 2 }
  match Situation(group) {
    :ready_to_ask => 1
    :moved => 4
    else => 0
  }
}

view Steps(done: Int) {
  <ol class="steps" aria-label="Steps to a move">
    for i, step in ["Figures", "Request", "Offer", "Move"] key i {
      <li class.done={i < done} aria-current={if i == done { "step" }}>
        {step}
      </li>
    }
  </ol>
}

view Confirming(group: Report, correction: PendingCorrection, situation: Situation) {
  live decision = calls.deciding_on(group.home.id)
  live awaited = group.players.filter(it => not it.has_confirmed).map(it => it.name)

  <div class="next-step">
    <hgroup>
      <h2>{situation.label}</h2>
      <p>
        "{correction.captain} changed the group's server from {correction.from} to {group.home.name}."
      </p>
      <p>"Before you can ask for a move, {wording.names(@awaited)} must confirm it."</p>
    </hgroup>
    if situation is :needs_my_confirmation {
      <button
        class="primary confirm-home"
        on.click={await Server.groups.confirm(group.id, @decision.seen)}
      >
        "Confirm that we play on {group.home.name}"
      </button>
    }
    <FiguresLink group={group}/>
  </div>
  if situation is :needs_my_confirmation {
    <p class="muted">
      "Check it in the game first. Whether a move needs your agreement is measured from this server."
    </p>
  }
}

view Gathering(group: Report, situation: Situation) {
  <div class="next-step">
    <hgroup>
      <h2>{situation.label}</h2>
      <p>
        "You can ask for a move once everyone has given a figure for {group.home.name}, and for at least one other server."
      </p>
    </hgroup>
    <InviteIfAlone group={group}/>
    <FiguresLink group={group}/>
  </div>
}

view ReadyToAsk(group: Report) {
  live advice = words.advice(group) else ""
  var is_asking = false

  <div class="next-step">
    <hgroup>
      if group.progress?.status is some(:moved(route)) {
        <h2 class="typed">"You moved from {route.from} to {route.to}"</h2>
        <p>"{@advice}."</p>
      } else {
        <h2 class="typed">{@advice}</h2>
        <p>"An engineer will see your figures, and either offer a move or decline."</p>
      }
    </hgroup>
    <InviteIfAlone group={group}/>
    <button class.primary={Situation(group) is :ready_to_ask} on.click={@is_asking = true}>
      <Icon name={icons.send}/>"Ask for a move"
    </button>
  </div>
  if @is_asking {
    <AskDialog group_id={group.id} on.close={@is_asking = false}/>
  }
}

view InviteIfAlone(group: Report) {
  if group.players.size == 1 {
    <a class="button" href="/groups/{group.id}/members">"Invite your friends"</a>
  }
}

view AskDialog(group_id: Text, on.close) {
  <dialog.Dialog class="editor" aria-label="Your request" on.close={on.close()}>
    <form on.submit={await Server.requests.ask(group_id, form)}>
      <h2>"Ask for a move"</h2>
      <MessageField
        label="What's going wrong?"
        name="complaint"
        required
        autofocus
        placeholder="Who suffers, when you play, and any server that you'd prefer"
      />
      <p class="muted">"From now on, engineers will be able to see your group."</p>
      <footer>
        <button type="button" on.click={on.close()}>"Cancel"</button>
        <button class="primary">"Send the request"</button>
      </footer>
    </form>
  </dialog.Dialog>
}

view OpenRequest(group: Report, progress: Progress) {
  match progress.status {
    :offered(offer) => <OfferPanel group={group} offer={offer}>
      <WithdrawButton group={group}/>
    </OfferPanel>
    :failed(setback) => {
      <div class="next-step">
        <hgroup>
          <h2 class="typed">"The move to {setback.server} failed"</h2>
          if progress.phase is :needs_answer {
            <p>
              "Your request is back with the engineers. Keep your figures up to date meanwhile."
            </p>
          }
        </hgroup>
        <WithdrawButton group={group}/>
      </div>
      <Failed setback={setback}/>
    }
    else => if progress.phase is :needs_answer { <WithEngineers group={group}/> }
  }
  if progress.phase is :stalled {
    // An offer or a failure has the button already.
    <Stalled group={group} has_withdraw_button={progress.status is :waiting}/>
  }
  if progress.status is not :offered(_) { <Complaint progress={progress}/> }
}

view WithEngineers(group: Report) {
  <div class="next-step">
    <hgroup>
      <h2>"Your request is with the engineers"</h2>
      <p>"Keep your figures up to date meanwhile, since they see the latest ones."</p>
    </hgroup>
    <WithdrawButton group={group}/>
  </div>
}

view Stalled(group: Report, has_withdraw_button: Bool) {
  <div class="next-step">
    <hgroup>
      <h2>{Situation(group).label}</h2>
      <p>
        "Your request is still open, but no move can be offered until everyone has given a figure for {group.home.name}, and for at least one other server."
      </p>
    </hgroup>
    if has_withdraw_button { <WithdrawButton group={group}/> }
    <FiguresLink group={group}/>
  </div>
}

view WithdrawButton(group: Report) {
  live decision = calls.deciding_on(group.terms.step)

  if group.may.withdraw {
    <button
      class="ghost"
      on.click={
        if await dialog.confirm(
          "Withdraw the request?",
          "You can ask again later.",
          accept: "Withdraw",
        ) {
          await Server.requests.withdraw(@decision.seen)
        }
      }
    >
      "Withdraw the request"
    </button>
  }
}
