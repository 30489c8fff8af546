// Where a member types their own figures, and sees everyone's.
import editing { Draft }
import widgets/toasts
import ../../src/figures { Sheet }
import ../../src/groups
import ../../src/progress { Proposal }
import ./figures_table { FiguresTable }
import ./group_screen { GroupFrame }
import ./layout { Field }
import ./situation { offer_in }

view FiguresScreen(id: Text) at "/groups/{id}/figures" in GroupFrame {
  live group = await Server.groups.show(id)
  live sheet = await Server.figures.mine(id)

  <div class="figures-screen">
    <FiguresForm group_id={id} sheet={@sheet} offer={offer_in(@group)}/>
    <FiguresTable group={@group}/>
  </div>
}

view FiguresForm(group_id: Text, sheet: Sheet, offer: Proposal?) {
  var draft = Draft.of(sheet)

  <form
    class="card"
    edits={edit @draft}
    key={group_id}
    on.submit={
      await Server.figures.save(group_id, form)
      toasts.show("Your figures are saved.", kind: :success)
    }
  >
    <hgroup>
      <h2>"Your figures"</h2>
      <p>"Type the delay that the game shows you for each location, in milliseconds."</p>
    </hgroup>
    <div class="figure-fields">
      for i, figure in @draft.figures {
        <Field
          label={figure.server_name.text()}
          value={edit @draft.figures[i].delay}
          inputmode="numeric"
          autocomplete="off"
          placeholder="ms"
        />
      }
    </div>
    <Field label="Where you play from" value={edit @draft.place} required/>
    if offer is some(open) and open.slowed.any(slowed => slowed.consent is :agreed) {
      <p class="alert warning">
        "If you change a figure, everyone who has agreed to {open.server.name} will be asked again."
      </p>
    }
    <button class="primary">"Save my figures"</button>
  </form>
}
