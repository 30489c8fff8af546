// Where a member types their own figures, and sees everyone's.
import editing { Draft }
import widgets/toasts
import ../../src/figures { Sheet }
import ../../src/groups
import ./figures_table { FiguresTable }
import ./group_screen { GroupFrame }
import ./layout { Field }

view FiguresScreen(id: Text) at "/groups/{id}/figures" in GroupFrame {
  live group = await Server.groups.show(id)
  live sheet = await Server.figures.mine(id)

  <div class="figures-screen">
    <FiguresForm group_id={id} sheet={@sheet}/>
    <FiguresTable group={@group}/>
  </div>
}

view FiguresForm(group_id: Text, sheet: Sheet) {
  var draft = Draft.of(sheet)

  <form
    class="card"
    edits={edit @draft}
    key={group_id}
    on.submit={
      await Server.figures.save(group_id, form)
      toasts.show("Your figures are saved.", kind: :success)
    }
  >
    <hgroup>
      <h2>"Your figures"</h2>
      <p>"Type the delay that the game shows you for each location, in milliseconds."</p>
    </hgroup>
    <div class="figure-fields">
      for i, figure in @draft.figures {
        <Field
          label={figure.server_name.text()}
          value={edit @draft.figures[i].delay}
          inputmode="numeric"
          autocomplete="off"
          placeholder="ms"
        />
      }
    </div>
    <Field label="Where you play from" value={edit @draft.place} required/>
    <button class="primary">"Save my figures"</button>
  </form>
}
