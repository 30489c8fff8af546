// Where a member types their own figures, and sees everyone's.
import calls { Edit }
import editing { Draft }
import widgets/toasts
import ../../share/wording
import ../../src/figures { Sheet }
import ../../src/group { Delay }
import ../../src/groups
import ../../src/progress { Proposal }
import ../../src/receipts
import ../../src/report { Report }
import ./figures_table { FiguresTable }
import ./group_screen { GroupFrame }
import ./layout { Field }
import ./situation { offer_in }

view FiguresScreen(id: Text) at "/groups/{id}/figures" in GroupFrame {
  live group = await Server.groups.show(id)
  live sheet = await Server.figures.mine(id)
  live my_groups = await Server.groups.mine()

  <div class="figures-screen">
    <FiguresForm
      group_id={id}
      sheet={@sheet}
      offer={offer_in(@group)}
      elsewhere={entered_elsewhere(@my_groups, id)}
      has_other_groups={@my_groups.size > 1}
    />
    <FiguresTable group={@group}/>
  </div>
}

// The figures that this player has entered in another of their groups.
data Entered { key group_id: Text, group_name: Text, delays: Map<Text, Delay> }

fn entered_elsewhere(my_groups: [Report], except_id: Str) -> List<Entered> {
  my_groups.filter_map(group => {
    me = try group.players.first_where(player => player.is_me)
    if group.id == except_id or me.delays.is_empty() { return none }
    Entered { group_id: group.id, group_name: group.name, delays: me.delays }
  })
}

view FiguresForm(
  group_id: Text,
  sheet: Sheet,
  offer: Proposal?,
  elsewhere: List<Entered>,
  has_other_groups: Bool,
) {
  var draft = Draft.of(sheet)
  var press_id: Int? = none

  // A form that waited for this would hold back what's typed meanwhile (AGENTS.md).
  fn send(change: Edit<Sheet>, to_all: Bool?) { save(change, to_all == true) }

  action save(change: Edit<Sheet>, to_all: Bool) {
    skip if running

    if to_all {
      id = Random.below(1 << 50)
      @press_id = id
      await Server.figures.save_to_all(group_id, id, change)
    } else {
      await Server.figures.save(group_id, change)
      toasts.show("Your figures are saved.", kind: :success)
    }
  }

  // This only fills the form, since the player should check that the figures still hold.
  fn fill_blanks(from: Entered) {
    for edit figure in @draft.figures {
      if figure.delay.text().is_blank() {
        figure.delay.set(from.delays.get(figure.server_id.text()))
      }
    }
  }

  <form
    class="card"
    edits={edit @draft}
    key={group_id}
    on.submit={
      if save.running {
        fail calls.invalid("That wasn't saved, since your last save was still on its way.")
      }
      @press_id = none
      send(form)
    }
  >
    <hgroup>
      <h2>"Your figures"</h2>
      <p>"Type the delay that the game shows you for each location, in milliseconds."</p>
    </hgroup>
    if sheet.figures.any(figure => figure.delay is none) {
      for entered in elsewhere {
        <button type="button" class="link" on.click={fill_blanks(entered)}>
          "Fill the blanks from {entered.group_name}"
        </button>
      }
    }
    <div class="figure-fields">
      for i, figure in @draft.figures {
        <Field
          label={figure.server_name.text()}
          value={edit @draft.figures[i].delay}
          inputmode="numeric"
          autocomplete="off"
          placeholder="ms"
        />
      }
    </div>
    <Field label="Where you play from" value={edit @draft.place} required/>
    if offer is some(open) { <ChangeWarning offer={open}/> }
    if @press_id is some(id) { <SavedToAll press_id={id}/> }
    <div class="row">
      <button class="primary" aria-busy={save.running}>"Save my figures"</button>
      if has_other_groups {
        <button name="to_all" value="true" aria-busy={save.running}>"Save to all my groups"</button>
      }
    </div>
  </form>
}

// This stays until the next save, since a toast would go before twenty names had been read.
view SavedToAll(press_id: Int) {
  live fetched = Server.receipts.of_press(press_id)

  some(some(receipt)) = @fetched else return

  <p class="alert success" role="status">
    if receipt.changed.is_empty() {
      "No group's figures changed."
    } else {
      "Your figures changed in {wording.names(receipt.changed)}."
    }
  </p>
  if not receipt.held_still.is_empty() {
    <p class="alert warning" role="alert">
      "Nothing was copied to {wording.names(receipt.held_still)}, where a move is under way. Save to all your groups again once that has ended."
    </p>
  }
}

view ChangeWarning(offer: Proposal) {
  if offer.started is not none {
    <p class="alert warning">"Figures can't be changed while the move is under way."</p>
    return
  }
  if offer.slowed.any(slowed => slowed.consent is :agreed) {
    <p class="alert warning">
      "If you change a figure, everyone who has agreed to {offer.server.name} will be asked again."
    </p>
  }
  if offer.accepted is not none {
    <p class="alert warning">"If you change a figure, the move will have to be accepted again."</p>
  }
}
