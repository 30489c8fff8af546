// Where a member types their own figures, and sees everyone's.
import calls { Edit }
import editing { Draft }
import widgets/toasts
import ../../share/wording
import ../../src/figures { Sheet }
import ../../src/group { Delay }
import ../../src/groups
import ../../src/progress { Proposal }
import ../../src/report { Report }
import ./figures_table { FiguresTable }
import ./group_screen { GroupFrame }
import ./layout { Field }
import ./receipt_toast
import ./saving
import ./situation { offer_in }

view FiguresScreen(id: Text) at "/groups/{id}/figures" in GroupFrame {
  live group = await Server.groups.show(id)
  live sheet = await Server.figures.mine(id)
  live my_groups = await Server.groups.mine()

  <div class="figures-screen">
    <FiguresForm
      group_id={id}
      sheet={@sheet}
      offer={offer_in(@group)}
      elsewhere={entered_elsewhere(@my_groups, id)}
      agreed_in={agreed_elsewhere(@my_groups, id)}
      has_other_groups={@my_groups.size > 1}
    />
    <FiguresTable group={@group}/>
  </div>
}

// The figures that this player has entered in another of their groups.
data Entered { key group_id: Text, group_name: Text, delays: Map<Text, Delay> }

fn entered_elsewhere(my_groups: [Report], except_id: Str) -> List<Entered> {
  my_groups.filter_map(group => {
    me = try group.players.first_where(player => player.is_me)
    if group.id == except_id or me.delays.is_empty() { return none }
    Entered { group_id: group.id, group_name: group.name, delays: me.delays }
  })
}

// The names of this player's other groups in which a copied figure would end an agreement or an
// acceptance. Nothing is copied to one whose move is under way.
fn agreed_elsewhere(my_groups: [Report], except_id: Str) -> List<Text> {
  my_groups.filter_map(group => {
    offer = try offer_in(group)
    if group.id == except_id or offer.started is not none { return none }
    if has_agreement(offer) or offer.accepted is not none { group.name } else { none }
  })
}

fn has_agreement(offer: Proposal) -> Bool { offer.slowed.any(slowed => slowed.consent is :agreed) }

view FiguresForm(
  group_id: Text,
  sheet: Sheet,
  offer: Proposal?,
  elsewhere: List<Entered>,
  agreed_in: List<Text>,
  has_other_groups: Bool,
) {
  var draft = Draft.of(sheet)

  action save(change: Edit<Sheet>, to_all: Bool) {
    skip if running

    if to_all {
      await Server.figures.save_to_all(group_id, receipt_toast.new_press(), change)
    } else {
      await Server.figures.save(group_id, change)
      toasts.show("Your figures are saved.", kind: :success)
    }
  }

  // This only fills the form, since the player should check that the figures still hold.
  fn fill_blanks(from: Entered) {
    for edit figure in @draft.figures {
      if figure.delay.text().is_blank() {
        figure.delay.set(from.delays.get(figure.server_id.text()))
      }
    }
  }

  <form
    class="card"
    edits={edit @draft}
    key={group_id}
    on.submit={
      saving.refuse_if_running(save.running)
      receipt_toast.clear()
      (change, to_all) = saving.read_figures(form)
      save(change, to_all)
    }
  >
    <hgroup>
      <h2>"Your figures"</h2>
      <p>"Type the delay that the game shows you for each location, in milliseconds."</p>
    </hgroup>
    if sheet.figures.any(figure => figure.delay is none) {
      for entered in elsewhere {
        <button type="button" class="link" on.click={fill_blanks(entered)}>
          "Fill the blanks from {entered.group_name}"
        </button>
      }
    }
    <div class="figure-fields">
      for i, figure in @draft.figures {
        <Field
          label={figure.server_name.text()}
          value={edit @draft.figures[i].delay}
          inputmode="numeric"
          autocomplete="off"
          placeholder="ms"
        />
      }
    </div>
    <Field label="Where you play from" value={edit @draft.place} required/>
    if offer is some(open) { <ChangeWarning offer={open}/> }
    if not agreed_in.is_empty() {
      <p class="alert warning">
        "An agreement or an acceptance stands in {wording.names(agreed_in)}. If saving to all your groups changes a figure there, that group's agreements and acceptance end."
      </p>
    }
    <div class="row" aria-busy={save.running}>
      <button class="primary">"Save my figures"</button>
      if has_other_groups {
        <button name="to_all" value="true">"Save to all my groups"</button>
      }
    </div>
  </form>
}

view ChangeWarning(offer: Proposal) {
  if offer.started is not none {
    <p class="alert warning">"Figures can't be changed while the move is under way."</p>
    return
  }
  if has_agreement(offer) {
    <p class="alert warning">
      "If you change a figure, everyone who has agreed to {offer.server.name} will be asked again."
    </p>
  }
  if offer.accepted is not none {
    <p class="alert warning">"If you change a figure, the move will have to be accepted again."</p>
  }
}
