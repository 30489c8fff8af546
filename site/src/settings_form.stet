// The captain's form, for the group's name and the server that it's on.
import calls { Edit }
import editing { Draft }
import widgets/toasts
import ../../src/groups { Settings }
import ../../src/report { Report }
import ./layout { Field }
import ./saving

pub view SettingsForm(group: Report) {
  live saved = Settings { name: group.name, home_id: group.home.id }
  var draft = Draft.of(@saved)
  live is_home_fixed = group.terms.step.is_open

  // A choice that was left in the hidden field would get every save refused.
  task drop_correction {
    restart on @is_home_fixed

    if @is_home_fixed { @draft.home_id.set(group.home.id) }
  }

  action save(change: Edit<Settings>) {
    skip if running

    await Server.groups.update(group.id, change)
    toasts.show("The settings are saved.", kind: :success)
  }

  <form
    class="card"
    edits={edit @draft}
    key={group.id}
    on.submit={
      saving.refuse_if_running(save.running)
      save(saving.read_settings(form))
    }
  >
    <h2>"Settings"</h2>
    <Field label="Group name" value={edit @draft.name} required/>
    if not @is_home_fixed {
      <div>
        <label>
          "Server you play on now"
          <select value={edit @draft.home_id}>
            for server in group.servers { <option value={server.id}>{server.name}</option> }
          </select>
        </label>
        <small class="muted">
          "You can correct this whenever no request is open. The others then have to confirm it."
        </small>
      </div>
    }
    <button aria-busy={save.running}>"Save"</button>
  </form>
}
