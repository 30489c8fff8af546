// The engineers' list of servers, with their private capacity notes.
import editing { Draft }
import fields
import icons { Icon }
import extra/data_table
import widgets/dialog
import ../../src/servers { Details, Headroom, ManagedServer }
import ./headroom { HeadroomBadge }
import ./layout { Field, MessageField, Shell }

data ServerRow { id: Text, name: Text, is_retired: Bool, headroom: Headroom, note: Text }
ServerRow is fields.Fields

fn ServerRow.new(server: ManagedServer) -> ServerRow {
  Details { name, headroom, note, is_retired } = server.details
  ServerRow { id: server.id, name, is_retired, headroom, note }
}

view ServersScreen() at "/servers" in Shell {
  live managed = await Server.servers.managed()
  var is_adding = false
  var edited_id: Text? = none

  <title>"Servers"</title>
  <header>
    <hgroup>
      <h1>"Servers"</h1>
      <p>"Players see the names. Only engineers see the room and the notes."</p>
    </hgroup>
    <button class="primary" on.click={@is_adding = true}>
      <Icon name={icons.plus}/>"Add a server"
    </button>
  </header>
  <ServerTable servers={@managed} on.choose={@edited_id = value}/>
  if @is_adding { <NewServerDialog on.close={@is_adding = false}/> }
  if @managed.first_where(server => server.id == @edited_id) is some(server) {
    <EditServerDialog server={server} on.close={@edited_id = none}/>
  }
}

view ServerTable(servers: List<ManagedServer>, on.choose: Text) {
  live columns = [
    data_table.column("name", "Server", width: 220),
    data_table.column("is_retired", "Status", width: 150),
    data_table.column("headroom", "Room", width: 150),
    data_table.column("note", "Capacity note", sortable: false),
    data_table.actions_column("Edit"),
  ]
  live table = data_table.table(
    servers.map(server => ServerRow(server)),
    row => row.id,
    @columns,
    is_paged: false,
  )

  <data_table.Table
    table={@table}
    label="Servers"
    empty="Add the locations that the game shows, so that players can enter their delays."
  >
    view cell(row, field) {
      match field {
        "name" => <strong class="typed">{row.name}</strong>
        "is_retired" => <span class="status" class.success={not row.is_retired}>
          if row.is_retired { "Retired" } else { "In service" }
        </span>
        "headroom" => <HeadroomBadge headroom={row.headroom}/>
        "note" => <span class="typed">{row.note}</span>
        else => <button
          class="ghost icon"
          aria-label="Edit {row.name}"
          on.click={on.choose(row.id)}
        >
          <Icon name={icons.pencil}/>
        </button>
      }
    }
  </data_table.Table>
}

view NewServerDialog(on.close) {
  var draft = Draft<Details>.blank()

  <dialog.Dialog class="editor" aria-label="New server" on.close={on.close()}>
    <form
      edits={edit @draft}
      key={1}
      on.submit={
        _ = await Server.servers.add(form)
        on.close()
      }
    >
      <h2>"New server"</h2>
      <ServerFields details={edit @draft}/>
      <footer>
        <button type="button" on.click={on.close()}>"Cancel"</button>
        <button class="primary">"Add"</button>
      </footer>
    </form>
  </dialog.Dialog>
}

view EditServerDialog(server: ManagedServer, on.close) {
  var draft = Draft.of(server.details)

  <dialog.Dialog class="editor" aria-label="Edit server" on.close={on.close()}>
    <form
      edits={edit @draft}
      key={server.id}
      on.submit={
        await Server.servers.update(server.id, form)
        on.close()
      }
    >
      <h2>"Edit {server.details.name}"</h2>
      <ServerFields details={edit @draft}/>
      <div>
        <label><input type="checkbox" checked={edit @draft.is_retired}/>"Retired"</label>
        <small class="muted">
          "No group can move to a retired server. Only those that are on it still see it."
        </small>
      </div>
      <footer>
        <button type="button" on.click={on.close()}>"Cancel"</button>
        <button class="primary">"Save"</button>
      </footer>
    </form>
  </dialog.Dialog>
}

view ServerFields(edit details: Draft<Details>) {
  <Field
    label="Name"
    value={edit @details.name}
    placeholder="As the game shows it"
    required
    autofocus
  />
  <label>
    "Room"
    <select value={edit @details.headroom}>
      for choice in Headroom.all {
        <option value={choice.name}>{headroom.label(choice)}</option>
      }
    </select>
  </label>
  <MessageField label="Capacity note" value={edit @details.note} data-never-store=""/>
}
