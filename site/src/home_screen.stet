// A player's groups, and the form that starts another.
import avatar { Avatar }
import icons { Icon }
import router
import widgets/dialog
import ../../src/account
import ../../src/groups
import ../../src/report { Report }
import ../../src/servers { ListedServer }
import ./layout { Field, Shell }
import ./situation { Situation }
import ./words

view HomeScreen() at "/" in Shell {
  live my_groups = await Server.groups.mine()
  live listed = await Server.servers.list()
  live me = await Server.account.me()
  var is_starting = false

  <title>"Your groups"</title>
  <header>
    <hgroup>
      <h1>"Your groups"</h1>
      <p>"Find the server where your worst-connected friend does best."</p>
    </hgroup>
    <button class="primary" disabled={@listed.is_empty()} on.click={@is_starting = true}>
      <Icon name={icons.plus}/>"Start a group"
    </button>
  </header>
  if @listed.is_empty() {
    <p class="alert">
      "The engineers haven't listed any servers yet, so there's nothing to compare. "
      if @me.is_engineer { <a href="/servers">"Add the first"</a> }
    </p>
  }
  if @my_groups.is_empty() {
    <div class="empty">
      <Icon name={icons.users}/>
      <h2>"You aren't in a group yet"</h2>
      <p>"Start one and send its link to your friends, or open the link that a friend sent you."</p>
    </div>
  }
  <ul class="group-cards">
    for group in @my_groups key group.id { <GroupCard group={group}/> }
  </ul>
  if @is_starting {
    <StartDialog servers={@listed} on.close={@is_starting = false}/>
  }
}

view GroupCard(group: Report) {
  live now = Situation(group)

  <li class="card stack group-card">
    <div class="row">
      <span class="badge {@now.tone}">{@now.label}</span>
      if @now is :moved
          and group.progress is some(progress)
          and words.route(progress.status) is some(route) {
        <small class="muted typed">{route}</small>
      }
    </div>
    <hgroup>
      <h2><a href="/groups/{group.id}">{group.name}</a></h2>
      <p>{words.summary(group)}</p>
    </hgroup>
    <div class="faces">
      for player in group.players { <Avatar name={player.name}/> }
    </div>
    if words.advice(group) is some(advice) { <p class="typed advice">{advice}</p> }
  </li>
}

view StartDialog(servers: List<ListedServer>, on.close) {
  <dialog.Dialog class="editor" aria-label="New group" on.close={on.close()}>
    <form
      on.submit={
        id = await Server.groups.start(form)
        router.push("/groups/{id}")
      }
    >
      <h2>"New group"</h2>
      <Field label="Group name" name="name" required autofocus autocomplete="off"/>
      <label>
        "Server you play on now"
        <select name="home_id" required>
          <option value="">"Choose…"</option>
          for server in servers { <option value={server.id}>{server.name}</option> }
        </select>
      </label>
      <Field label="Where you play from" name="place" placeholder="City or country" required/>
      <footer>
        <button type="button" on.click={on.close()}>"Cancel"</button>
        <button class="primary">"Start"</button>
      </footer>
    </form>
  </dialog.Dialog>
}
