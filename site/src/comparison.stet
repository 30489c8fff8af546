// Who would gain or lose by moving to one server.
import avatar { Avatar }
import ../../src/report { Report }
import ../../src/standings { Outcome, Standing }

pub view Comparison(group: Report, standing: Standing, children: view()) {
  live is_home = standing.server_id == group.home.id
  live largest = standing.outcomes.map(it => (it.added else 0).abs()).max() else 0

  <aside id="comparison" class="card stack comparison" aria-label="Who gains and who loses">
    <hgroup>
      <h2 class="typed">
        if @is_home {
          "Staying on {standing.name}"
        } else {
          "If the group moved to {standing.name}"
        }
      </h2>
      <p>{verdict(group, standing)}</p>
    </hgroup>
    <ul class="outcomes">
      for outcome in standing.outcomes {
        <li>
          <Avatar name={outcome.name}/>
          <strong class="typed">{outcome.name}</strong>
          if @is_home {
            <span class="number">"{outcome.delay} ms"</span>
          } else {
            <Change outcome={outcome} largest={@largest}/>
          }
        </li>
      }
    </ul>
    children()
  </aside>
}

fn verdict(group: Report, standing: Standing) -> Text {
  home = group.ranking.first_where(it => it.server_id == group.home.id)
    else return "The worst delay would be {standing.worst} ms. {group.home.name} still needs figures."
  if standing.server_id == home.server_id {
    "The worst delay is {home.worst} ms."
  } else if standing.worst == home.worst {
    "The worst delay stays at {home.worst} ms."
  } else {
    direction = if standing.worst < home.worst { "falls" } else { "rises" }
    "The worst delay {direction} from {home.worst} ms to {standing.worst} ms."
  }
}

// A gain's bar grows one way from the middle, and a loss's the other. `largest` fills its half.
view Change(outcome: Outcome, largest: Int) {
  if (outcome.now, outcome.added) is (some(now), some(added)) {
    <span class="change" class.success={added < 0} class.danger={added > 0}>{in_words(added)}</span>
    <small class="muted number">"{now} → {outcome.delay} ms"</small>
    <div class="change-track" aria-hidden="true">
      if added != 0 {
        <div
          class="change-bar"
          class.gain={added < 0}
          style.width="{added.abs() * 50 / largest}%"
        ></div>
      }
    </div>
  } else {
    <span class="change muted">"Not known"</span>
    <small class="muted number">"? → {outcome.delay} ms"</small>
  }
}

fn in_words(added: Int) -> Text {
  if added == 0 {
    "No change"
  } else if added < 0 {
    "{-added} ms faster"
  } else {
    "{added} ms slower"
  }
}
