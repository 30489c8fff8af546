// Draws everyone's delay on one server, along a line that starts at 0.
import avatar { Avatar }
import ../../src/report { Report }
import ../../src/standings { Standing }

// Every server's line ends at the same delay, so that they can be compared by eye.
fn longest(group: Report) -> Int { group.ranking.map(it => it.worst).max() else 1 }

fn percent(group: Report, delay: Int) -> Int { delay * 100 / longest(group) }

fn worst_now(group: Report) -> Int? {
  group.ranking.first_where(it => it.server_id == group.home.id)?.worst
}

pub view Spread(group: Report, standing: Standing) {
  live described = standing.outcomes.map(it => "{it.name} {it.delay} ms").join(", ")
  live from = percent(group, standing.best)
  live my_id = group.players.first_where(player => player.is_me)?.id

  <div class="spread" role="img" aria-label={@described}>
    if worst_now(group) is some(delay) {
      <div class="now-line" style.left="{percent(group, delay)}%"></div>
    }
    <div
      class="spread-range"
      style.left="{@from}%"
      style.width="{percent(group, standing.worst) - @from}%"
    ></div>
    for outcome in standing.outcomes {
      <span
        class="spread-dot"
        class.mine={outcome.player_id == @my_id}
        title="{outcome.name}: {outcome.delay} ms"
        style.left="{percent(group, outcome.delay)}%"
      >
        if outcome.delay == standing.worst { <Avatar name={outcome.name}/> }
      </span>
    }
  </div>
}

pub view SpreadLegend(group: Report) {
  <p class="legend muted">
    <span><i></i>"A member"</span>
    if group.players.any(player => player.is_me) { <span><i class="mine"></i>"You"</span> }
    if worst_now(group) is not none { <span><i class="dashed"></i>"The worst delay now"</span> }
    <span>"Each line runs from 0 to {longest(group)} ms. Initials show who does worst."</span>
  </p>
}
