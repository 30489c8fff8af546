// The ranked servers, beside who would gain or lose on the one that's chosen.
import fields
import extra/data_table
import ../../share/wording
import ../../src/report { Report }
import ../../src/servers { ManagedServer }
import ../../src/standings { Standing, Unranked }
import ./comparison { Comparison }
import ./headroom { HeadroomBadge }
import ./situation { offer_in }
import ./spread { Spread, SpreadLegend }

// Only an engineer has `capacities`. `footer` goes under the chosen server's gains and losses.
pub view RankingView(group: Report, capacities: List<ManagedServer> = [], footer: view(Standing)) {
  var chosen_id: Text? = none
  live chosen = to_compare(group, @chosen_id)

  <div class="with-aside part">
    <div class="stack">
      <hgroup>
        <h2>"Fairest servers"</h2>
        <p>
          "By the worst delay, and then by the gap between best and worst. Choose one to compare it."
        </p>
      </hgroup>
      <RankingTable
        group={group}
        capacities={capacities}
        chosen_id={@chosen?.server_id}
        on.choose={
          @chosen_id = value
          Window.scroll_into_view("comparison")  // On a phone, it's below the list.
        }
      />
      if not group.ranking.is_empty() { <SpreadLegend group={group}/> }
      if not group.unranked.is_empty() { <UnrankedList servers={group.unranked}/> }
    </div>
    if @chosen is some(standing) {
      <Comparison group={group} standing={standing}>footer(standing)</Comparison>
    }
  </div>
}

// The chosen server, or else the one on offer, or else the best one that the group could move to.
fn to_compare(group: Report, chosen_id: Text?) -> Standing? {
  for id in [chosen_id, offer_in(group)?.server.id] {
    if group.ranking.first_where(it => it.server_id == id) is some(found) { return found }
  }

  group.ranking.first_where(it => it.server_id != group.home.id)
}

data RankedRow { place: Int, name: Text, worst: Int, gap: Int, standing: Standing }
RankedRow is fields.Fields

fn RankedRow.new(standing: Standing) -> RankedRow {
  Standing { place, name, worst, best, .. } = standing
  RankedRow { place, name, worst, gap: worst - best, standing }
}

view RankingTable(
  group: Report,
  capacities: List<ManagedServer>,
  chosen_id: Text?,
  on.choose: Text,
) {
  live columns = [
    data_table.column("name", "Server", sortable: false, width: 210),
    data_table.column(
      "spread",
      "Everyone's delay",
      sortable: false,
      cell_class: "spread-cell",
      has_data: false,
    ),
    data_table.column("worst", "Worst", sortable: false, width: 88, numeric: true),
    data_table.column("gap", "Gap", sortable: false, width: 88, numeric: true),
    data_table.column(
      "room",
      "Room",
      sortable: false,
      hidden: capacities.is_empty(),
      width: 132,
      has_data: false,
    ),
  ]
  live rows = group.ranking.map(standing => RankedRow(standing))
  live table = data_table.table(@rows, row => row.standing.server_id, @columns, is_paged: false)

  <data_table.Table
    table={@table}
    label="Fairest servers"
    class="ranking"
    empty="A server is ranked once every member has given a figure for it."
  >
    view cell(row, field) {
      id = row.standing.server_id
      match field {
        "name" => <span class="ranked-name">
          <span class="place" class.first={row.place == 1}>{row.place}</span>
          <button
            class="plain row-link typed"
            aria-label="Compare {row.name}"
            aria-current={if id == chosen_id { "true" }}
            on.click={on.choose(id)}
          >
            {row.name}
          </button>
          if id == group.home.id { <span class="badge">"Now"</span> }
          if id == offer_in(group)?.server.id { <span class="badge primary">"Offered"</span> }
        </span>
        "spread" => <Spread group={group} standing={row.standing}/>
        "worst" => <strong>"{row.worst} ms"</strong>
        "gap" => "{row.gap} ms"
        else => <HeadroomBadge
          headroom={capacities.first_where(it => it.id == id)?.details.headroom else :unknown}
        />
      }
    }
  </data_table.Table>
}

// Servers that are waiting for the same people share a line.
view UnrankedList(servers: List<Unranked>) {
  <div class="unranked">
    <h3>"Not ranked yet"</h3>
    <ul>
      for (people, names) in by_people(servers) key people {
        <li class="typed">
          <strong>{wording.names(names)}</strong><span class="muted">": waiting for {people}"</span>
        </li>
      }
    </ul>
  </div>
}

fn by_people(servers: [Unranked]) -> List<(Text, List<Text>)> {
  var names = Map<Text, List<Text>>()
  for server in servers {
    names.get_or_insert(wording.names(server.waiting_for), []).push(server.name)
  }

  names.into_list()
}
