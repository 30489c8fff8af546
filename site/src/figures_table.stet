// Everyone's figures, with a row for each server and a column for each member.
import fields
import extra/data_table
import ../../src/report { Player, Report }

data ServerRow { id: Text, name: Text }
ServerRow is fields.Fields

pub view FiguresTable(group: Report) {
  live rows = group.servers.map(server => ServerRow { id: server.id, name: server.name })
  live columns = columns_for(group.players)
  live table = data_table.table(@rows, row => row.id, @columns, is_paged: false)

  <div class="stack figures-table">
    <hgroup>
      <h2>"Everyone's figures"</h2>
      <p>"In milliseconds. Once a server has them all, its worst is marked."</p>
    </hgroup>
    <data_table.Table table={@table} label="Everyone's figures" class="pin-first" cards={false}>
      view cell(row, field) {
        if group.players.first_where(player => player.id == field) is some(player) {
          <FigureCell players={group.players} player={player} server_id={row.id}/>
        } else {
          <span class="row typed">
            "{row.name} " if row.id == group.home.id { <span class="badge">"Now"</span> }
          </span>
        }
      }
    </data_table.Table>
  </div>
}

// A member's column has their id as its field.
fn columns_for(players: [Player]) -> List<data_table.Column> {
  var columns: List<data_table.Column> = [
    data_table.column("name", "Server", sortable: false, width: 150),
  ]
  for player in players {
    columns.push(
      data_table.column(player.id, player.name, sortable: false, numeric: true, has_data: false)
    )
  }

  columns
}

view FigureCell(players: List<Player>, player: Player, server_id: Text) {
  if player.delays.get(server_id) is some(delay) {
    is_worst = players.all(other => other.delays.get(server_id) is some(theirs) and theirs <= delay)
    <span class="figure" class.worst={is_worst}>{delay}</span>
  } else {
    <span class="figure muted" role="img" aria-label="No figure">"–"</span>
  }
}
