// The moves that are waiting for an engineer, or are under way.
import fields
import extra/data_table
import widgets/relative_time { RelativeTime }
import ../../src/move_list { Move }

data MoveRow { group: Text, size: Int, from: Text, to: Text, accepted_at: Moment, move: Move }
MoveRow is fields.Fields

fn MoveRow.new(move: Move) -> MoveRow {
  Move { group, size, route, accepted_at, .. } = move
  MoveRow { group, size, from: route.from, to: route.to, accepted_at, move }
}

// The server's order is the order to work in, so none of these sorts.
fn columns() -> List<data_table.Column> {
  [
    data_table.column("group", "Group", sortable: false, width: 280),
    data_table.column("size", "Players", sortable: false, width: 96, numeric: true),
    data_table.column("from", "From", sortable: false),
    data_table.column("to", "To", sortable: false),
    data_table.column("accepted_at", "Accepted", sortable: false),
    data_table.column("started", "Started", sortable: false, has_data: false),
    data_table.column("state", "Status", sortable: false, width: 200, has_data: false),
  ]
}

// `held_up` has the groups whose move would slow a disabled player.
pub view MoveTable(moves: List<Move>, held_up: Set<Text>) {
  live rows = moves.map(move => MoveRow(move))
  live table = data_table.table(@rows, row => row.move.id, columns(), is_paged: false)

  <data_table.Table table={@table} label="Moves to make" class="moves">
    view cell(row, field) {
      match field {
        "group" => <a class="row-link typed" href="/desk/{row.move.id}">{row.group}</a>
        "accepted_at" => <RelativeTime at={row.accepted_at} is_past={true}/>
        "started" => if row.move.started is some(started) {
          <div class="two-lines">
            <RelativeTime at={started.at} is_past={true}/>
            <small class="muted" title={started.by}>"by {started.by}"</small>
          </div>
        } else {
          "–"
        }
        "state" => <MoveBadge move={row.move} is_held_up={held_up.has(row.move.id)}/>
        else => "{@table.cell_text(row, field)}"
      }
    }
  </data_table.Table>
}

view MoveBadge(move: Move, is_held_up: Bool) {
  if move.is_overdue {
    <span class="badge danger">"Overdue"</span>
  } else if move.started is not none {
    <span class="badge primary">"Under way"</span>
  } else if move.is_retired {
    <span class="badge">"Server retired"</span>
  } else if is_held_up {
    <span class="badge">"Player disabled"</span>
  } else {
    <span class="badge warning">"Ready to start"</span>
  }
}
