// The engineers' moves to make, and their queue of requests.
import fields
import extra/data_table { DataTable }
import widgets/relative_time { RelativeTime }
import ../../src/desk { Ticket }
import ../../src/disabled
import ../../src/move_list
import ../../src/progress { Phase }
import ./layout { Shell }
import ./move_table { MoveTable }
import ./words

table Label | text: Str             | tone: Literal {
  waiting   | "Needs an answer"     | "warning"
  stalled   | "Waiting for figures" | ""
  offered   | "Offer made"          | "primary"
  accepted  | "Accepted"            | "warning"
  under_way | "Under way"           | "primary"
  moved     | "Moved"               | "success"
  declined  | "Declined"            | ""
  withdrawn | "Withdrawn"           | ""
}

fn Label.new(phase: Phase) -> Label {
  match phase {
    :needs_answer => :waiting
    :stalled => :stalled
    :offer_needs_figures | :offer_needs_agreement | :offer_needs_acceptance => :offered
    :accepted => :accepted
    :moving => :under_way
    :moved => :moved
    :declined => :declined
    :withdrawn => :withdrawn
  }
}

pub view StatusBadge(phase: Phase) {
  live label = Label(phase)

  <span class="badge {@label.tone}">{@label.text}</span>
}

data TicketRow {
  id: Text,
  group: Text,
  places: Text,
  home: Text,
  worst_now: Int?,
  fairest: Text,
  saving: Int?,
  asked_at: Moment,
  status: Label,
  route: Text?,
}

TicketRow is fields.Fields

fn TicketRow.new(ticket: Ticket) -> TicketRow {
  Ticket { id, group, places, home, worst_now, fairest, asked_at, phase, status } = ticket
  TicketRow {
    id,
    group,
    places: places.join(" · "),
    home,
    worst_now,
    fairest: fairest?.server else "",
    saving: saving(ticket),
    asked_at,
    status: Label(phase),
    route: words.route(status),
  }
}

// How much the fairest server would take off the group's worst delay.
fn saving(ticket: Ticket) -> Int? { (try ticket.worst_now) - (try ticket.fairest).delay }

fn columns() -> List<data_table.Column> {
  statuses =
    Label.all.map(label => data_table.FilterOption { value: label.name, label: label.text })
  [
    data_table.column("group", "Group", width: 280, also_shows: ["places"]),
    data_table.column("home", "On"),
    data_table.column("worst_now", "Worst now", numeric: true),
    data_table.column("fairest", "Fairest"),
    data_table.column("saving", "Would save", numeric: true),
    data_table.column("asked_at", "Asked"),
    data_table.column("status", "Status", filter: true, options: statuses, width: 200, also_shows: [
      "route",
    ]),
  ]
}

view DeskScreen() at "/desk" in Shell {
  live tickets = await Server.desk.queue()
  live moves = await Server.move_list.all()
  live holdups = await Server.disabled.holdups()
  live rows = @tickets.map(ticket => TicketRow(ticket))
  live table = data_table.table(@rows, row => row.id, columns())
  live waiting = @rows.count(row => row.status is :waiting)

  <title>"Desk"</title>
  <header>
    <hgroup>
      <h1>"Lag desk"</h1>
      <p>"{@waiting.with_noun("request needs", "requests need")} an answer."</p>
    </hgroup>
  </header>
  <h2>"Moves to make"</h2>
  if @moves.is_empty() {
    <p class="muted">"No group is waiting to be moved."</p>
  } else {
    <MoveTable moves={@moves} held_up={Set.of(@holdups.map(it => it.group_id))}/>
  }
  <h2 class="part">"Requests"</h2>
  <DataTable table={@table} label="Requests" empty="No group has asked for a move yet.">
    view cell(row, field) {
      match field {
        "group" => <div class="two-lines">
          <a class="row-link" href="/desk/{row.id}">{row.group}</a>
          <small class="muted" title={row.places}>{row.places}</small>
        </div>
        "worst_now" => "{in_ms(row.worst_now)}"
        "saving" => "{in_ms(row.saving)}"
        "asked_at" => <RelativeTime at={row.asked_at} is_past={true}/>
        "status" => <div class="two-lines">
          <div><span class="badge {row.status.tone}">{row.status.text}</span></div>
          if row.route is some(route) { <small class="muted" title={route}>{route}</small> }
        </div>
        else => "{@table.cell_text(row, field)}"
      }
    }
  </DataTable>
}

fn in_ms(delay: Int?) -> Text {
  if delay is some(known) { "{known} ms" } else { "–" }
}
