// Every finding, with its position both as it was given and as it was converted.
import fields
import extra/data_table { DataTable }
import ../form/editor
import ../rules/crossing { Distances }
import ../rules/finding { Finding, Kind, Status }
import ../rules/levee { Levee }
import ../rules/priority { Priority }
import ../rules/report { Report }
import ../state/work
import ../wording
import ./status_note { StatusNote }
import ./symbols { KindIcon, PriorityBadge }

data Row {
  id: Int,
  tag: Text,
  kind: Kind,
  condition: Text,
  note: Text,
  side: Text,
  given: Text,
  is_by_landmark: Bool,
  length: Int,
  own_priority: Priority,
  // A closed finding has none.
  priority: Priority?,
  status: Status,
  // These are empty for a finding that's held or closed.
  foot: Int? = none,
  stations: Text = "",
}

Row is fields.Fields

fn Row.of(entry: Finding, ground: Levee) -> Row {
  Row {
    id: entry.id,
    tag: "#{entry.id}",
    kind: entry.condition.kind,
    condition: entry.condition.label,
    note: entry.note,
    side: entry.side.label,
    given: wording.position(entry.position, ground),
    is_by_landmark: entry.position is not :station(_),
    length: entry.length,
    own_priority: entry.condition.priority,
    priority: none,
    status: entry.status(),
  }
}

// A held finding is listed at its worst case, so that no sort or filter buries it.
fn rows(findings: Report, ground: Levee, distances: Distances) -> List<Row> {
  placed = findings.members().map(it => Row {
    ..Row.of(it.placed.finding, ground),
    priority: it.priority,
    foot: it.placed.span.from,
    stations: wording.stations(it.placed.span, ground.survey),
  })

  held = findings.held.map(it => Row {
    ..Row.of(it.finding, ground),
    priority: findings.at_worst(it, distances),
  })

  closed = findings.closed.map(it => Row {
    ..Row.of(it, ground),
    given: wording.position_with_reach(it.position, ground),
  })

  placed + held + closed
}

const priority_options =
  Priority.all.map(it => data_table.FilterOption { value: it.name, label: it.label })

const status_options =
  Status.all.map(it => data_table.FilterOption { value: it.name, label: it.label })

pub view FindingTable() {
  // There's no room for another column, so a status goes under the finding's name.
  live columns = [
    data_table.column("id", "No.", also_shows: ["tag"]),
    data_table.column("condition", "Finding", also_shows: ["note", "kind"]),
    data_table.column("side", "Side", filter: true),
    data_table.column("stations", "Stations", sortable: false, also_shows: ["given"]),
    data_table.column("foot", "Along", numeric: true),
    data_table.column("length", "Length", numeric: true),
    data_table.column("priority", "Priority", filter: true, options: priority_options),
    data_table.column("status", "Status", filter: true, options: status_options, hidden: true),
  ].filter(it => it.field != "status" or work.is_follow_up)
  live table = data_table.table(
    rows(work.report, work.levee, work.current.distances),
    row => "{row.id}",
    @columns,
    default_sort: "id",
  )

  <DataTable
    table={@table}
    label="Findings"
    class="in-pane"
    empty="No findings yet. Record the first one in the form."
  >
    view cell(row, field) {
      match field {
        "id" => <button
          class="link row-link"
          aria-label="Open #{row.id}"
          aria-current={editor.open_id == row.id}
          on.click={editor.open(row.id)}
        >
          {row.tag}
        </button>
        "condition" => <div>
          <span class="what"><KindIcon kind={row.kind}/>{row.condition}</span>
          if work.current.finding(row.id) is some(entry) { <StatusNote entry={entry}/> }
          <small>{row.note}</small>
        </div>
        "stations" if row.status == :closed => <small>{row.given}</small>
        "stations" => <div>
          if row.foot is none { <b class="pending">"To clarify"</b> } else { "{row.stations}" }
          if row.is_by_landmark or row.foot is none { <small>{row.given}</small> }
        </div>
        "foot" => if row.foot is some(foot) { "{wording.feet(foot)}" }
        "length" => "{wording.feet(row.length)}"
        "priority" => if row.priority is some(priority) {
          <div>
            <PriorityBadge priority={priority}/>
            if priority != row.own_priority {
              if row.foot is none {
                <small>"at worst, or {row.own_priority.label} by itself"</small>
              } else {
                <small class="raised">"↑ from {row.own_priority.label}"</small>
              }
            }
          </div>
        }
        else => "{@table.cell_text(row, field)}"
      }
    }
  </DataTable>
}
