// Every finding, with its position both as it was given and as it was converted.
import fields
import extra/data_table { DataTable }
import ../form/editor
import ../rules/finding { Finding, Kind, Status }
import ../rules/levee { Levee }
import ../rules/priority { Priority }
import ../rules/standing { Standing }
import ../state/work
import ../wording
import ./status_note { StatusNote }
import ./symbols { KindIcon, PriorityBadge }

// A closed finding has no standing. The other fields are what the table shows, sorts and searches.
data Row {
  standing: Standing? = none,
  id: Int,
  tag: Text,
  kind: Kind,
  condition: Text,
  note: Text,
  side: Text,
  given: Text,
  is_by_landmark: Bool,
  length: Int,
  status: Status,
  priority: Priority? = none,
  foot: Int? = none,
  stations: Text = "",
}

Row is fields.Fields

fn Row.of(finding: Finding, ground: Levee) -> Row {
  Row {
    id: finding.id,
    tag: "#{finding.id}",
    kind: finding.condition.kind,
    condition: finding.condition.label,
    note: finding.note,
    side: finding.side.label,
    given: wording.position(finding.position, ground),
    is_by_landmark: finding.position is not :station(_),
    length: finding.length,
    status: finding.status(),
  }
}

// A held finding is listed at its worst case, so that no sort or filter buries it.
fn Row.of_open(standing: Standing, ground: Levee) -> Row {
  row = Row { ..Row.of(standing.finding, ground), standing, priority: standing.priority }
  :placed(span) = standing.place else return row
  Row { ..row, foot: span.from, stations: wording.stations(span, ground.survey) }
}

fn Row.of_closed(finding: Finding, ground: Levee) -> Row {
  Row { ..Row.of(finding, ground), given: wording.position_with_reach(finding.position, ground) }
}

fn rows(standings: [Standing], closed: [Finding], ground: Levee) -> List<Row> {
  standings.map(it => Row.of_open(it, ground)) + closed.map(it => Row.of_closed(it, ground))
}

const priority_options =
  Priority.all.map(it => data_table.FilterOption { value: it.name, label: it.label })

const status_options =
  Status.all.map(it => data_table.FilterOption { value: it.name, label: it.label })

pub view FindingTable() {
  // There's no room for another column, so a status goes under the finding's name.
  live columns = [
    data_table.column("id", "No.", also_shows: ["tag"]),
    data_table.column("condition", "Finding", also_shows: ["note", "kind"]),
    data_table.column("side", "Side", filter: true),
    data_table.column("stations", "Stations", sortable: false, also_shows: ["given"]),
    data_table.column("foot", "Along", numeric: true),
    data_table.column("length", "Length", numeric: true),
    data_table.column("priority", "Priority", filter: true, options: priority_options),
    data_table.column("status", "Status", filter: true, options: status_options, hidden: true),
  ].filter(it => it.field != "status" or work.is_follow_up)
  live table = data_table.table(
    rows(work.standings, work.report.closed, work.levee),
    row => "{row.id}",
    @columns,
    default_sort: "id",
  )

  <DataTable
    table={@table}
    label="Findings"
    class="in-pane"
    empty="No findings yet. Record the first one in the form."
  >
    view cell(row, field) {
      match field {
        "id" => <button
          class="link row-link"
          aria-label="Open #{row.id}"
          aria-current={editor.open_id == row.id}
          on.click={editor.open(row.id)}
        >
          {row.tag}
        </button>
        "condition" => <div>
          <span class="what"><KindIcon kind={row.kind}/>{row.condition}</span>
          if work.current.finding(row.id) is some(finding) { <StatusNote finding={finding}/> }
          <small>{row.note}</small>
        </div>
        "stations" => match row.standing {
          some(standing) => <div>
            if standing.is_held() { <b class="pending">"To clarify"</b> } else { "{row.stations}" }
            if row.is_by_landmark or standing.is_held() { <small>{row.given}</small> }
          </div>
          none => <small>{row.given}</small>
        }
        "foot" => if row.foot is some(foot) { "{wording.feet(foot)}" }
        "length" => "{wording.feet(row.length)}"
        "priority" => if row.standing is some(standing) { <PriorityCell standing={standing}/> }
        else => "{@table.cell_text(row, field)}"
      }
    }
  </DataTable>
}

view PriorityCell(standing: Standing) {
  own = standing.finding.condition.priority

  <div>
    <PriorityBadge priority={standing.priority}/>
    if standing.is_above_own_priority() {
      if standing.is_held() {
        <small>"at worst, or {own.label} by itself"</small>
      } else {
        <small class="raised">"↑ from {own.label}"</small>
      }
    }
  </div>
}
