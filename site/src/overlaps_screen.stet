// All of a researcher's overlaps, in one table.
import fields
import extra/data_table { DataTable }
import ../../src/overlap { Stage }
import ../../src/overlaps { ShownOverlap }
import ./layout { Shell }
import ./overlap_views { place_of, plan_title }
import ./stages { StageBadge }

data Row {
  id: Text,
  place: Text,
  months: Text,
  month_count: Int,
  plan: Text,
  other: Text,
  status: Text,
  stage: Stage,
}

Row is fields.Fields

fn row_for(shown: ShownOverlap) -> Row {
  Row {
    id: shown.id,
    place: place_of(shown),
    months: shown.shared?.months.label() else "",
    month_count: shown.shared?.months.count() else 0,
    plan: plan_title(shown),
    other: shown.other?.name else "Anonymous",
    status: stages.label(shown.stage),
    stage: shown.stage,
  }
}

view OverlapsScreen() at "/overlaps" in Shell {
  live all_overlaps = await Server.overlaps.mine()
  live columns = [
    data_table.column("place", "Shared part", cell_class: "wrap", also_shows: ["months"]),
    data_table.column("month_count", "Months"),
    data_table.column("plan", "Your plan", filter: true, cell_class: "wrap"),
    data_table.column("other", "With"),
    data_table.column("status", "Status", filter: true),
  ]
  live table = data_table.table(@all_overlaps.map(row_for), row => row.id, @columns)

  <title>"Your overlaps"</title>
  <hgroup>
    <h1>"Your overlaps"</h1>
    <p>"Wherever another plan shares a subject, a region and a month with one of yours."</p>
  </hgroup>
  <DataTable table={@table} label="Your overlaps" empty="No other plan overlaps any of yours.">
    view cell(row, field) {
      match field {
        "place" => <div class="two-lines">
          <a class="row-link" href="/overlaps/{row.id}">{row.place}</a>
          <small class="muted">{row.months}</small>
        </div>
        "status" => <StageBadge stage={row.stage}/>
        else => "{@table.cell_text(row, field)}"
      }
    }
  </DataTable>
}
