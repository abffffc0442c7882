// The presence table, with a row for each plant and a column for each size group.
import fields
import extra/data_table
import ../rules/presence { Call, Row }
import ../state/commands
import ../state/editor { Selection }
import ../state/findings

// The columns that the table can be sorted by. `position` tells apart two lanes with one number.
data Summary { position: Size, lane: Int, plant: Text, present: Int, missing: Int }
pub Summary is fields.Fields

fn summarize(row: Row) -> Summary {
  Summary {
    position: row.samples[0].lane,
    lane: row.samples[0].number,
    plant: row.name(),
    present: row.calls.count(call => call is :present),
    missing: row.calls.count(call => call is :missing(_)),
  }
}

pub view PresenceTable() {
  live groups = findings.table.groups.list

  // A group's column has its position for a name.
  live columns = [data_table.column("plant", "Plant"), data_table.column("lane", "Lane", width: 76)]
    + List.filled_by(@groups.size, i => {
      data_table.column(
        "{i}",
        "{@groups[i].size()}",
        width: 52,
        cell_class: "call-cell",
        has_data: false,
      )
    })
    + [
      data_table.column("present", "Present", width: 96),
      data_table.column("missing", "Missing", width: 96),
    ]
  live table = data_table.table(
    findings.table.rows.map(summarize),
    row => "{row.position}",
    @columns,
    default_sort: "lane",
    is_paged: false,
  )

  <data_table.Table
    id="presence"
    table={@table}
    label="Presence table"
    cards={false}
    class="pin-first"
  >
    view cell(summary, field) {
      row = findings.table.row_for(:first, summary.position) else return
      if field.to_int() is some(group) {
        if row.calls.get(group) is some(call) { <CallCell row={row} group={group} call={call}/> }
      } else if field == "plant" {
        <button
          class="link"
          on.click={commands.show_on_gel(row.samples[0].run, Selection { lane: row.samples[0].lane })}
        >
          {summary.plant}
        </button>
        if row.is_failed() { " " <span class="badge danger">"failed"</span> }
      } else {
        {@table.cell_text(summary, field)}
      }
    }
  </data_table.Table>
  <p class="legend">
    <span><span class="call present">"1"</span>"Present"</span>
    <span><span class="call absent">"0"</span>"Absent"</span>
    <span>
      <span class="call missing">"?"</span>"Missing data, which is never counted as absence"
    </span>
  </p>
}

fn describe(call: Call) -> Text {
  match call {
    :present => "present"
    :absent => "absent"
    :missing(doubt) => "missing, because {doubt.explanation}"
  }
}

// The keyboard reaches the same bands through the plant's name, so these aren't tab stops.
view CallCell(row: Row, group: Int, call: Call) {
  live mark = row.samples[0].bands.find_where(band => findings.table.group_of(band) == group)
  live size = findings.table.groups.list.get(group)?.size() else 0
  live description = "{row.name()} at {@size} bp: {describe(call)}"

  <button
    class="plain call"
    class.present={call is :present}
    class.absent={call is :absent}
    class.missing={call is :missing(_)}
    class.selected={
      findings.selected_group == group and editor.shown.selection?.lane == row.samples[0].lane
    }
    tabindex="-1"
    aria-label={@description}
    data-tip={@description}
    on.click={commands.show_on_gel(row.samples[0].run, Selection { lane: row.samples[0].lane, mark: @mark })}
  >
    {call.symbol()}
  </button>
}
