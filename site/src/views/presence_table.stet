// The presence table, with a row for each plant and a column for each size group.
import fields
import extra/data_table
import ../rules/frame { well_count }
import ../rules/presence { Call, Row }
import ../rules/sample { Sample }
import ../state/commands
import ../state/editor { Selection }
import ../state/findings
import ../state/notebook

// The columns that the table can be sorted by. `position` tells apart two lanes with one number,
// and `lane` counts on through the rerun, so that a row with no first lane comes after the others.
data Summary { position: Size, lane: Int, plant: Text, present: Int, missing: Int, unique: Int }
pub Summary is fields.Fields

fn summarize(position: Size, row: Row) -> Summary {
  Summary {
    position,
    lane: row.samples[0].number + well_count * Int(row.samples[0].run),
    plant: row.name(),
    present: row.calls.count(call => call is :present),
    missing: row.calls.count(call => call is :missing(_)),
    unique: findings.unique_sizes[position].size,
  }
}

pub view PresenceTable() {
  live groups = findings.table.groups.list

  // A group's column has its position for a name.
  live columns = [data_table.column("plant", "Plant"), data_table.column("lane", "Lane", width: 76)]
    + List.filled_by(@groups.size, i => {
      data_table.column(
        "{i}",
        "{@groups[i].size()}",
        width: 48,
        cell_class: "call-cell",
        has_data: false,
      )
    })
    + [
      data_table.column("present", "Present", width: 88),
      data_table.column("missing", "Missing", width: 88),
      data_table.column("unique", "Unique", width: 88),
    ]
  live table = data_table.table(
    List.filled_by(findings.table.rows.size, i => summarize(i, findings.table.rows[i])),
    row => "{row.position}",
    @columns,
    default_sort: "lane",
    is_paged: false,
  )

  <data_table.Table
    id="presence"
    table={@table}
    label="Presence table"
    cards={false}
    class="pin-first"
  >
    view body() {
      <data_table.Rows table={@table}>
        view row(index, shown) {
          <data_table.TableRow table={@table} index={index} row={shown}>
            view cell(summary, field) {
              row = findings.table.rows.get(summary.position) else return
              if field.to_int() is some(group) {
                if row.calls.get(group) is some(call) {
                  <CallCell row={row} group={group} call={call}/>
                }
              } else if field == "plant" {
                <button class="link" on.click={show(row.samples[0])}>{summary.plant}</button>
                if row.is_failed() { " " <span class="badge danger">"failed"</span> }
              } else if field == "lane" {
                if notebook.has_rerun { <LaneLinks row={row}/> } else { {row.label()} }
              } else {
                {@table.cell_text(summary, field)}
              }
            }
          </data_table.TableRow>
        }
      </data_table.Rows>
      <ShareRow columns={@columns}/>
    }
  </data_table.Table>
  <p class="legend">
    <span><span class="call present">"1"</span>"Present"</span>
    <span><span class="call absent">"0"</span>"Absent"</span>
    <span>
      <span class="call missing">"?"</span>"Missing data, which is never counted as absence"
    </span>
    if findings.table.rows.any(row => row.has_conflict()) {
      <span>
        <span class="call missing conflict">"?"</span>
        "The runs disagree, which counts as missing data"
      </span>
    }
  </p>
}

// It isn't one of the table's records, so no sort can move it.
view ShareRow(columns: [data_table.Column]) {
  <tr class="shares">
    for column in columns key column.field {
      if column.field == "plant" {
        <td role="rowheader">"Share"</td>
      } else if column.field.to_int() is some(group) and findings.shares.get(group) is some(share) {
        <td class="call-cell">
          if share is some(percent) { "{percent}%" } else { "?" }
        </td>
      } else {
        <td></td>
      }
    }
  </tr>
}

fn show(sample: Sample, mark: Size? = none) {
  commands.show_on_gel(sample.run, Selection { lane: sample.lane, mark })
}

view LaneLinks(row: Row) {
  for i, sample in row.samples key i {
    if i > 0 { "+" }
    <button
      class="link lane-link"
      class.struck={sample.is_failed}
      aria-label="{row.name()} in lane {sample.label()}{if sample.is_failed { ", which failed" } else { "" }}"
      on.click={show(sample)}
    >
      {sample.label()}
    </button>
  }
}

fn describe(call: Call, row: Row) -> Text {
  match call {
    :present => "present"
    :absent => "absent"
    :missing(:failed_lane) if row.samples.size == 2 => "missing, because both lanes failed"
    :missing(:unscored_lane) if row.samples.size == 2 =>
      "missing, because neither lane has a certain band in a reference range"
    :missing(doubt) => "missing, because {doubt.explanation}"
  }
}

fn mark_in(sample: Sample, group: Int) -> Size? {
  sample.bands.find_where(band => findings.table.group_of(band) == group)
}

// A cell leads to a lane that has a band in its group, or else to one that worked. If both have a
// band, a certain one comes first.
fn show_cell(row: Row, group: Int) {
  sample = row.samples.first_where(
    it => mark_in(it, group) is some(at) and not it.bands[at].mark.is_uncertain
  )
    else row.samples.first_where(it => mark_in(it, group) is not none)
    else row.samples.first_where(it => not it.is_failed)
    else row.samples[0]
  show(sample, mark: mark_in(sample, group))
}

// The keyboard reaches the same bands through the plant's name or lanes, so these aren't tab stops.
view CallCell(row: Row, group: Int, call: Call) {
  live size = findings.table.groups.list.get(group)?.size() else 0
  live description = "{row.name()} at {@size} bp: {describe(call, row)}"

  <button
    class="plain call"
    class.present={call is :present}
    class.absent={call is :absent}
    class.missing={call is :missing(_)}
    class.conflict={call is :missing(:conflict)}
    class.selected={
      findings.selected_group == group
        and row.samples.any(it => it.run == editor.run and editor.shown.selection?.lane == it.lane)
    }
    tabindex="-1"
    aria-label={@description}
    data-tip={@description}
    on.click={show_cell(row, group)}
  >
    {call.symbol()}
  </button>
}
