// The results as CSV files. Each takes `warnings`, which has the warning cell for each lane.
import csv
import ./analysis { Analysis }
import ./presence { Row, Table }
import ./sample { Band }

// A name or a note is typed by hand, so a spreadsheet mustn't take it for a formula or a date.
fn new_sheet(formats: List<csv.ColumnFormat>) -> csv.Writer {
  csv.Writer.for_people(',', columns: formats)
}

fn lane_number(row: Row) -> Text { "{row.sample.number}" }

// A row for each plant, with 1 for present, 0 for absent and ? for missing.
pub fn presence(table: Table, warnings: [Text]) -> Text {
  var sheet = new_sheet([:words])
  sheet.write_row(
    ["plant", "lane"] + table.groups.list.map(group => "{group.size()} bp") + ["warning"]
  )
  for row in table.rows {
    calls = row.calls.map(call => Text(call.symbol()))
    sheet.write_row([row.sample.name, lane_number(row)] + calls + [warnings[row.sample.lane]])
  }

  sheet.take_text()
}

// Every pair that can't be told apart, including those with too little data.
pub fn pairs(analysis: Analysis, warnings: [Text]) -> Text {
  var sheet = new_sheet([:words, :general, :words])
  sheet.write_row([
    "plant A", "lane A", "plant B", "lane B", "evidence", "shared bands", "groups compared",
    "groups missing", "warning A", "warning B",
  ])
  for pair in analysis.pairs {
    (a, b) = (analysis.table.rows[pair.first], analysis.table.rows[pair.second])
    sheet.write_row([
      a.sample.name,
      lane_number(a),
      b.sample.name,
      lane_number(b),
      pair.verdict().label,
      "{pair.count(:both_present)}",
      "{pair.compared()}",
      "{pair.count(:unknown)}",
      warnings[a.sample.lane],
      warnings[b.sample.lane],
    ])
  }

  sheet.take_text()
}

// A row for each band that's marked in a plant's lane, with its note.
pub fn bands(table: Table, warnings: [Text]) -> Text {
  var sheet = new_sheet([:words, :general, :general, :general, :general, :general, :words])
  sheet.write_row([
    "plant", "lane", "depth (px)", "size (bp)", "group (bp)", "status", "note", "warning",
  ])
  for row in table.rows {
    for band in row.sample.bands {
      sheet.write_row([
        row.sample.name,
        lane_number(row),
        "{band.mark.depth}",
        band.reading.size().map(size => "{size}") else "",
        table.group_of(band).map(at => "{table.groups.list[at].size()}") else "",
        status(row, band),
        band.mark.note,
        warnings[row.sample.lane],
      ])
    }
  }

  sheet.take_text()
}

fn status(row: Row, band: Band) -> Text {
  if row.sample.is_failed { return "failed lane" }
  certainty = if band.mark.is_uncertain { "uncertain" } else { "certain" }
  if band.reading is :above(_) | :below(_) {
    "{certainty}; beyond the references"
  } else {
    certainty
  }
}
