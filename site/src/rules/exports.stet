// The results as CSV files. Each takes `warnings`, which has the warning cell for each row.
import csv
import ./analysis { Analysis }
import ./presence { Table }
import ./sample { Band, Sample }

// A name or a note is typed by hand, so a spreadsheet mustn't take it for a formula or a date.
fn new_sheet(formats: List<csv.ColumnFormat>) -> csv.Writer {
  csv.Writer.for_people(',', columns: formats)
}

// A row for each plant, with 1 for present, 0 for absent and ? for missing.
pub fn presence(table: Table, warnings: [Text]) -> Text {
  var sheet = new_sheet([:words])
  sheet.write_row(
    ["plant", "lane"] + table.groups.list.map(group => "{group.size()} bp") + ["warning"]
  )
  for i, row in table.rows {
    calls = row.calls.map(call => Text(call.symbol()))
    sheet.write_row([row.name(), row.label()] + calls + [warnings[i]])
  }

  sheet.take_text()
}

// Every pair that can't be told apart, including those with too little data.
pub fn pairs(analysis: Analysis, warnings: [Text]) -> Text {
  var sheet = new_sheet([:words, :general, :words])
  sheet.write_row([
    "plant A", "lane A", "plant B", "lane B", "evidence", "shared bands", "groups compared",
    "groups missing", "warning A", "warning B",
  ])
  for pair in analysis.pairs {
    (a, b) = (analysis.table.rows[pair.first], analysis.table.rows[pair.second])
    sheet.write_row([
      a.name(),
      a.label(),
      b.name(),
      b.label(),
      pair.verdict().label,
      "{pair.count(:both_present)}",
      "{pair.compared()}",
      "{pair.count(:unknown)}",
      warnings[pair.first],
      warnings[pair.second],
    ])
  }

  sheet.take_text()
}

// A row for each band that's marked in a plant's lanes, with its own lane and its note.
pub fn bands(table: Table, warnings: [Text]) -> Text {
  var sheet = new_sheet([:words, :general, :general, :general, :general, :general, :words])
  sheet.write_row([
    "plant", "lane", "depth (px)", "size (bp)", "group (bp)", "status", "note", "warning",
  ])
  for i, row in table.rows {
    for sample in row.samples {
      for band in sample.bands {
        sheet.write_row([
          row.name(),
          sample.label(),
          "{band.mark.depth}",
          band.reading.size().map(size => "{size}") else "",
          table.group_of(band).map(at => "{table.groups.list[at].size()}") else "",
          status(sample, band),
          band.mark.note,
          warnings[i],
        ])
      }
    }
  }

  sheet.take_text()
}

fn status(sample: Sample, band: Band) -> Text {
  if sample.is_failed { return "failed lane" }
  certainty = if band.mark.is_uncertain { "uncertain" } else { "certain" }
  if band.reading is :above(_) | :below(_) {
    "{certainty}; beyond the references"
  } else {
    certainty
  }
}
