import csv
import ../rules/analysis { Analysis }
import ../rules/examples as small { change_lane }
import ../rules/exports
import ./examples { assisted, flags_of, gel_one, rerun_of }

test "a warning cell has each lane's warning, any conflict, and then each run's flagged references" {
  var scoring = rerun_of(gel_one, assisted(gel_one), [19])
  change_lane(edit scoring, :first, 13, ladder => ladder.set_uncertain(2, true))
  change_lane(edit scoring, :rerun, 1, lane => lane.name = "")
  change_lane(edit scoring, :rerun, 0, ladder => ladder.set_uncertain(2, true))

  table = Analysis.of(scoring).table
  flags = flags_of(gel_one, scoring)
  warnings = for_rows(scoring, table, flags)
  checks = "Check reference lane 14. Check reference lane R1."
  expect warnings[..15].all(warning => warning == checks)
  expect warnings[15]
    == [
      "There are far fewer bands than usual. If the lane failed, say so, or its gaps count as absences.",
      "The loading sheet has WN511 here, but this lane has no name.",
      "The runs disagree.",
      checks,
    ].join(" ")

  bands = csv.rows(exports.bands(table, warnings), ',').filter(row => row[0] == "WN511")
  expect bands.map(row => row[1]) == ["19", "19", "R2", "R2", "R2", "R2", "R2", "R2"]
  expect bands.all(row => row[7] == warnings[15])
  expect csv.rows(exports.presence(table, warnings), ',')[16][..2] == ["WN511", "19+R2"]
}
