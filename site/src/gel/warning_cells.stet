// The warnings that go into the exported files.
import ../rules/presence { Table }
import ../rules/rerun { Run }
import ../rules/scoring { Scoring }
import ./review { Flags }

// What's exported with each row's plant: its lanes' own warnings, whether they disagree, and a
// pointer to each flagged reference, since the sizes and the groups depend on those.
pub fn for_rows(scoring: Scoring, table: Table, flags: Flags) -> List<Text> {
  var checks = List<Text>()
  for run in Run.all {
    for at, lane in scoring.lanes_of(run) {
      if lane.role is :reference(_) and flags.on(run)[at] is not none {
        checks.push("Check reference lane {run.numbered(lane.number())}.")
      }
    }
  }

  table.rows.map(row => {
    var warnings = row.samples.filter_map(sample => flags.on(sample.run)[sample.lane]?.advice())
    if row.has_conflict() { warnings.push("The runs disagree.") }
    warnings.extend(checks)
    warnings.join(" ")
  })
}
