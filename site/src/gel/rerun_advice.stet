// Which plants start ticked when she makes a rerun.
import ../rules/frame { plant_wells }
import ../rules/presence { Row, Table }
import ./review { Flags }

// The first run's wells whose plants have any missing data, a flagged lane or no row.
pub fn worth_rerunning(table: Table, flags: Flags) -> List<Int> {
  plant_wells.filter(well => {
    rows = table.rows.filter(row => row.samples[0].run == :first and row.samples[0].number == well)
    rows.is_empty() or rows.any(row => is_doubtful(row, flags))
  })
}

fn is_doubtful(row: Row, flags: Flags) -> Bool {
  row.calls.any(call => call is :missing(_))
    or row.samples.any(sample => flags.on(sample.run)[sample.lane] is not none)
}
