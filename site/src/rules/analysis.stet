// All that follows from a scoring: the sizes, the presence table and the pairs.
import ./calibration { Calibration }
import ./lane { Lane }
import ./pairs { Pair }
import ./presence { Table }
import ./reference
import ./sample { samples_in }
import ./scale { BasePairs }
import ./scoring { Scoring }

pub data Analysis { calibration: Calibration?, table: Table, pairs: List<Pair> }

pub fn Analysis.of(scoring: Scoring) -> Analysis {
  // Every plant's lane has a row, and if she has said that it failed, the row is all missing data.
  claim every at, lane in scoring.lanes {
    lane.role is not :plant or result.table.rows.any(row => row.sample.lane == at)
  }

  claim every row in result.table.rows {
    not scoring.lanes[row.sample.lane].is_failed or row.calls.all(call => call is :missing(_))
  }

  // A row has the marks that she made, so those that she doubted are uncertain in the table.
  claim every row in result.table.rows {
    row.sample.bands.map(band => band.mark) == scoring.lanes[row.sample.lane].marks
  }

  calibration = Calibration.of(scoring.lanes)
  table = Table.of(samples_in(scoring.lanes, calibration), scoring.tolerance)
  Analysis { calibration, table, pairs: pairs.indistinguishable(table) }
}

// The size of each mark in a lane: as it's measured in a plant's, and as it's known in a ladder's.
pub fn Analysis.sizes_in(self, at: Size, lane: Lane) -> List<BasePairs?> {
  if @table.row_for(at) is some(row) { return row.sample.bands.map(band => band.reading.size()) }
  if lane.role is :reference(ladder) and reference.standing(lane) == :usable {
    return ladder.sizes().map(size => some(size))
  }

  List.filled(lane.marks.size, none)
}
