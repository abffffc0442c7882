// All that follows from a scoring: the sizes, the presence table and the pairs.
import ./calibration { Calibration, is_reference_size }
import ./lane { Lane }
import ./pairs { Pair, are_pairs_of, has_no_repeats }
import ./presence { Table }
import ./reference
import ./sample { Samples, is_measured_in, is_past_shortened_end, samples_in }
import ./scale { BasePairs }
import ./scoring { Scoring }

pub type Analysis {
  pub readonly calibration: Calibration?,
  pub readonly table: Table,
  pub readonly pairs: List<Pair>,
}
  // The pairs are those of this table, once each.
  claim are_pairs_of(@pairs, @table) and has_no_repeats(@pairs)

spec fn is_in_reference_range(lanes: [Lane], size: BasePairs) -> Bool {
  any larger: BasePairs { larger >= size and is_reference_size(lanes, larger) }
    and any smaller: BasePairs { smaller <= size and is_reference_size(lanes, smaller) }
}

pub fn Analysis.of(scoring: Scoring) -> Analysis {
  // The page draws from this, so a panic would leave her unable to see or mend a saved scoring.
  claim never panics

  // Every plant's lane has a row, and if she has said that it failed, the row is all missing data.
  claim every at, lane in scoring.lanes {
    lane.role is not :plant or result.table.rows.any(row => row.samples[0].lane == at)
  }

  claim every row in result.table.rows {
    not scoring.lanes[row.samples[0].lane].is_failed or row.calls.all(call => call is :missing(_))
  }

  // A row has the marks that she made, so those that she doubted are uncertain in the table.
  claim every row in result.table.rows {
    row.samples[0].bands.map(band => band.mark) == scoring.lanes[row.samples[0].lane].marks
  }

  claim every row in result.table.rows {
    row.samples[0].number == scoring.lanes[row.samples[0].lane].number()
  }

  claim result.table.tolerance == scoring.tolerance

  // No lane has two rows, and a reference has none.
  claim every later, row in result.table.rows {
    scoring.lanes[row.samples[0].lane].role is :plant
      and every earlier in 0..later { result.table.rows[earlier].samples[0].lane < row.samples[0].lane }
  }

  // Each band is read off its own lane's scale, which comes from this scoring's references.
  claim result.calibration == Calibration.of(scoring.lanes)
  claim every row in result.table.rows {
    row.samples[0].is_failed == scoring.lanes[row.samples[0].lane].is_failed
      and is_measured_in(row.samples[0], scoring.lanes[row.samples[0].lane], result.calibration)
  }

  claim every row in result.table.rows {
    row.samples[0].is_cut_off
      == row.samples[0].bands.any(band => is_past_shortened_end(band, scoring.lanes))
  }

  // So no size is a guess from beyond what the references show.
  claim every row in result.table.rows {
    every band in row.samples[0].bands {
      if band.reading is :sized(size) { is_in_reference_range(scoring.lanes, size) }
    }
  }

  calibration = Calibration.of(scoring.lanes)
  table = Table.of(samples_in(:first, scoring.lanes, calibration).map(it => Samples([it])), scoring.tolerance)
  prove if calibration is some(known) {
    is_reference_size(scoring.lanes, known.sizes[0])
      and is_reference_size(scoring.lanes, known.sizes[known.sizes.size - 1])
  }

  prove every row in table.rows {
    every band in row.samples[0].bands {
      if band.reading is :sized(size) {
        calibration is some(known) and known.sizes[known.sizes.size - 1] <= size <= known.sizes[0]
      }
    }
  }

  Analysis { calibration, table, pairs: pairs.indistinguishable(table) }
}

// The size of each mark in a lane: as it's measured in a plant's, and as it's known in a ladder's.
pub fn Analysis.sizes_in(self, at: Size, lane: Lane) -> List<BasePairs?> {
  claim if @table.rows.find_where(row => row.samples[0].lane == at) is some(found) {
    result.size == @table.rows[found].samples[0].bands.size
      and every i, band in @table.rows[found].samples[0].bands {
        if band.reading is :sized(size) { result[i] == size } else { result[i] is none }
      }
  } else if lane.role is :reference(ladder) and reference.is_in_use(lane) {
    result.size == lane.marks.size and every i, size in ladder.sizes() { result[i] == size }
  } else {
    result.size == lane.marks.size and result.all(size => size is none)
  }

  if @table.row_for(:first, at) is some(row) { return row.samples[0].bands.map(band => band.reading.size()) }
  if lane.role is :reference(ladder) and reference.standing(lane) == :usable {
    return ladder.sizes().map(size => some(size))
  }

  List.filled(lane.marks.size, none)
}
