// All that follows from a scoring: the sizes, the presence table and the pairs.
import ./calibration { Calibration, is_reference_size }
import ./frame { plant_wells }
import ./joining { are_in_order, are_partners, go_across, has_lane, has_no_lane_twice }
import ./lane { Lane }
import ./pairs { Pair, are_pairs_of, has_no_repeats }
import ./presence { Table }
import ./reference
import ./rerun { Choice, Run }
import ./sample { Sample, Samples, is_measured_in, is_cut_off, range_of, samples_in }
import ./scale { BasePairs }
import ./scoring { Scoring }

pub type Analysis {
  first_calibration: Calibration?,
  rerun_calibration: Calibration?,
  pub readonly has_rerun: Bool,
  pub readonly table: Table,
  pub readonly pairs: List<Pair>,
}
  // The pairs are those of this table, once each.
  claim are_pairs_of(@pairs, @table) and has_no_repeats(@pairs)

pub fn Analysis.calibration(self, run: Run) -> read Calibration? {
  if run == :first { @first_calibration } else { @rerun_calibration }
}

spec fn is_in_reference_range(lanes: [Lane], size: BasePairs) -> Bool {
  any larger: BasePairs { larger >= size and is_reference_size(lanes, larger) }
    and any smaller: BasePairs { smaller <= size and is_reference_size(lanes, smaller) }
}

// Whether a sample is one of this run's plant lanes, read as it should be. Only the run's own lanes
// come into this, so the other run can't change a mark or a size.
pub spec fn is_sample_in(sample: Sample, lanes: [Lane]) -> Bool {
  sample.lane < lanes.size
    and lanes[sample.lane].role is :plant
    and sample.number == lanes[sample.lane].number()
    and sample.is_failed == lanes[sample.lane].is_failed
    // It has the marks that she made, so those that she doubted are uncertain in the table.
    and sample.bands.map(band => band.mark) == lanes[sample.lane].marks
    // Each band is read off its own lane's scale, which comes from this run's references.
    and is_measured_in(sample, lanes[sample.lane], Calibration.of(lanes))
    and sample.range == range_of(Calibration.of(lanes))
    and sample.has_cut_off_mark == sample.bands.any(band => is_cut_off(band, lanes))
}

spec fn is_only_plant_at_its_well(lanes: [Lane], at: Size) -> Bool {
  every other, lane in lanes {
    (lane.role is :plant and lane.number() == lanes[at].number()) == (other == at)
  }
}

// The rule of joining, for the positions of a lane on each run.
spec fn should_join(scoring: Scoring, first: Size, again: Size) -> Bool {
  scoring.rerun is some(made)
    and first < scoring.lanes.size
    and again < made.lanes.size
    and is_only_plant_at_its_well(scoring.lanes, first)
    and is_only_plant_at_its_well(made.lanes, again)
    and any i, well in made.choice.wells {
      scoring.lanes[first].number() == well and plant_wells.get(i) == made.lanes[again].number()
    }
}

pub fn Analysis.of(scoring: Scoring) -> Analysis {
  // The page draws from this, so a panic would leave her unable to see or mend a saved scoring.
  claim never panics

  claim result.table.tolerance == scoring.tolerance
  claim every run: Run {
    result.calibration(run) == Calibration.of(scoring.lanes_of(run))
  }

  // Every plant's lane has a row, and a reference has none.
  claim every run: Run {
    every at, lane in scoring.lanes_of(run) {
      lane.role is not :plant or result.table.rows.any(row => has_lane(row.samples, run, at))
    }
  }

  claim every row in result.table.rows {
    every sample in row.samples { is_sample_in(sample, scoring.lanes_of(sample.run)) }
  }

  claim has_no_lane_twice(result.table.rows.map(row => row.samples))
  claim are_in_order(result.table.rows.map(row => row.samples))

  // Two lanes share a row just when each is the only one at the same plant's well on its run.
  claim every row in result.table.rows {
    if row.samples is [a, b] {
      a.run == :first and b.run == :rerun and should_join(scoring, a.lane, b.lane)
    }
  }

  claim every first in 0..scoring.lanes.size {
    every again in 0..scoring.lanes_of(:rerun).size {
      not should_join(scoring, first, again)
        or result.table.rows.any(
          row => has_lane(row.samples, :first, first) and has_lane(row.samples, :rerun, again)
        )
    }
  }

  // If she has said that all of a plant's lanes failed, its row is all missing data.
  claim every row in result.table.rows {
    row.samples.any(sample => not scoring.lanes_of(sample.run)[sample.lane].is_failed)
      or row.calls.all(call => call is :missing(_))
  }

  // No size is a guess from beyond what its own run's references show.
  claim every row in result.table.rows {
    every sample in row.samples { is_sized_within_range(sample, scoring.lanes_of(sample.run)) }
  }

  (first_calibration, first) = read_run(:first, scoring.lanes)
  (rerun_calibration, again) = read_run(:rerun, scoring.lanes_of(:rerun))
  plants = plants_of(scoring, first, again)
  table = Table.of(plants, scoring.tolerance)
  prove table.rows.size == plants.size and every i, row in table.rows { row.samples == plants[i] }
  prove every row in table.rows {
    every sample in row.samples { is_sized_within_range(sample, scoring.lanes_of(sample.run)) }
  }

  Analysis {
    first_calibration,
    rerun_calibration,
    has_rerun: scoring.rerun is not none,
    table,
    pairs: pairs.indistinguishable(table),
  }
}

spec fn are_plants_of(samples: [Sample], run: Run, lanes: [Lane]) -> Bool {
  go_across(samples, run)
    and samples.all(sample => is_sample_in(sample, lanes))
    and every at, lane in lanes { lane.role is not :plant or samples.any(it => it.lane == at) }
}

fn read_run(run: Run, lanes: [Lane]) -> (Calibration?, List<Sample>) {
  claim result.0 == Calibration.of(lanes) and are_plants_of(result.1, run, lanes)

  calibration = Calibration.of(lanes)
  (calibration, samples_in(run, lanes, calibration))
}

fn plants_of(scoring: Scoring, first: [Sample], again: [Sample]) -> List<Samples> {
  proved require are_plants_of(first, :first, scoring.lanes)
  proved require are_plants_of(again, :rerun, scoring.lanes_of(:rerun))

  claim every run: Run {
    every at, lane in scoring.lanes_of(run) {
      lane.role is not :plant or result.any(row => has_lane(row, run, at))
    }
  }

  claim every row in result {
    every sample in row { is_sample_in(sample, scoring.lanes_of(sample.run)) }
  }

  claim has_no_lane_twice(result) and are_in_order(result)
  claim every row in result {
    if row is [a, b] {
      a.run == :first and b.run == :rerun and should_join(scoring, a.lane, b.lane)
    }
  }

  claim every a in 0..scoring.lanes.size {
    every b in 0..scoring.lanes_of(:rerun).size {
      not should_join(scoring, a, b)
        or result.any(row => has_lane(row, :first, a) and has_lane(row, :rerun, b))
    }
  }

  choice: read Choice? = scoring.rerun?.choice
  prove every a in first {
    every b in again {
      are_partners(a, b, first, again, choice) == should_join(scoring, a.lane, b.lane)
    }
  } by {
    partners_should_join(scoring, first, again, a, b)
  }

  joining.join(first, again, choice)
}

proof fn partners_should_join(
  scoring: Scoring,
  first: [Sample],
  again: [Sample],
  a: Sample,
  b: Sample,
) {
  require are_plants_of(first, :first, scoring.lanes) and first.has(a)
  require are_plants_of(again, :rerun, scoring.lanes_of(:rerun)) and again.has(b)
  claim are_partners(a, b, first, again, scoring.rerun?.choice)
    == should_join(scoring, a.lane, b.lane)
}

spec fn is_sized_within_range(sample: Sample, lanes: [Lane]) -> Bool {
  every band in sample.bands {
    if band.reading is :sized(size) { is_in_reference_range(lanes, size) }
  }
}

// The size of each mark in a lane: as it's measured in a plant's, and as it's known in a ladder's.
pub fn Analysis.sizes_in(self, run: Run, at: Size, lane: Lane) -> List<BasePairs?> {
  claim if @table.sample_for(run, at) is some(sample) {
    result.size == sample.bands.size and every i, band in sample.bands {
      if band.reading is :sized(size) { result[i] == size } else { result[i] is none }
    }
  } else if lane.role is :reference(ladder) and reference.is_in_use(lane) {
    result.size == lane.marks.size and every i, size in ladder.sizes() { result[i] == size }
  } else {
    result.size == lane.marks.size and result.all(size => size is none)
  }

  if @table.sample_for(run, at) is some(sample) {
    return sample.bands.map(band => band.reading.size())
  }

  if lane.role is :reference(ladder) and reference.standing(lane) == :usable {
    return ladder.sizes().map(size => some(size))
  }

  List.filled(lane.marks.size, none)
}
