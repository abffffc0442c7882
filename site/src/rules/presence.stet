// The presence table, which says whether each plant has a band in each size group.
import ./groups { Group, Groups }
import ./rerun { Run }
import ./sample { Band, Sample, Samples }
import ./scale { BasePairs }
import ./scoring { Tolerance }

pub table Doubt  | explanation: Str {
  failed_lane    | "the lane failed"
  unscored_lane  | "the lane has no certain band in the reference range"
  uncertain_band | "the band is uncertain"
  close_band     | "a band outside this group is too close to rule out"
  unsized_band   | "a band beyond its run's reference range could be this size"
  out_of_range   | "this size is beyond the reference range of the lane's run"
  conflict       | "the runs disagree: one lane has this band, and the other lacks it"
}

pub type Call = present | absent | missing(Doubt)

pub fn Call.symbol(self) -> Str {
  claim (result == "0") == (self == :absent) and (result == "1") == (self == :present)

  match self {
    :present => "1"
    :absent => "0"
    :missing(_) => "?"
  }
}

// What one lane shows, in plain numbers. These call none of the code's helpers, so that a slip in
// one of them can't change the rule too.
pub spec fn shows_presence(sample: Sample, group: Group) -> Bool {
  not sample.is_failed and any band in sample.bands {
    not band.mark.is_uncertain and band.reading is :sized(size) and group.low <= size <= group.high
  }
}

pub spec fn shows_absence(sample: Sample, group: Group, tolerance: Tolerance) -> Bool {
  can_show_absence(sample, group) and sample.bands.all(band => is_far(band, group, tolerance))
}

pub spec fn can_show_absence(sample: Sample, group: Group) -> Bool {
  not sample.is_failed
    and sample.bands.any(band => not band.mark.is_uncertain and band.reading is :sized(_))
    and sample.range is some(range)
    and range.smallest <= group.low
    and group.high <= range.largest
}

// A band that's beyond its run's range could be as close as that end of it, or any size past that.
pub spec fn is_far(band: Band, group: Group, tolerance: Tolerance) -> Bool {
  match band.reading {
    :sized(size) => {
      size * 1000 > group.high * (1000 + tolerance) or size * (1000 + tolerance) < group.low * 1000
    }
    :above(end) => end * 1000 > group.high * (1000 + tolerance)
    :below(end) => end * (1000 + tolerance) < group.low * 1000
    :unmeasured => true
  }
}

// What a plant's lanes show together. A lane that shows presence never shows absence too.
spec fn is_present(samples: [Sample], group: Group, tolerance: Tolerance) -> Bool {
  samples.any(it => shows_presence(it, group))
    and not samples.any(it => shows_absence(it, group, tolerance))
}

spec fn is_absent(samples: [Sample], group: Group, tolerance: Tolerance) -> Bool {
  samples.any(it => shows_absence(it, group, tolerance))
    and samples.all(it => it.bands.all(band => is_far(band, group, tolerance)))
}

pub spec fn is_conflict(samples: [Sample], group: Group, tolerance: Tolerance) -> Bool {
  samples.any(it => shows_presence(it, group))
    and samples.any(it => shows_absence(it, group, tolerance))
}

fn is_clear_in(band: Band, group: Group) -> Bool {
  not band.mark.is_uncertain and band.reading is :sized(size) and group.has(size)
}

fn is_close(band: Band, group: Group, tolerance: Tolerance) -> Bool {
  band.reading.closest_size() is some(size) and group.is_near(size, tolerance)
}

// The other run may have made a group that reaches past the end that this band is beyond.
fn is_near(band: Band, group: Group, tolerance: Tolerance) -> Bool {
  claim result == not is_far(band, group, tolerance)

  is_close(band, group, tolerance)
    or band.reading.is_out_toward(group.low)
    or band.reading.is_out_toward(group.high)
}

fn rules_out(sample: Sample, group: Group, tolerance: Tolerance) -> Bool {
  claim result == shows_absence(sample, group, tolerance)

  range = sample.range else return false
  sample.is_scored()
    and group.is_within(range)
    and not sample.bands.any(band => is_near(band, group, tolerance))
}

fn has_band(samples: [Sample], is_wanted: fn(Band) -> Bool) -> Bool {
  samples.any(sample => sample.bands.any(is_wanted))
}

// Absence is the strongest thing to say, since it's what tells two plants apart. So it takes a lane
// that worked, and no mark of any kind near the group in either lane.
fn call(samples: Samples, group: Group, tolerance: Tolerance) -> Call {
  claim (result == :present) == is_present(samples, group, tolerance)
  claim (result == :absent) == is_absent(samples, group, tolerance)

  // The reason that's given for missing data is a true one.
  claim (result == :missing(:conflict)) == is_conflict(samples, group, tolerance)
  claim (result == :missing(:failed_lane)) == samples.all(it => it.is_failed)
  claim if result == :missing(:uncertain_band) {
    samples.any(
      it => it.bands.any(band => band.mark.is_uncertain and not is_far(band, group, tolerance))
    )
  }

  claim if result == :missing(:unscored_lane) {
    samples.all(it => it.bands.all(band => band.mark.is_uncertain or band.reading is not :sized(_)))
  }

  claim if result == :missing(:close_band) {
    samples.any(
      it => it.bands.any(band => not band.mark.is_uncertain and not is_far(band, group, tolerance))
    )
  }

  claim if result == :missing(:unsized_band) {
    samples.any(
      it => it.bands.any(
        band => band.reading is not :sized(_) and not is_far(band, group, tolerance)
      )
    )
  }

  claim if result == :missing(:out_of_range) { not samples.any(it => can_show_absence(it, group)) }

  if samples.all(it => it.is_failed) { return :missing(:failed_lane) }
  is_ruled_out = samples.any(it => rules_out(it, group, tolerance))
  if has_band(samples, band => is_clear_in(band, group)) {
    return if is_ruled_out { :missing(:conflict) } else { :present }
  }

  if has_band(samples, band => band.mark.is_uncertain and is_close(band, group, tolerance)) {
    return :missing(:uncertain_band)
  }

  if not samples.any(it => it.is_scored()) { return :missing(:unscored_lane) }
  if has_band(samples, band => is_close(band, group, tolerance)) { return :missing(:close_band) }
  if has_band(samples, band => is_near(band, group, tolerance)) { return :missing(:unsized_band) }
  if is_ruled_out { :absent } else { :missing(:out_of_range) }
}

// `calls` has one for each group.
pub data Row { samples: Samples, calls: List<Call> }

pub fn Row.name(self) -> Text { @samples[0].name }

// Its lanes' numbers, as in "19+R10".
pub fn Row.label(self) -> Text { @samples.map(sample => sample.label()).join("+") }

pub fn Row.is_failed(self) -> Bool { @samples.all(sample => sample.is_failed) }

pub fn Row.has_cut_off_mark(self) -> Bool { @samples.any(sample => sample.has_cut_off_mark) }

pub fn Row.has_conflict(self) -> Bool { @calls.has(:missing(:conflict)) }

spec fn has_band_of(rows: [Row], size: BasePairs) -> Bool {
  any row in rows {
    any sample in row.samples { sample.bands.any(band => band.reading == :sized(size)) }
  }
}

pub type Table {
  pub readonly tolerance: Tolerance,
  pub readonly groups: Groups,
  pub readonly rows: List<Row>,
}
  claim every row in @rows { row.calls.size == @groups.list.size }

  // A plant whose lanes all failed is missing data throughout.
  claim every row in @rows {
    row.samples.any(sample => not sample.is_failed) or row.calls.all(call => call is :missing(_))
  }

  // A plant is never called absent from a group where it has a band, however uncertain that is.
  claim every row in @rows {
    every i, group in @groups.list {
      every sample in row.samples {
        every band in sample.bands {
          if band.reading is :sized(size) and group.low <= size <= group.high {
            row.calls[i] != :absent
          }
        }
      }
    }
  }

  // A plant is present just where one lane has a clear band in the group, and none shows absence.
  claim every row in @rows {
    every i, group in @groups.list {
      (row.calls[i] == :present) == is_present(row.samples, group, @tolerance)
    }
  }

  // A plant is absent just where one lane shows absence, and none has anything near the group.
  claim every row in @rows {
    every i, group in @groups.list {
      (row.calls[i] == :absent) == is_absent(row.samples, group, @tolerance)
    }
  }

  claim every row in @rows {
    every i, group in @groups.list {
      (row.calls[i] == :missing(:conflict)) == is_conflict(row.samples, group, @tolerance)
    }
  }

  // A group runs from one band's size to another's, and is no wider than the tolerance.
  claim every group in @groups.list {
    has_band_of(@rows, group.low)
      and has_band_of(@rows, group.high)
      and group.high * 1000 <= group.low * (1000 + @tolerance)
  }

  // No two neighbors could have been one group.
  claim every i in 1..@groups.list.size {
    @groups.list[i - 1].high * 1000 > @groups.list[i].low * (1000 + @tolerance)
  }

  // No band that has a size is left out of the groups.
  claim every row in @rows {
    every sample in row.samples {
      every band in sample.bands {
        if band.reading is :sized(size) {
          any group in @groups.list { group.low <= size <= group.high }
        }
      }
    }
  }

pub fn Table.of(plants: [Samples], tolerance: Tolerance) -> Table {
  claim result.rows.map(row => row.samples) == plants and result.tolerance == tolerance

  // So `group_of` finds one for each band that has a size.
  claim every samples in plants {
    every sample in samples {
      every band in sample.bands {
        band.reading is not :sized(_) or result.group_of(band) is not none
      }
    }
  }

  sizes = plants.flat_map(samples => sizes_in(samples))
  groups = Groups.of(sizes, tolerance)
  rows = plants.map(samples => Row {
    samples,
    calls: groups.list.map(group => call(samples, group, tolerance)),
  })

  prove every size in sizes { has_band_of(rows, size) }
  Table { tolerance, groups, rows }
}

fn sizes_in(samples: [Sample]) -> List<BasePairs> {
  claim every size: BasePairs {
    result.has(size)
      == any sample in samples { sample.bands.any(band => band.reading == :sized(size)) }
  }

  samples.flat_map(sample => sample.bands.filter_map(band => band.reading.size()))
}

// The position of the group that a band belongs to. One with no size belongs to none.
pub fn Table.group_of(self, band: Band) -> Size? {
  // No other group has the band's size, so it belongs to at most one.
  claim every i, group in @groups.list {
    (result == i) == (band.reading is :sized(size) and group.low <= size <= group.high)
  }

  claim if band.reading is not :sized(_) { result is none }

  @groups.find(try band.reading.size())
}

// The position of the row that has a run's lane.
pub fn Table.find(self, run: Run, lane: Int) -> Size? {
  @rows.find_where(row => row.samples.any(it => it.run == run and it.lane == lane))
}

pub fn Table.row_for(self, run: Run, lane: Int) -> read Row? { @rows.get(try @find(run, lane)) }

pub fn Table.sample_for(self, run: Run, lane: Int) -> read Sample? {
  claim if result is some(sample) {
    sample.run == run and sample.lane == lane and @rows.any(row => row.samples.has(sample))
  } else {
    @rows.all(row => row.samples.all(it => it.run != run or it.lane != lane))
  }

  (try @row_for(run, lane)).samples.first_where(it => it.run == run and it.lane == lane)
}

// The boundary between two groups may fall between like bands, and that mustn't look like a
// difference between plants. A plant with a band like any size in a group is never absent from it.
pub proof fn like_bands_never_differ(plants: [Samples], tolerance: Tolerance) {
  spec table = Table.of(plants, tolerance)
  claim every row in table.rows {
    every i, group in table.groups.list {
      every sample in row.samples {
        every band in sample.bands {
          every size in group.low..=group.high {
            if band.reading is :sized(own) and groups.are_alike(own, size, tolerance) {
              row.calls[i] != :absent
            }
          }
        }
      }
    }
  }
}

// Beside a lane that failed, or whose run has no range, a plant reads as its other lane does alone.
pub proof fn a_silent_lane_changes_no_call(
  lane: Sample,
  silent: Sample,
  group: Group,
  tolerance: Tolerance,
) {
  require silent.is_failed or silent.range is none

  spec alone = call([lane], group, tolerance).symbol()
  claim call([lane, silent], group, tolerance).symbol() == alone
  claim call([silent, lane], group, tolerance).symbol() == alone
}
