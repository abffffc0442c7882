// The presence table, which says whether each plant has a band in each size group.
import ./groups { Group, Groups }
import ./sample { Band, Sample }
import ./scale { BasePairs }
import ./scoring { Tolerance }

pub table Doubt  | explanation: Str {
  failed_lane    | "the lane failed"
  unscored_lane  | "the lane has no certain band in the reference range"
  uncertain_band | "the band is uncertain"
  close_band     | "a band outside this group is too close to rule out"
}

pub type Call = present | absent | missing(Doubt)

pub fn Call.symbol(self) -> Str {
  claim (result == "0") == (self == :absent) and (result == "1") == (self == :present)

  match self {
    :present => "1"
    :absent => "0"
    :missing(_) => "?"
  }
}

// The rule of absence, in plain numbers. It calls none of the code's helpers, so that a slip in one
// of them can't change the rule too.
spec fn shows_absence(sample: Sample, group: Group, tolerance: Tolerance) -> Bool {
  not sample.is_failed
    and sample.bands.any(band => not band.mark.is_uncertain and band.reading is :sized(_))
    and sample.bands.all(band => is_far(band, group, tolerance))
}

// A band that's beyond the range could be as close as that end of it.
pub spec fn is_far(band: Band, group: Group, tolerance: Tolerance) -> Bool {
  match band.reading {
    :sized(size) | :above(size) | :below(size) => {
      size * 1000 > group.high * (1000 + tolerance) or size * (1000 + tolerance) < group.low * 1000
    }
    :unmeasured => true
  }
}

fn is_clear_in(band: Band, group: Group) -> Bool {
  not band.mark.is_uncertain and band.reading is :sized(size) and group.has(size)
}

fn is_near(band: Band, group: Group, tolerance: Tolerance) -> Bool {
  claim result == not is_far(band, group, tolerance)

  band.reading.closest_size() is some(size) and group.is_near(size, tolerance)
}

// Absence is the strongest thing to say, since it's what tells two plants apart. So it takes a lane
// that worked, and that has no mark of any kind near the group.
fn call(sample: Sample, group: Group, tolerance: Tolerance) -> Call {
  claim (result == :absent) == shows_absence(sample, group, tolerance)

  // The reason that's given for missing data is a true one.
  claim (result == :missing(:failed_lane)) == sample.is_failed
  claim if result == :missing(:uncertain_band) {
    sample.bands.any(band => band.mark.is_uncertain and not is_far(band, group, tolerance))
  }

  claim if result == :missing(:unscored_lane) {
    sample.bands.all(band => band.mark.is_uncertain or band.reading is not :sized(_))
  }

  claim if result == :missing(:close_band) {
    sample.bands.any(band => not band.mark.is_uncertain and not is_far(band, group, tolerance))
  }

  if sample.is_failed { return :missing(:failed_lane) }
  if sample.bands.any(band => is_clear_in(band, group)) { return :present }
  if sample.bands.any(band => band.mark.is_uncertain and is_near(band, group, tolerance)) {
    return :missing(:uncertain_band)
  }

  if not sample.is_scored() { return :missing(:unscored_lane) }
  if sample.bands.any(band => is_near(band, group, tolerance)) { return :missing(:close_band) }
  :absent
}

// `calls` has one for each group.
pub data Row { sample: Sample, calls: List<Call> }

spec fn has_band_of(rows: [Row], size: BasePairs) -> Bool {
  any row in rows {
    any band in row.sample.bands { band.reading == :sized(size) }
  }
}

pub type Table {
  pub readonly tolerance: Tolerance,
  pub readonly groups: Groups,
  pub readonly rows: List<Row>,
}
  claim every row in @rows { row.calls.size == @groups.list.size }

  // A failed lane is missing data throughout.
  claim every row in @rows {
    every call in row.calls { not row.sample.is_failed or call is :missing(_) }
  }

  // A plant is never called absent from a group where it has a band, however uncertain that is.
  claim every row in @rows {
    every i, group in @groups.list {
      every band in row.sample.bands {
        if band.reading is :sized(size) and group.low <= size <= group.high {
          row.calls[i] != :absent
        }
      }
    }
  }

  // A plant is present just where its lane worked and has a clear band in the group.
  claim every row in @rows {
    every i, group in @groups.list {
      (row.calls[i] == :present)
        == (not row.sample.is_failed and any band in row.sample.bands {
          not band.mark.is_uncertain
            and band.reading is :sized(size)
            and group.low <= size <= group.high
        })
    }
  }

  // A plant is absent just where a lane that worked, and was scored, has nothing near the group.
  claim every row in @rows {
    every i, group in @groups.list {
      (row.calls[i] == :absent) == shows_absence(row.sample, group, @tolerance)
    }
  }

  // A group runs from one band's size to another's, and is no wider than the tolerance.
  claim every group in @groups.list {
    has_band_of(@rows, group.low)
      and has_band_of(@rows, group.high)
      and group.high * 1000 <= group.low * (1000 + @tolerance)
  }

  // No two neighbors could have been one group.
  claim every i in 1..@groups.list.size {
    @groups.list[i - 1].high * 1000 > @groups.list[i].low * (1000 + @tolerance)
  }

  // No band that has a size is left out of the groups.
  claim every row in @rows {
    every band in row.sample.bands {
      if band.reading is :sized(size) {
        any group in @groups.list { group.low <= size <= group.high }
      }
    }
  }

pub fn Table.of(samples: [Sample], tolerance: Tolerance) -> Table {
  claim result.rows.map(row => row.sample) == samples and result.tolerance == tolerance

  // So `group_of` finds one for each band that has a size.
  claim every sample in samples {
    every band in sample.bands {
      band.reading is not :sized(_) or result.group_of(band) is not none
    }
  }

  sizes = samples.flat_map(sample => sample.bands.filter_map(band => band.reading.size()))
  groups = Groups.of(sizes, tolerance)
  rows = samples.map(sample => Row {
    sample,
    calls: groups.list.map(group => call(sample, group, tolerance)),
  })

  Table { tolerance, groups, rows }
}

// The position of the group that a band belongs to. One with no size belongs to none.
pub fn Table.group_of(self, band: Band) -> Size? {
  // No other group has the band's size, so it belongs to at most one.
  claim every i, group in @groups.list {
    (result == i) == (band.reading is :sized(size) and group.low <= size <= group.high)
  }

  claim if band.reading is not :sized(_) { result is none }

  @groups.find(try band.reading.size())
}

pub fn Table.row_for(self, lane: Int) -> read Row? {
  @rows.first_where(row => row.sample.lane == lane)
}

// The boundary between two groups may fall between like bands, and that mustn't look like a
// difference between plants. A plant with a band like any size in a group is never absent from it.
pub proof fn like_bands_never_differ(samples: [Sample], tolerance: Tolerance) {
  spec table = Table.of(samples, tolerance)
  claim every row in table.rows {
    every i, group in table.groups.list {
      every band in row.sample.bands {
        every size in group.low..=group.high {
          if band.reading is :sized(own) and groups.are_alike(own, size, tolerance) {
            row.calls[i] != :absent
          }
        }
      }
    }
  }
}
