// What must never happen to the geneticist, whatever the rules say. Nothing here is run. The
// `pub proof fn`s are the claims, and the others are steps toward them.
import ./analysis { Analysis, is_sample_in }
import ./groups { Group, are_alike }
import ./lane { Lane }
import ./pairs { Pair }
import ./presence { Row, Table, can_show_absence, is_conflict, is_far, shows_presence }
import ./rarity
import ./reference { is_in_use }
import ./rerun { Run }
import ./run_scoring { RunScoring }
import ./sample { Band, Reading, Sample }
import ./scale { BasePairs }
import ./scoring { Scoring, Tolerance }

// Whether a fragment of this size could have given a reading.
spec fn could_give(size: BasePairs, reading: Reading) -> Bool {
  match reading {
    :sized(own) => size == own
    :above(end) => size >= end
    :below(end) => size <= end
    :unmeasured => true
  }
}

spec fn says_nothing(sample: Sample) -> Bool { sample.is_failed or sample.range is none }

// Whatever size a marked band may have, certain or not and in the range or not, its plant is never
// absent from a group that has a size like it. Only a lane that says nothing gives way to another.
pub proof fn no_mark_is_taken_for_absence(scoring: Scoring, size: BasePairs, member: BasePairs) {
  require are_alike(size, member, scoring.tolerance)

  spec table = Analysis.of(scoring).table
  claim every row in table.rows {
    every i, group in table.groups.list {
      every sample in row.samples {
        if group.low <= member <= group.high
            and sample.bands.any(band => could_give(size, band.reading))
            and (not says_nothing(sample) or row.samples.all(says_nothing)) {
          row.calls[i] != :absent
        }
      }
    }
  }
}

// Whether each certain band in one row has a mark of like size, certain or not, in another.
spec fn is_echoed_in(row: Row, other: Row, tolerance: Tolerance) -> Bool {
  every sample in row.samples {
    every band in sample.bands {
      if not band.mark.is_uncertain and band.reading is :sized(size) {
        any lane in other.samples {
          lane.bands.any(echo => echo.reading is :sized(like) and are_alike(size, like, tolerance))
        }
      }
    }
  }
}

// Two plants whose bands match are never told apart, wherever the other plants' bands have put the
// boundaries between groups.
pub proof fn no_duplicate_is_missed(analysis: Analysis, first: Size, second: Size) {
  spec table = analysis.table

  require first < second < table.rows.size
  require is_echoed_in(table.rows[first], table.rows[second], table.tolerance)
  require is_echoed_in(table.rows[second], table.rows[first], table.tolerance)

  claim analysis.pairs.any(pair => pair.first == first and pair.second == second)

  echo_is_no_absence(table, first, second)
  echo_is_no_absence(table, second, first)
}

proof fn echo_is_no_absence(table: Table, one: Size, other: Size) {
  require one < table.rows.size and other < table.rows.size
  require is_echoed_in(table.rows[one], table.rows[other], table.tolerance)
  claim every i in 0..table.groups.list.size {
    table.rows[one].calls[i] != :present or table.rows[other].calls[i] != :absent
  }

  prove every group in table.groups.list {
    not table.rows[one].samples.any(sample => shows_presence(sample, group))
      or has_mark_near(table.rows[other], group, table.tolerance)
  }
}

spec fn has_mark_near(row: Row, group: Group, tolerance: Tolerance) -> Bool {
  row.samples.any(lane => lane.bands.any(band => not is_far(band, group, tolerance)))
}

// A plant whose lanes all failed is neither ruled out as a duplicate of any other, nor called one.
pub proof fn no_failed_lane_is_evidence(analysis: Analysis, first: Size, second: Size) {
  spec rows = analysis.table.rows

  require first < second < rows.size
  require rows[first].samples.all(it => it.is_failed)
    or rows[second].samples.all(it => it.is_failed)

  claim analysis.pairs.any(pair => pair.first == first and pair.second == second)
  claim every pair in analysis.pairs {
    if pair.first == first and pair.second == second { pair.verdict() == :too_little_data }
  }
}

// Where a plant's two lanes disagree, that neither tells it from another nor makes them alike.
pub proof fn no_conflict_is_evidence(analysis: Analysis, pair: Pair, at: Size) {
  spec table = analysis.table

  require pair.first < table.rows.size and pair.second < table.rows.size
  require analysis.pairs.has(pair) or pair == Pair.of(table, pair.first, pair.second)
  require at < table.groups.list.size
  require is_conflict(table.rows[pair.first].samples, table.groups.list[at], table.tolerance)
    or is_conflict(table.rows[pair.second].samples, table.groups.list[at], table.tolerance)

  claim pair.agreements[at] == :unknown and pair.verdict() != :identical
}

// Whether a band could be within two tolerances of a size: one across a group, and one beyond it.
spec fn is_roughly(band: Band, size: BasePairs, tolerance: Tolerance) -> Bool {
  band.reading is :sized(own) | :above(own) | :below(own)
    and (could_give(size, band.reading)
      or max(size, own) * 1000 * 1000 <= min(size, own) * (1000 + tolerance) * (1000 + tolerance))
}

spec fn has_roughly(row: Row, size: BasePairs, tolerance: Tolerance) -> Bool {
  row.samples.any(lane => lane.bands.any(echo => is_roughly(echo, size, tolerance)))
}

// A band can't tell its plant from another if the plant's own lanes disagree about it, or if it's
// beyond the range of each of the other's scored lanes.
spec fn is_inconclusive(group: Group, row: Row, other: Row, tolerance: Tolerance) -> Bool {
  is_conflict(row.samples, group, tolerance)
    or (other.calls.has(:present) and not other.samples.any(lane => can_show_absence(lane, group)))
}

spec fn is_roughly_echoed_in(
  row: Row,
  other: Row,
  table: Table,
  may_be_inconclusive: Bool,
) -> Bool {
  every sample in row.samples {
    every band in sample.bands {
      if not band.mark.is_uncertain and band.reading is :sized(size) {
        has_roughly(other, size, table.tolerance)
          or (may_be_inconclusive and any group in table.groups.list {
            group.low <= size <= group.high and is_inconclusive(group, row, other, table.tolerance)
          })
      }
    }
  }
}

// A plant that's called a duplicate may be thrown away. So two are never called duplicates if
// either has a certain band with no mark near it in the other. Only a rerun can make such a band
// inconclusive, and even then the two aren't called identical.
pub proof fn no_distinct_plant_is_called_a_duplicate(scoring: Scoring, pair: Pair) {
  spec table = Analysis.of(scoring).table
  spec has_gaps = scoring.rerun is not none and pair.verdict() != :identical

  require Analysis.of(scoring).pairs.has(pair) and pair.verdict() != :too_little_data

  claim is_roughly_echoed_in(table.rows[pair.first], table.rows[pair.second], table, has_gaps)
  claim is_roughly_echoed_in(table.rows[pair.second], table.rows[pair.first], table, has_gaps)

  if scoring.rerun is none { one_run_is_conclusive(scoring) }
  match_is_a_rough_echo(table, pair.first, pair.second, has_gaps)
  match_is_a_rough_echo(table, pair.second, pair.first, has_gaps)
}

spec fn is_conclusive(table: Table) -> Bool {
  every group in table.groups.list {
    every row in table.rows {
      every other in table.rows { not is_inconclusive(group, row, other, table.tolerance) }
    }
  }
}

// With no rerun, each plant has one lane, and every group is within that lane's range.
proof fn one_run_is_conclusive(scoring: Scoring) {
  spec table = Analysis.of(scoring).table

  require scoring.rerun is none

  claim is_conclusive(table)

  spec ends = sample.range_of(Analysis.of(scoring).calibration(:first))
  prove every row in table.rows { row.samples.size == 1 and row.samples[0].range == ends }
  prove every group in table.groups.list {
    ends is some(range) and range.smallest <= group.low and group.high <= range.largest
  }

  prove every row in table.rows {
    every group in table.groups.list {
      not is_conflict(row.samples, group, table.tolerance)
        and (not row.calls.has(:present) or can_show_absence(row.samples[0], group))
    }
  }
}

proof fn match_is_a_rough_echo(table: Table, one: Size, other: Size, has_gaps: Bool) {
  require one < table.rows.size
    and other < table.rows.size
    and table.rows[other].calls.has(:present)
  require every i in 0..table.groups.list.size {
    table.rows[one].calls[i] != :present or table.rows[other].calls[i] != :absent
  }

  require has_gaps or is_conclusive(table) or every i in 0..table.groups.list.size {
    table.rows[one].calls[i] is not :missing(_) and table.rows[other].calls[i] is not :missing(_)
  }

  claim is_roughly_echoed_in(table.rows[one], table.rows[other], table, has_gaps)

  (row, echoes) = (table.rows[one], table.rows[other])
  prove every i, group in table.groups.list {
    not row.samples.any(it => shows_presence(it, group))
      or has_mark_near(echoes, group, table.tolerance)
      or (has_gaps and is_inconclusive(group, row, echoes, table.tolerance))
  } by {
    unmatched_is_inconclusive(table, one, other, i)
  }

  prove every lane in row.samples {
    every band in lane.bands {
      if not band.mark.is_uncertain and band.reading is :sized(size) {
        has_roughly(echoes, size, table.tolerance)
          or (has_gaps and any group in table.groups.list {
            group.low <= size <= group.high and is_inconclusive(group, row, echoes, table.tolerance)
          })
      }
    }
  } by {
    if not band.mark.is_uncertain
        and band.reading is :sized(size)
        and table.groups.find(size) is some(at) {
      near_is_rough(echoes, table.groups.list[at], size, table.tolerance)
    }
  }
}

proof fn unmatched_is_inconclusive(table: Table, one: Size, other: Size, at: Size) {
  require one < table.rows.size and other < table.rows.size and at < table.groups.list.size
  require table.rows[other].calls.has(:present)
  require table.rows[one].calls[at] != :present or table.rows[other].calls[at] != :absent

  spec group = table.groups.list[at]
  claim not table.rows[one].samples.any(it => shows_presence(it, group))
    or has_mark_near(table.rows[other], group, table.tolerance)
    or (is_inconclusive(group, table.rows[one], table.rows[other], table.tolerance)
      and (table.rows[one].calls[at] is :missing(_) or table.rows[other].calls[at] is :missing(_)))

  (row, echoes) = (table.rows[one], table.rows[other])
  prove not row.samples.any(it => shows_presence(it, group))
    or row.calls[at] == :present
    or is_conflict(row.samples, group, table.tolerance)
  if not has_mark_near(echoes, group, table.tolerance) {
    prove every lane in echoes.samples {
      not can_show_absence(lane, group) or presence.shows_absence(lane, group, table.tolerance)
    }

    prove every lane in echoes.samples {
      not can_show_absence(lane, group) or echoes.calls[at] == :absent
    }

    prove every lane in echoes.samples { not shows_presence(lane, group) }
    prove echoes.calls[at] != :present
  }
}

// A mark that's near a group could be within two tolerances of each size in it.
proof fn near_is_rough(row: Row, group: Group, size: BasePairs, tolerance: Tolerance) {
  require group.has(size) and group.high * 1000 <= group.low * (1000 + tolerance)
  claim not has_mark_near(row, group, tolerance) or has_roughly(row, size, tolerance)

  prove every lane in row.samples {
    every echo in lane.bands {
      is_far(echo, group, tolerance) or is_roughly(echo, size, tolerance)
    }
  }
}

// If every ladder that a run uses has a size, only a doubt can keep its range from reaching it.
spec fn is_in_every_ladder(size: BasePairs, lanes: [Lane]) -> Bool {
  every lane in lanes {
    not is_in_use(lane) or lane.role is :reference(ladder) and ladder.sizes().has(size)
  }
}

// Whether a mark is beyond an end of the range that stops short of this size.
spec fn is_cut_off_from(reading: Reading, size: BasePairs) -> Bool {
  (reading is :above(top) and top < size) or (reading is :below(bottom) and bottom > size)
}

spec fn has_mark_cut_off_from(row: Row, run: Run, size: BasePairs) -> Bool {
  any sample in row.samples {
    sample.run == run and sample.bands.any(band => is_cut_off_from(band.reading, size))
  }
}

// Two plants are never called identical, in the list or side by side, while a doubted rung cuts off
// a mark that either has.
pub proof fn no_doubted_rung_makes_plants_identical(
  scoring: Scoring,
  pair: Pair,
  run: Run,
  size: BasePairs,
) {
  spec analysis = Analysis.of(scoring)
  spec rows = analysis.table.rows

  require pair.first < rows.size and pair.second < rows.size and pair.verdict() == :identical
  require analysis.pairs.has(pair) or pair == Pair.of(analysis.table, pair.first, pair.second)
  require is_in_every_ladder(size, scoring.lanes_of(run))

  claim not has_mark_cut_off_from(rows[pair.first], run, size)
  claim not has_mark_cut_off_from(rows[pair.second], run, size)

  prove not pair.has_cut_off_mark
  rows_notice_cut_off_marks(scoring, run, size)
}

// Nor is it denied that any plant has a band of its own, while a doubted rung cuts off a mark.
pub proof fn no_doubted_rung_denies_a_unique_band(scoring: Scoring, run: Run, size: BasePairs) {
  spec table = Analysis.of(scoring).table

  require rarity.rules_out_unique_bands(table)
  require is_in_every_ladder(size, scoring.lanes_of(run))

  claim every row in table.rows { not has_mark_cut_off_from(row, run, size) }

  rows_notice_cut_off_marks(scoring, run, size)
}

proof fn rows_notice_cut_off_marks(scoring: Scoring, run: Run, size: BasePairs) {
  spec rows = Analysis.of(scoring).table.rows

  require is_in_every_ladder(size, scoring.lanes_of(run))

  claim every row in rows {
    not has_mark_cut_off_from(row, run, size) or row.samples.any(it => it.has_cut_off_mark)
  }

  prove every row in rows {
    every sample in row.samples {
      sample.run != run
        or sample.has_cut_off_mark
        or sample.bands.all(band => not is_cut_off_from(band.reading, size))
    }
  } by {
    if sample.run == run {
      sample_notices_cut_off_marks(sample, scoring.lanes_of(run), size)
    }
  }
}

proof fn sample_notices_cut_off_marks(sample: Sample, lanes: [Lane], size: BasePairs) {
  require is_sample_in(sample, lanes) and is_in_every_ladder(size, lanes)
  claim sample.has_cut_off_mark or sample.bands.all(band => not is_cut_off_from(band.reading, size))
}

// Whatever a tool does to one run, each lane of the other keeps its marks and their sizes.
pub proof fn no_run_changes_the_other(scoring: Scoring, run: Run, part: RunScoring) {
  spec before = Analysis.of(scoring).table
  spec after = Analysis.of(scoring.with_part(run, part)).table

  claim every row in before.rows {
    every was in row.samples { was.run == run or is_kept_in(after, was) }
  }

  prove every row in before.rows {
    every was in row.samples { was.run == run or is_kept_in(after, was) }
  } by {
    if was.run != run { reading_is_kept(was, scoring.with_part(run, part)) }
  }
}

spec fn is_kept_in(table: Table, was: Sample) -> Bool {
  any row in table.rows {
    row.samples.any(now => now.run == was.run and now.lane == was.lane and now.bands == was.bands)
  }
}

proof fn reading_is_kept(was: Sample, scoring: Scoring) {
  spec table = Analysis.of(scoring).table

  require is_sample_in(was, scoring.lanes_of(was.run))

  claim is_kept_in(table, was)

  prove table.sample_for(was.run, was.lane) is not none
  if table.sample_for(was.run, was.lane) is some(now) {
    one_reading(was, now, scoring.lanes_of(was.run))
  }
}

proof fn one_reading(a: Sample, b: Sample, lanes: [Lane]) {
  require is_sample_in(a, lanes) and is_sample_in(b, lanes) and a.lane == b.lane
  claim a.bands == b.bands
}

// No two plants are each said to be the only one with the same band.
pub proof fn no_band_is_unique_to_two(table: Table, one: Size, other: Size, size: BasePairs) {
  spec found = rarity.unique_sizes(table)

  require one < other < table.rows.size

  claim not (found[one].has(size) and found[other].has(size))
}

// A plant is never said to be the only one with a band while another may have it: one whose lanes
// all failed, or that has a mark of like size, however uncertain.
pub proof fn no_doubt_makes_a_band_unique(table: Table, one: Size, other: Size, size: BasePairs) {
  require one < table.rows.size and other < table.rows.size and one != other
  require rarity.unique_sizes(table)[one].has(size)

  claim table.rows[other].samples.any(sample => not sample.is_failed)
  claim every sample in table.rows[other].samples {
    every band in sample.bands {
      if band.reading is :sized(own) { not are_alike(own, size, table.tolerance) }
    }
  }

  prove any i, group in table.groups.list {
    group.low <= size <= group.high and table.rows[other].calls[i] == :absent
  }

  if table.groups.find(size) is some(at) {
    prove not has_mark_near(table.rows[other], table.groups.list[at], table.tolerance)
  }
}

// Missing data never makes a band look rare. A share is under 100% only if a plant shows absence.
pub proof fn no_doubt_makes_a_band_rare(table: Table, at: Size) {
  require at < table.groups.list.size

  claim if rarity.shares(table)[at] is some(0..=99) {
    any row in table.rows {
      row.samples.any(it => presence.shows_absence(it, table.groups.list[at], table.tolerance))
    }
  }
}
