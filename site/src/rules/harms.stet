// What must never happen to the geneticist, whatever the rules say. Nothing here is run. The
// `pub proof fn`s are the claims, and the others are steps toward them.
import ./analysis { Analysis }
import ./groups { are_alike }
import ./pairs { Pair }
import ./presence { Row, Table, is_far }
import ./reference { is_in_use }
import ./sample { Band, Reading }
import ./scale { BasePairs }
import ./scoring { Scoring, Tolerance }

// Whether a fragment of this size could have given a reading.
spec fn could_give(size: BasePairs, reading: Reading) -> Bool {
  match reading {
    :sized(own) => size == own
    :above(end) => size >= end
    :below(end) => size <= end
    :unmeasured => true
  }
}

// Whatever size a marked band may have, certain or not and in the range or not, its plant is never
// absent from a group that has a size like it.
pub proof fn no_mark_is_taken_for_absence(scoring: Scoring, size: BasePairs, member: BasePairs) {
  require are_alike(size, member, scoring.tolerance)

  spec table = Analysis.of(scoring).table
  claim every row in table.rows {
    every i, group in table.groups.list {
      if group.low <= member <= group.high
          and row.sample.bands.any(band => could_give(size, band.reading)) {
        row.calls[i] != :absent
      }
    }
  }

  if Analysis.of(scoring).calibration is some(known) {
    (largest, smallest) = (known.sizes[0], known.sizes[known.sizes.size - 1])
    prove every row in table.rows {
      every band in row.sample.bands {
        match band.reading {
          :sized(own) => smallest <= own <= largest
          :above(end) => end == largest
          :below(end) => end == smallest
          :unmeasured => row.sample.is_failed
        }
      }
    }

    prove every group in table.groups.list { smallest <= group.low and group.high <= largest }
  }
}

// Whether each certain band in one row has a mark of like size, certain or not, in another.
spec fn is_echoed_in(row: Row, other: Row, tolerance: Tolerance) -> Bool {
  every band in row.sample.bands {
    if not band.mark.is_uncertain and band.reading is :sized(size) {
      other.sample.bands.any(
        echo => echo.reading is :sized(like) and are_alike(size, like, tolerance)
      )
    }
  }
}

// Two plants whose bands match are never told apart, wherever the other plants' bands have put the
// boundaries between groups.
pub proof fn no_duplicate_is_missed(analysis: Analysis, first: Size, second: Size) {
  spec table = analysis.table

  require first < second < table.rows.size
  require is_echoed_in(table.rows[first], table.rows[second], table.tolerance)
  require is_echoed_in(table.rows[second], table.rows[first], table.tolerance)

  claim analysis.pairs.any(pair => pair.first == first and pair.second == second)

  echo_is_no_absence(table, first, second)
  echo_is_no_absence(table, second, first)
}

proof fn echo_is_no_absence(table: Table, one: Size, other: Size) {
  require one < table.rows.size and other < table.rows.size
  require is_echoed_in(table.rows[one], table.rows[other], table.tolerance)
  claim every i in 0..table.groups.list.size {
    table.rows[one].calls[i] != :present or table.rows[other].calls[i] != :absent
  }
}

// A plant whose lane failed is neither ruled out as a duplicate of any other, nor called one.
pub proof fn no_failed_lane_is_evidence(analysis: Analysis, first: Size, second: Size) {
  spec rows = analysis.table.rows

  require first < second < rows.size
  require rows[first].sample.is_failed or rows[second].sample.is_failed

  claim analysis.pairs.any(pair => pair.first == first and pair.second == second)
  claim every pair in analysis.pairs {
    if pair.first == first and pair.second == second { pair.verdict() == :too_little_data }
  }
}

// Whether a band could be within two tolerances of a size: one across a group, and one beyond it.
spec fn is_roughly(band: Band, size: BasePairs, tolerance: Tolerance) -> Bool {
  band.reading is :sized(own) | :above(own) | :below(own)
    and max(size, own) * 1000 * 1000 <= min(size, own) * (1000 + tolerance) * (1000 + tolerance)
}

spec fn is_roughly_echoed_in(row: Row, other: Row, tolerance: Tolerance) -> Bool {
  every band in row.sample.bands {
    if not band.mark.is_uncertain and band.reading is :sized(size) {
      other.sample.bands.any(echo => is_roughly(echo, size, tolerance))
    }
  }
}

// A plant that's called a duplicate may be thrown away. So two are never called duplicates if
// either has a certain band with no mark near it in the other.
pub proof fn no_distinct_plant_is_called_a_duplicate(analysis: Analysis, pair: Pair) {
  spec table = analysis.table

  require analysis.pairs.has(pair) and pair.verdict() != :too_little_data

  claim is_roughly_echoed_in(table.rows[pair.first], table.rows[pair.second], table.tolerance)
  claim is_roughly_echoed_in(table.rows[pair.second], table.rows[pair.first], table.tolerance)

  match_is_a_rough_echo(table, pair.first, pair.second)
  match_is_a_rough_echo(table, pair.second, pair.first)
}

proof fn match_is_a_rough_echo(table: Table, one: Size, other: Size) {
  require one < table.rows.size and other < table.rows.size
  require table.rows[one].calls.has(:present) and table.rows[other].calls.has(:present)
  require every i in 0..table.groups.list.size {
    table.rows[one].calls[i] != :present or table.rows[other].calls[i] != :absent
  }

  claim is_roughly_echoed_in(table.rows[one], table.rows[other], table.tolerance)

  (row, echoes) = (table.rows[one], table.rows[other].sample.bands)
  prove every band in row.sample.bands {
    if not band.mark.is_uncertain and band.reading is :sized(size) {
      echoes.any(echo => is_roughly(echo, size, table.tolerance))
    }
  } by {
    if not band.mark.is_uncertain
        and band.reading is :sized(size)
        and table.groups.find(size) is some(at) {
      no_absence_is_a_rough_echo(table, other, at, size)
    }
  }
}

// A scored plant that isn't absent from a group has a band near each size in it.
proof fn no_absence_is_a_rough_echo(table: Table, row: Size, at: Size, size: BasePairs) {
  require row < table.rows.size and at < table.groups.list.size and table.groups.list[at].has(size)
  require table.rows[row].calls.has(:present) and table.rows[row].calls[at] != :absent
  claim table.rows[row].sample.bands.any(echo => is_roughly(echo, size, table.tolerance))

  // These steps spare the prover a long search.
  (echoes, group) = (table.rows[row].sample.bands, table.groups.list[at])
  prove echoes.any(echo => not is_far(echo, group, table.tolerance))
  prove every echo in echoes {
    is_far(echo, group, table.tolerance) or is_roughly(echo, size, table.tolerance)
  }
}

// Whether a mark is beyond an end of the range that stops short of this size.
spec fn is_left_out(reading: Reading, size: BasePairs) -> Bool {
  (reading is :above(top) and top < size) or (reading is :below(bottom) and bottom > size)
}

// If every ladder in use has a size, only a doubt can keep the range from reaching it. Two plants
// are then never called identical, in the list or side by side, if either has a mark out that way.
pub proof fn no_doubted_rung_makes_plants_identical(scoring: Scoring, pair: Pair, size: BasePairs) {
  spec analysis = Analysis.of(scoring)
  spec rows = analysis.table.rows

  require pair.first < rows.size and pair.second < rows.size and pair.verdict() == :identical
  require analysis.pairs.has(pair) or pair == Pair.of(analysis.table, pair.first, pair.second)
  require every lane in scoring.lanes {
    not is_in_use(lane) or lane.role is :reference(ladder) and ladder.sizes().has(size)
  }

  claim every band in rows[pair.first].sample.bands { not is_left_out(band.reading, size) }
  claim every band in rows[pair.second].sample.bands { not is_left_out(band.reading, size) }
}
