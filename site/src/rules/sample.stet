// A plant's lane, with each of its marks measured against the references.
import ./calibration { Calibration }
import ./frame { Depth }
import ./lane { Lane, Mark }
import ./range { Range }
import ./reference { is_ladder_size }
import ./rerun { Run }
import ./scale { BasePairs, Scale }

// `above` and `below` hold the end of the reference range that a band is beyond.
pub type Reading = sized(BasePairs) | above(BasePairs) | below(BasePairs) | unmeasured

pub fn Reading.size(self) -> BasePairs? {
  :sized(size) = self else return none
  size
}

// Of the sizes in the reference range, the closest that the band could be to.
pub fn Reading.closest_size(self) -> BasePairs? {
  match self {
    :sized(size) | :above(size) | :below(size) => size
    :unmeasured => none
  }
}

// Whether the band is beyond an end of the range, and this size is too.
pub fn Reading.is_out_toward(self, size: BasePairs) -> Bool {
  match self {
    :above(end) => size > end
    :below(end) => size < end
    :sized(_) | :unmeasured => false
  }
}

// Whether this is the reading that a depth should have on a scale.
pub spec fn is_true_reading(reading: Reading, depth: Depth, scale: Scale) -> Bool {
  (top, bottom) = (scale.rungs[0], scale.rungs[scale.rungs.size - 1])
  match reading {
    :sized(size) => top.depth <= depth <= bottom.depth and scale.size_at(depth) == size
    :above(end) => depth < top.depth and end == top.size
    :below(end) => depth > bottom.depth and end == bottom.size
    :unmeasured => false
  }
}

fn measure(depth: Depth, scale: Scale) -> Reading {
  if scale.size_at(depth) is some(size) { return :sized(size) }
  if depth < scale.top().depth { :above(scale.top().size) } else { :below(scale.bottom().size) }
}

pub data Band { mark: Mark, reading: Reading }

pub fn Band.is_clear_and_sized(self) -> Bool { not @mark.is_uncertain and @reading is :sized(_) }

// `lane` is its position among its run's outlined lanes, and `number` is that of its well. `bands`
// are in the order of its marks. A mark is *cut off* if it's beyond an end of the range that
// doubted rungs have shortened.
pub type Sample {
  pub readonly run: Run,
  pub readonly lane: Size,
  pub readonly number: Int,
  pub readonly name: Text,
  pub readonly is_failed: Bool,
  pub readonly range: Range?,
  pub readonly bands: List<Band>,
  pub readonly has_cut_off_mark: Bool,
}
  // A failed lane says nothing, and nor does one whose run has no range.
  claim every band in @bands {
    (band.reading is :unmeasured) == (@is_failed or @range is none)
  }

  claim if @range is some(range) {
    every band in @bands {
      match band.reading {
        :sized(size) => range.smallest <= size <= range.largest
        :above(end) => end == range.largest
        :below(end) => end == range.smallest
        :unmeasured => true
      }
    }
  }

// The lanes of one plant. If there are two, the first run's is first.
pub type Samples = List<Sample> where 1 <= it.size <= 2

pub fn Sample.of(
  run: Run,
  at: Size,
  lane: Lane,
  calibration: Calibration?,
  ladder_sizes: [BasePairs],
) -> Sample {
  claim result.run == run and result.lane == at and result.is_failed == lane.is_failed
  claim result.bands.size == lane.marks.size
  claim every i, band in result.bands { band.mark == lane.marks[i] }

  // A band has a size just when its lane worked and it lies within the reference range.
  claim every band in result.bands {
    (band.reading is :sized(_))
      == (not lane.is_failed
        and calibration?.scale_at(lane.outline.middle()) is some(own)
        and own.top().depth <= band.mark.depth <= own.bottom().depth)
  }

  claim is_measured_in(result, lane, calibration)

  scale = calibration.map(it => it.scale_at(lane.outline.middle()))
  bands = lane.marks.map(mark => Band {
    mark,
    reading: if scale is some(known) and not lane.is_failed {
      measure(mark.depth, known)
    } else {
      :unmeasured
    },
  })

  has_cut_off_mark = bands.any(band => ladder_sizes.any(size => band.reading.is_out_toward(size)))
  Sample {
    run,
    lane: at,
    number: lane.number(),
    name: display_name(run, lane),
    is_failed: lane.is_failed,
    range: calibration?.range(),
    bands,
    has_cut_off_mark,
  }
}

// With no clear band in range, there's nothing to show that the lane worked, or has been looked at.
pub fn Sample.is_scored(self) -> Bool { @bands.any(band => band.is_clear_and_sized()) }

pub fn Sample.label(self) -> Text { @run.numbered(@number) }

pub fn display_name(run: Run, lane: Lane) -> Text {
  if lane.name.is_blank() { "Lane {run.numbered(lane.number())}" } else { lane.name.trim() }
}

// Whether each band was read off the scale at the middle of its own lane. A failed lane isn't read.
pub spec fn is_measured_in(sample: Sample, lane: Lane, calibration: Calibration?) -> Bool {
  every band in sample.bands {
    if calibration is some(known) and not lane.is_failed {
      is_true_reading(band.reading, band.mark.depth, known.scale_at(lane.outline.middle()))
    } else {
      band.reading is :unmeasured
    }
  }
}

// This doesn't call `Calibration.range`, so that a slip there can't change the claims too.
pub spec fn range_of(calibration: Calibration?) -> Range? {
  known = try calibration
  Range { smallest: known.sizes[known.sizes.size - 1], largest: known.sizes[0] }
}

// Whether a mark is beyond an end of the range, and every ladder in use has a size that lies
// farther out, so that the end has been shortened.
pub spec fn is_cut_off(band: Band, lanes: [Lane]) -> Bool {
  any size: BasePairs {
    is_ladder_size(lanes, size)
      and ((band.reading is :above(top) and top < size)
        or (band.reading is :below(bottom) and bottom > size))
  }
}

pub fn samples_in(run: Run, lanes: [Lane], calibration: Calibration?) -> List<Sample> {
  // Every plant's lane is here, even a failed one, and no reference lane is.
  claim every at, lane in lanes { lane.role is not :plant or result.any(it => it.lane == at) }
  claim every sample in result {
    sample.run == run
      and sample.lane < lanes.size
      and lanes[sample.lane].role is :plant
      and sample.is_failed == lanes[sample.lane].is_failed
      and sample.number == lanes[sample.lane].number()
  }

  // A sample has just its lane's marks.
  claim every sample in result {
    sample.bands.size == lanes[sample.lane].marks.size
      and every i, band in sample.bands { band.mark == lanes[sample.lane].marks[i] }
  }

  // They go from left to right, so no lane is here twice.
  claim every later in 0..result.size {
    every earlier in 0..later { result[earlier].lane < result[later].lane }
  }

  claim every sample in result { is_measured_in(sample, lanes[sample.lane], calibration) }
  claim every sample in result { sample.range == range_of(calibration) }
  claim every sample in result {
    sample.has_cut_off_mark == sample.bands.any(band => is_cut_off(band, lanes))
  }

  ladder_sizes = reference.ladder_sizes(lanes)
  var samples = List<Sample>()
  for at, lane in lanes {
    if lane.role is :plant {
      samples.push(Sample.of(run, at, lane, calibration, ladder_sizes))
    }
  }

  samples
}
