// Corrects for uneven running. A gel runs faster in some places than in others, so each known size
// is followed across the gel from one reference lane to the next, and every lane gets its own
// scale.
import ./contour { Contour }
import ./frame { Across, Depth }
import ./lane { Lane }
import ./range { Range }
import ./reference { Reference, certain_depth, ladder_sizes, is_in_use, is_ladder_size }
import ./run_scoring { RunScoring }
import ./scale { BasePairs, Rung, Scale }

// A reference lane's position, and its depth for each of the calibration's sizes.
data Anchor { x: Across, depths: List<Depth> }

// `sizes` are those that are in use, from the largest down. The first and the last are certain in
// every usable reference lane. They're the ends of the range, which is so the same for every plant.
pub type Calibration { pub readonly sizes: List<BasePairs>, anchors: List<Anchor> }
  claim @sizes.size >= 2 and every lower in 0..@sizes.size {
    every upper in 0..lower { @sizes[upper] > @sizes[lower] }
  }

  claim not @anchors.is_empty() and every anchor in @anchors {
    anchor.depths.size == @sizes.size and every lower in 0..@sizes.size {
      every upper in 0..lower { anchor.depths[upper] < anchor.depths[lower] }
    }
  }

// Whether some reference is in use, and each one that is has a certain mark for this size.
pub spec fn is_reference_size(lanes: [Lane], size: BasePairs) -> Bool {
  lanes.any(is_in_use)
    and every lane in lanes { not is_in_use(lane) or certain_depth(lane, size) is not none }
}

// Whether an anchor stands for this reference lane, and goes through its certain marks.
spec fn is_anchor_of(anchor: Anchor, lane: Lane, sizes: [BasePairs]) -> Bool {
  is_in_use(lane)
    and anchor.x == lane.outline.middle()
    and anchor.depths.size == sizes.size
    and every i, size in sizes {
      certain_depth(lane, size) is none or certain_depth(lane, size) == anchor.depths[i]
    }
}

spec fn go_left_to_right(lanes: [Lane]) -> Bool {
  every later in 0..lanes.size {
    every earlier in 0..later {
      lanes[earlier].outline.middle() < lanes[later].outline.middle()
    }
  }
}

// Returns none unless the reference lanes have two sizes in common.
pub fn Calibration.of(lanes: [Lane]) -> Calibration? {
  // The range runs from the largest to the smallest size that's certain in every reference in use.
  claim if result is some(calibration) {
    is_reference_size(lanes, calibration.sizes[0])
      and is_reference_size(lanes, calibration.sizes[calibration.sizes.size - 1])
      and every size: BasePairs {
        not is_reference_size(lanes, size) or calibration.sizes.has(size)
      }
  }

  // Any other size that's used is in all their ladders, and is certain in one.
  claim if result is some(calibration) {
    every size in calibration.sizes {
      is_ladder_size(lanes, size)
        and any lane in lanes { is_in_use(lane) and certain_depth(lane, size) is not none }
    }
  }

  claim if result is none {
    every a: BasePairs {
      every b: BasePairs {
        a == b or not (is_reference_size(lanes, a) and is_reference_size(lanes, b))
      }
    }
  }

  // Every reference in use is measured from, at its own certain marks, and no other lane is.
  claim if result is some(calibration) {
    every lane in lanes {
      not is_in_use(lane)
        or any anchor in calibration.anchors { is_anchor_of(anchor, lane, calibration.sizes) }
    }
  }

  claim if result is some(calibration) {
    every anchor in calibration.anchors {
      any lane in lanes { is_anchor_of(anchor, lane, calibration.sizes) }
    }
  }

  // The anchors are in the lanes' order, which `scale_at` relies on to find a lane's neighbors.
  claim if result is some(calibration) and go_left_to_right(lanes) {
    every later in 0..calibration.anchors.size {
      every earlier in 0..later {
        calibration.anchors[earlier].x < calibration.anchors[later].x
      }
    }
  }

  references = references_in(lanes)
  firm = shared_sizes(references)
  prove every size: BasePairs { firm.has(size) == is_reference_size(lanes, size) }
  if firm.size < 2 { return none }
  contours = contour.contours(references, ladder_sizes(lanes), firm)
  sizes = contours.map(it => it.size)
  prove sizes.has(firm[0]) and sizes.has(firm[1]) and firm[0] > firm[1]
  prove sizes.size >= 2
  anchors = anchors_of(references, contours)
  prove every at, reference in references {
    every lane in lanes {
      not is_reference_of(reference, lane) or is_anchor_of(anchors[at], lane, sizes)
    }
  }

  Calibration { sizes, anchors }
}

fn anchors_of(references: [Reference], contours: [Contour]) -> List<Anchor> {
  proved require contours.all(it => it.depths.size == references.size)
  claim result.size == references.size and every at, anchor in result {
    anchor.x == references[at].x and anchor.depths == contours.map(it => it.depths[at])
  }

  var anchors = List<Anchor>()
  for at, reference in references {
    anchors.push(Anchor { x: reference.x, depths: contours.map(it => it.depths[at]) })
  }

  anchors
}

spec fn is_reference_of(reference: Reference, lane: Lane) -> Bool {
  opaque

  is_in_use(lane)
    and reference.x == lane.outline.middle()
    and every size: BasePairs { reference.depth_of(size) == certain_depth(lane, size) }
}

fn references_in(lanes: [Lane]) -> List<Reference> {
  claim every lane in lanes {
    not is_in_use(lane) or result.any(it => is_reference_of(it, lane))
  }

  claim every reference in result { lanes.any(lane => is_reference_of(reference, lane)) }
  claim if go_left_to_right(lanes) {
    every later in 0..result.size {
      every earlier in 0..later { result[earlier].x < result[later].x }
    }
  }

  // Without this step, the proof takes a long search.
  prove every lane in lanes {
    not is_in_use(lane) or Reference.of(lane) is some(it) and is_reference_of(it, lane)
  }

  lanes.filter_map(lane => Reference.of(lane))
}

fn shared_sizes(references: [Reference]) -> List<BasePairs> {
  claim every size: BasePairs {
    result.has(size)
      == (not references.is_empty() and references.all(it => it.depth_of(size) is not none))
  }

  claim every lower in 0..result.size {
    every upper in 0..lower { result[upper] > result[lower] }
  }

  first = references.first() else return []
  first.rungs
    .map(rung => rung.size)
    .filter(size => references.all(it => it.depth_of(size) is not none))
}

pub fn Calibration.range(self) -> Range {
  Range { smallest: @sizes[@sizes.size - 1], largest: @sizes[0] }
}

// What becomes of a ladder's size while its mark is uncertain.
pub type Fate = placed | left_out

pub fn Calibration.fate_of(self, doubted: BasePairs) -> Fate {
  if @sizes.has(doubted) { :placed } else { :left_out }
}

pub fn Calibration.reference_count(self) -> Int { @anchors.size }

// Whether there's a reference lane on each side. If not, the nearest is used with no correction.
pub fn Calibration.surrounds(self, x: Int) -> Bool {
  @anchors.any(anchor => anchor.x <= x) and @anchors.any(anchor => anchor.x >= x)
}

spec fn has_depths(scale: Scale, depths: [Depth]) -> Bool {
  scale.rungs.size == depths.size and every i, rung in scale.rungs { rung.depth == depths[i] }
}

// Whether a point is within half a pixel, up or down, of the line through two others.
spec fn is_on_line(x: Int, depth: Int, left: (Int, Int), right: (Int, Int)) -> Bool {
  span = right.0 - left.0
  2 * ((depth - left.1) * span - (right.1 - left.1) * (x - left.0)).abs() <= span
}

pub fn Calibration.scale_at(self, x: Int) -> Scale {
  // However wild the references, every lane has a scale, with a rung for each size in the range.
  claim never panics
  claim result.rungs.size == @sizes.size
  claim every i, rung in result.rungs { rung.size == @sizes[i] }

  // To one side of all the references, it's the nearest one's own.
  claim if @anchors.all(anchor => x <= anchor.x) { has_depths(result, @anchors[0].depths) }
  claim if @anchors.all(anchor => x > anchor.x) {
    has_depths(result, @anchors[@anchors.size - 1].depths)
  }

  // Between the only two, each rung is on the line that joins theirs, to the nearest pixel.
  claim if @anchors is [a, b] and a.x < x <= b.x {
    every i, rung in result.rungs {
      is_on_line(x, rung.depth, (a.x, a.depths[i]), (b.x, b.depths[i]))
    }
  }

  right = @anchors.find_where(anchor => anchor.x >= x) else @anchors.size
  scale = if right == 0 or right == @anchors.size {
    @scale_with(rung => @anchors[max(right - 1, 0)].depths[rung])
  } else {
    // Curves can cross if the references disagree wildly, but straight lines can't.
    prove every rung in 0..@sizes.size { 0 <= @straight_depth(rung, right, x) <= frame.height }
    prove every lower in 0..@sizes.size {
      every upper in 0..lower {
        @straight_depth(upper, right, x) < @straight_depth(lower, right, x)
      }
    }

    @scale_with(rung => @curved_depth(rung, right, x))
      else @scale_with(rung => @straight_depth(rung, right, x))
  }

  scale else panic("each reference lane's rungs are in order")
}

fn Calibration.scale_with(self, depth_of: fn(Int) -> Int) -> Scale? {
  var rungs = List<Rung>()
  for i, size in @sizes {
    invariant rungs.size == i
      and every k, rung in rungs { rung.size == @sizes[k] and rung.depth == depth_of(k) }

    rungs.push(Rung { size, depth: try Depth.of(depth_of(i)) })
  }

  Scale.of(rungs)
}

// A rung's depth on the line from the anchor before `right` to that one, to the nearest pixel.
fn Calibration.straight_depth(self, rung: Int, right: Int, x: Int) -> Int {
  proved require 0 <= rung < @sizes.size and 0 < right < @anchors.size
  proved require @anchors[right - 1].x < x <= @anchors[right].x

  (a, b) = (@anchors[right - 1], @anchors[right])
  span = b.x - a.x
  (a.depths[rung] * (b.x - x) + b.depths[rung] * (x - a.x) + span / 2) / span
}

// A gel "smiles" in a curve, which a straight line would cut across. This is the mean of the
// parabolas that go through the anchors on either side of x and one of their neighbors.
fn Calibration.curved_depth(self, rung: Int, right: Int, x: Int) -> Int {
  proved require 0 <= rung < @sizes.size and 0 < right < @anchors.size
  proved require @anchors[right - 1].x < x <= @anchors[right].x

  starts = [right - 2, right - 1].filter(start => start >= 0 and start + 3 <= @anchors.size)
  if starts.is_empty() { return @straight_depth(rung, right, x) }
  total = starts.sum(start => parabola(@anchors[start..start + 3], rung, x))
  (total / F64(starts.size)).round().to_int_clamped()
}

// This is Lagrange's formula for the curve through some points.
fn parabola(anchors: [Anchor], rung: Int, x: Int) -> F64 {
  proved require 0 <= x <= frame.width and anchors.all(anchor => 0 <= rung < anchor.depths.size)

  anchors.sum(anchor => {
    var term = F64(anchor.depths[rung])
    for other in anchors {
      if other.x != anchor.x { term *= F64(x - other.x) / F64(anchor.x - other.x) }
    }

    term
  })
}

// A lane to one side of all the references is measured against the nearest one's own certain marks.
// So with just one reference, every lane is.
pub proof fn outer_lanes_use_the_nearest(scoring: RunScoring, nearest: Lane, x: Int) {
  require scoring.lanes.has(nearest) and is_in_use(nearest)
  require every other in scoring.lanes {
    not is_in_use(other)
      or x <= nearest.outline.middle() <= other.outline.middle()
      or other.outline.middle() <= nearest.outline.middle() < x
  }

  claim if Calibration.of(scoring.lanes) is some(calibration) {
    every rung in calibration.scale_at(x).rungs {
      certain_depth(nearest, rung.size) is none or certain_depth(nearest, rung.size) == rung.depth
    }
  }
}

// Wherever a ladder's uncertain marks are, each lane of its run is measured against the same rungs.
pub proof fn no_uncertain_mark_is_measured_from(lanes: [Lane], moved: [Lane]) {
  require lanes.size == moved.size
  require every at, lane in lanes { reference.differ_only_in_doubted_marks(lane, moved[at]) }

  claim Calibration.of(lanes) == Calibration.of(moved)

  prove every at, lane in lanes { Reference.of(lane) == Reference.of(moved[at]) } by {
    reference.doubted_marks_change_no_reference(lane, moved[at])
  }

  prove references_in(lanes) == references_in(moved)

  reference.doubted_marks_change_no_ladder(lanes, moved)
}
