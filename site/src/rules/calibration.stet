// Corrects for uneven running. A gel runs faster in some places than in others, so each known size
// is followed across the gel from one reference lane to the next, and every lane gets its own
// scale.
import ./frame { Across, Depth }
import ./lane { Lane }
import ./reference { Reference }
import ./scale { BasePairs, Rung, Scale }

// A reference lane's position, and its depth for each of the calibration's sizes.
data Anchor { x: Across, depths: List<Depth> }

// `sizes` are those that are clear in every usable reference lane, from the largest down. They
// make the reference range, which is so the same for every plant.
pub type Calibration { pub readonly sizes: List<BasePairs>, anchors: List<Anchor> }

// Returns none unless the reference lanes have two sizes in common.
pub fn Calibration.of(lanes: [Lane]) -> Calibration? {
  references = lanes.filter_map(lane => Reference.of(lane))
  sizes = (try references.first()).rungs.map(rung => rung.size).filter(size => {
    references.all(other => other.rungs.any(rung => rung.size == size))
  })

  if sizes.size < 2 { return none }

  anchors = references.map(reference => Anchor {
    x: reference.x,
    depths: reference.rungs.filter(rung => sizes.has(rung.size)).map(rung => rung.depth),
  })

  Calibration { sizes, anchors }
}

pub fn Calibration.reference_count(self) -> Int { @anchors.size }

// Whether there's a reference lane on each side. If not, the nearest is used with no correction.
pub fn Calibration.surrounds(self, x: Int) -> Bool {
  @anchors.any(anchor => anchor.x <= x) and @anchors.any(anchor => anchor.x >= x)
}

pub fn Calibration.scale_at(self, x: Int) -> Scale {
  right = @anchors.find_where(anchor => anchor.x >= x) else @anchors.size
  scale = if right == 0 or right == @anchors.size {
    @scale_with(rung => @anchors[max(right - 1, 0)].depths[rung])
  } else {
    // Curves can cross if the references disagree wildly, but straight lines can't.
    @scale_with(rung => @curved_depth(rung, right, x))
      else @scale_with(rung => @straight_depth(rung, right, x))
  }

  scale else panic("each reference lane's rungs are in order")
}

fn Calibration.scale_with(self, depth_of: fn(Int) -> Int) -> Scale? {
  var rungs = List<Rung>()
  for i, size in @sizes { rungs.push(Rung { size, depth: try Depth.of(depth_of(i)) }) }
  Scale.of(rungs)
}

// A rung's depth on the line from the anchor before `right` to that one, to the nearest pixel.
fn Calibration.straight_depth(self, rung: Int, right: Int, x: Int) -> Int {
  (a, b) = (@anchors[right - 1], @anchors[right])
  span = b.x - a.x
  (a.depths[rung] * (b.x - x) + b.depths[rung] * (x - a.x) + span / 2) / span
}

// A gel "smiles" in a curve, which a straight line would cut across. This is the mean of the
// parabolas that go through the anchors on either side of x and one of their neighbors.
fn Calibration.curved_depth(self, rung: Int, right: Int, x: Int) -> Int {
  starts = [right - 2, right - 1].filter(start => start >= 0 and start + 3 <= @anchors.size)
  if starts.is_empty() { return @straight_depth(rung, right, x) }
  total = starts.sum(start => parabola(@anchors[start..start + 3], rung, x))
  (total / F64(starts.size)).round().to_int_clamped()
}

// This is Lagrange's formula for the curve through some points.
fn parabola(anchors: [Anchor], rung: Int, x: Int) -> F64 {
  anchors.sum(anchor => {
    var term = F64(anchor.depths[rung])
    for other in anchors {
      if other.x != anchor.x { term *= F64(x - other.x) / F64(anchor.x - other.x) }
    }

    term
  })
}
