// Follows each known size through a run's references. Where its mark is uncertain, it's placed from
// those that have it certain. A `Reference` has only its certain marks, so no other is measured.
import ./frame { Depth }
import ./reference { Reference }
import ./scale { BasePairs }

// `depths` has one for each reference.
pub data Contour { size: BasePairs, depths: List<Depth> }

// Whether a contour goes through each certain mark for its size, and there's at least one.
pub spec fn follows_marks(contour: Contour, references: [Reference]) -> Bool {
  contour.depths.size == references.size
    and references.any(it => it.depth_of(contour.size) is not none)
    and every at, reference in references {
      reference.depth_of(contour.size) is none
        or reference.depth_of(contour.size) == contour.depths[at]
    }
}

pub spec fn is_within(size: BasePairs, firm: [BasePairs]) -> Bool {
  firm.any(it => it >= size) and firm.any(it => it <= size)
}

spec fn is_above(upper: Contour, lower: Contour) -> Bool {
  every at, depth in upper.depths { depth < lower.depths[at] }
}

// The contours of those `sizes` that can be placed. `firm` are the ones that are certain in every
// reference, and both lists go from the largest down.
pub fn contours(references: [Reference], sizes: [BasePairs], firm: [BasePairs]) -> List<Contour> {
  proved require not references.is_empty()
  proved require every lower in 0..sizes.size {
    every upper in 0..lower { sizes[upper] > sizes[lower] }
  }

  proved require every size in firm {
    sizes.has(size) and references.all(it => it.depth_of(size) is not none)
  }

  claim every size in firm { result.any(it => it.size == size) }
  claim every it in result {
    sizes.has(it.size) and is_within(it.size, firm) and follows_marks(it, references)
  }

  claim every lower in 0..result.size {
    every upper in 0..lower {
      result[upper].size > result[lower].size and is_above(result[upper], result[lower])
    }
  }

  found = sizes.filter_map(size => Contour.of(size, references, firm))

  prove every lower in 0..found.size {
    every upper in 0..lower { found[upper].size > found[lower].size }
  }

  prove every a in found {
    every b in found {
      a.size <= b.size or not firm.has(a.size) or not firm.has(b.size) or is_above(a, b)
    }
  } by {
    if a.size > b.size and firm.has(a.size) and firm.has(b.size) {
      certain_marks_are_in_order(a, b, references)
    }
  }

  // References that disagree wildly can put a placed size level with another, or past it.
  found.filter(it => firm.has(it.size) or found.all(other => are_in_order(it, other)))
}

proof fn certain_marks_are_in_order(a: Contour, b: Contour, references: [Reference]) {
  require a.size > b.size and follows_marks(a, references) and follows_marks(b, references)
  require references.all(it => it.depth_of(a.size) is not none and it.depth_of(b.size) is not none)
  claim is_above(a, b)
}

fn are_in_order(a: Contour, b: Contour) -> Bool {
  claim if result and a.size > b.size { is_above(a, b) }
  claim if result and a.size < b.size { is_above(b, a) }

  if a.depths.size != b.depths.size { return false }
  for at, depth in a.depths {
    if a.size > b.size and depth >= b.depths[at] { return false }
    if a.size < b.size and depth <= b.depths[at] { return false }
  }

  true
}

fn Contour.of(size: BasePairs, references: [Reference], firm: [BasePairs]) -> Contour? {
  claim if result is some(it) and not references.is_empty() {
    it.size == size and is_within(size, firm) and follows_marks(it, references)
  }

  claim if firm.has(size) and references.all(it => it.depth_of(size) is not none) {
    result is not none
  }

  above = try firm.last_where(it => it >= size)
  below = try firm.first_where(it => it <= size)
  fraction = mean_fraction(size, above, below, references)
  var depths = List<Depth>()
  for reference in references {
    depths.push(reference.depth_of(size) else try placed(reference, above, below, try fraction))
  }

  Contour { size, depths }
}

// How far a size is from one firm size to the next, on average, where its mark is certain.
fn mean_fraction(
  size: BasePairs,
  above: BasePairs,
  below: BasePairs,
  references: [Reference],
) -> F64? {
  fractions = references.filter_map(it => {
    (top, bottom) = (try it.depth_of(above), try it.depth_of(below))
    F64(try it.depth_of(size) - top) / F64(bottom - top)
  })

  if fractions.is_empty() { none } else { fractions.sum(it => it) / F64(fractions.size) }
}

fn placed(reference: Reference, above: BasePairs, below: BasePairs, fraction: F64) -> Depth? {
  (top, bottom) = (try reference.depth_of(above), try reference.depth_of(below))
  Depth.of(try (F64(top) + fraction * F64(bottom - top)).round().to_int())
}
