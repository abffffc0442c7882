// Reads the known sizes off a reference lane.
import ./frame { Across, Depth }
import ./ladder { Ladder }
import ./lane { Lane, differ_only_in_marks }
import ./scale { BasePairs, Rung }

// Whether a lane can be used for sizing, and if not, why.
pub type Standing = not_a_reference | failed | miscounted(marked: Int, expected: Int) | usable

// A reference is used if its lane worked and has one mark for each of its ladder's sizes.
pub spec fn is_in_use(lane: Lane) -> Bool {
  lane.role is :reference(ladder) and not lane.is_failed and lane.marks.size == ladder.sizes().size
}

// The depth of the mark that has the same place in the lane as this size has in its ladder, if that
// mark is certain.
pub spec fn certain_depth(lane: Lane, size: BasePairs) -> Depth? {
  :reference(ladder) = lane.role else return none
  mark = try lane.marks.get(try ladder.sizes().find(size))
  if mark.is_uncertain { none } else { mark.depth }
}

// The marks are matched to the ladder's sizes in order. With one too many or too few, every size
// after it would be wrong, so the lane is left out.
pub fn standing(lane: Lane) -> Standing {
  claim (result == :usable) == is_in_use(lane)

  :reference(ladder) = lane.role else return :not_a_reference
  if lane.is_failed { return :failed }
  expected = ladder.sizes().size
  if lane.marks.size != expected { return :miscounted(lane.marks.size, expected) }
  :usable
}

// Whether some reference is in use, and each one that is has this size in its ladder.
pub spec fn is_ladder_size(lanes: [Lane], size: BasePairs) -> Bool {
  lanes.any(is_in_use) and every lane in lanes {
    not is_in_use(lane) or lane.role is :reference(ladder) and ladder.sizes().has(size)
  }
}

// The sizes that all the ladders in use have, from the largest down, however their marks are
// judged.
pub fn ladder_sizes(lanes: [Lane]) -> List<BasePairs> {
  claim every size: BasePairs { result.has(size) == is_ladder_size(lanes, size) }
  claim every lower in 0..result.size {
    every upper in 0..lower { result[upper] > result[lower] }
  }

  ladders = lanes.filter_map(ladder_in_use)
  first = ladders.first() else return []
  first.sizes().filter(size => ladders.all(ladder => ladder.sizes().has(size)))
}

fn ladder_in_use(lane: Lane) -> Ladder? {
  if lane.role is :reference(ladder) and standing(lane) == :usable { ladder } else { none }
}

pub type Reference { pub readonly x: Across, pub readonly rungs: List<Rung> }
  claim every lower in 0..@rungs.size {
    every upper in 0..lower {
      @rungs[upper].depth < @rungs[lower].depth and @rungs[upper].size > @rungs[lower].size
    }
  }

// An uncertain mark keeps the marks below it in step with the ladder, but isn't measured from.
pub fn Reference.of(lane: Lane) -> Reference? {
  // The rungs are just the certain marks, each with the size that has its place in the ladder.
  claim (result is not none) == is_in_use(lane)
  claim if result is some(reference) {
    reference.x == lane.outline.middle() and every rung: Rung {
      reference.rungs.has(rung) == (certain_depth(lane, rung.size) == rung.depth)
    }
  }

  :reference(ladder) = lane.role else return none
  if standing(lane) != :usable { return none }
  var rungs = List<Rung>()
  for i, size in ladder.sizes() {
    mark = lane.marks[i]
    if not mark.is_uncertain { rungs.push(Rung { size, depth: mark.depth }) }
  }

  Reference { x: lane.outline.middle(), rungs }
}

// How far fragments of this size ran, if the reference has a certain mark for it.
pub fn Reference.depth_of(self, size: BasePairs) -> Depth? {
  claim every depth: Depth { (result == depth) == @rungs.has(Rung { size, depth }) }

  @rungs.first_where(rung => rung.size == size)?.depth
}

pub spec fn differ_only_in_doubted_marks(a: Lane, b: Lane) -> Bool {
  differ_only_in_marks(a, b) and a.marks.size == b.marks.size and every i, mark in a.marks {
    mark == b.marks[i] or (mark.is_uncertain and b.marks[i].is_uncertain)
  }
}

pub proof fn doubted_marks_change_no_reference(a: Lane, b: Lane) {
  require differ_only_in_doubted_marks(a, b)
  claim Reference.of(a) == Reference.of(b)

  if Reference.of(a) is some(one) and Reference.of(b) is some(other) {
    same_rungs_are_equal(one.rungs, other.rungs)
  }
}

spec fn go_down(rungs: [Rung]) -> Bool {
  every lower in 0..rungs.size {
    every upper in 0..lower { rungs[upper].depth < rungs[lower].depth }
  }
}

proof fn same_rungs_are_equal(a: [Rung], b: [Rung]) {
  require go_down(a) and go_down(b) and every rung: Rung { a.has(rung) == b.has(rung) }
  claim a == b

  if not a.is_empty() { same_rungs_are_equal(a[1..], b[1..]) }
}

pub proof fn doubted_marks_change_no_ladder(a: [Lane], b: [Lane]) {
  require a.size == b.size and every at, lane in a { differ_only_in_doubted_marks(lane, b[at]) }
  claim ladder_sizes(a) == ladder_sizes(b)

  prove every at, lane in a { ladder_in_use(lane) == ladder_in_use(b[at]) }
  prove a.filter_map(ladder_in_use) == b.filter_map(ladder_in_use)
}
