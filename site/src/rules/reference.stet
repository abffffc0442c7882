// Reads the known sizes off a reference lane.
import ./frame { Across }
import ./lane { Lane }
import ./scale { Rung }

// Whether a lane can be used for sizing, and if not, why.
pub type Standing = not_a_reference | failed | miscounted(marked: Int, expected: Int) | usable

// The marks are matched to the ladder's sizes in order. With one too many or too few, every size
// after it would be wrong, so the lane is left out.
pub fn standing(lane: Lane) -> Standing {
  :reference(ladder) = lane.role else return :not_a_reference
  if lane.is_failed { return :failed }
  expected = ladder.sizes().size
  if lane.marks.size != expected { return :miscounted(lane.marks.size, expected) }
  :usable
}

pub data Reference { x: Across, rungs: List<Rung> }

// An uncertain mark keeps the marks below it in step with the ladder, but isn't measured from.
pub fn Reference.of(lane: Lane) -> Reference? {
  claim if lane.is_failed or lane.role is :plant { result is none }
  claim if result is some(reference) {
    every rung in reference.rungs {
      lane.marks.any(mark => mark.depth == rung.depth and not mark.is_uncertain)
    }
  }

  :reference(ladder) = lane.role else return none
  if standing(lane) != :usable { return none }
  var rungs = List<Rung>()
  for i, size in ladder.sizes() {
    mark = lane.marks[i]
    if not mark.is_uncertain { rungs.push(Rung { size, depth: mark.depth }) }
  }

  Reference { x: lane.outline.middle(), rungs }
}
