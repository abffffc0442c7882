// One outlined lane, and the bands that are marked in it.
import json { Json }
import ./frame { Across, Depth }
import ./ladder { Ladder }

pub const narrowest = 12

pub data Outline { left: Across, right: Across } where left + narrowest <= right

pub fn Outline.of(left: Int, right: Int) -> Outline? {
  from = try Across.of(left)
  to = try Across.of(right)
  if from + narrowest > to { return none }
  Outline { left: from, right: to }
}

pub fn Outline.middle(self) -> Across { (@left + @right) / 2 }

pub fn Outline.has(self, x: Int) -> Bool { @left <= x <= @right }

pub data Mark { depth: Depth, is_uncertain: Bool = false, note: Text = "" }

pub type Role = plant | reference(Ladder)

pub type Lane {
  pub outline: Outline,
  pub name: Text = "",
  pub role: Role = :plant,
  pub is_failed: Bool = false,
  pub readonly marks: List<Mark> = [],
}
  // The marks go from the top down, and no band is marked twice.
  // allow(slow-guard): a lane has room for no more than one mark in each row of the photograph.
  claim every lower in 0..@marks.size {
    every upper in 0..lower { @marks[upper].depth < @marks[lower].depth }
  }

pub Lane is Json

pub fn Lane.new(outline: Outline, name: Str = "", role: Role = :plant) -> Lane {
  Lane { outline, name, role }
}

// Returns the position of the mark at this depth. If there's one already, it's left as it is.
pub fn Lane.add_mark(edit self, take mark: Mark) -> ignorable Size {
  claim result < @marks.size and @marks[result].depth == old mark.depth
  claim every kept in old @marks { @marks.has(kept) }

  at = @marks.find_where(other => other.depth >= mark.depth) else @marks.size
  if at == @marks.size or @marks[at].depth != mark.depth { @marks.insert(at, mark) }
  at
}

// A mark stops short of its neighbors, so it keeps its position in the list.
pub fn Lane.move_mark(edit self, at: Size, depth: Int) {
  require at < @marks.size

  highest = if at == 0 { 0 } else { @marks[at - 1].depth + 1 }
  lowest = if at + 1 == @marks.size { frame.height } else { @marks[at + 1].depth - 1 }
  @marks[at].depth = depth.clamp(highest, lowest)
}

pub fn Lane.remove_mark(edit self, at: Size) { _ = @marks.remove(at) }

pub fn Lane.set_uncertain(edit self, at: Size, is_uncertain: Bool) {
  @marks[at].is_uncertain = is_uncertain
}

pub fn Lane.annotate(edit self, at: Size, note: Str) { @marks[at].note = note }

// The position of the mark that's closest to this depth, if any is within reach.
pub fn Lane.mark_near(self, depth: Int, reach: Int) -> Size? {
  distance = try @marks.map(mark => (mark.depth - depth).abs()).min()
  if distance > reach { return none }
  @marks.find_where(mark => (mark.depth - depth).abs() == distance)
}
