// One outlined lane, and the bands that are marked in it.
import json { Json }
import ./frame { Across, Depth, well_count, well_middle, well_pitch }
import ./ladder { Ladder }

pub const narrowest = 12

pub data Outline { left: Across, right: Across } where left + narrowest <= right

pub fn Outline.of(left: Int, right: Int) -> Outline? {
  from = try Across.of(left)
  to = try Across.of(right)
  if from + narrowest > to { return none }
  Outline { left: from, right: to }
}

pub fn Outline.middle(self) -> Across {
  claim 0 <= (@right - result) - (result - @left) <= 1

  (@left + @right) / 2
}

pub fn Outline.has(self, x: Int) -> Bool { @left <= x <= @right }

pub data Mark { depth: Depth, is_uncertain: Bool = false, note: Text = "" }

pub type Role = plant | reference(Ladder)

pub type Lane {
  pub outline: Outline,
  pub name: Text = "",
  pub role: Role = :plant,
  pub is_failed: Bool = false,
  pub readonly marks: List<Mark> = [],
}
  // The marks go from the top down, and no band is marked twice.
  // allow(slow-guard): a lane has room for no more than one mark in each row of the photograph.
  claim every lower in 0..@marks.size {
    every upper in 0..lower { @marks[upper].depth < @marks[lower].depth }
  }

pub Lane is Json

// Working on its marks mustn't rename, move or relabel a lane, or change whether it failed.
pub spec fn differ_only_in_marks(a: Lane, b: Lane) -> Bool {
  a.outline == b.outline and a.name == b.name and a.role == b.role and a.is_failed == b.is_failed
}

pub spec fn differ_only_in_outline(a: Lane, b: Lane) -> Bool {
  a.marks == b.marks and a.name == b.name and a.role == b.role and a.is_failed == b.is_failed
}

pub fn Lane.new(outline: Outline, name: Str = "", role: Role = :plant) -> Lane {
  claim result.outline == outline and result.name == name and result.role == role
  claim result.marks.is_empty() and not result.is_failed

  Lane { outline, name, role }
}

// Twice the distance from an outline's middle to a well's, since the first may be on a half pixel.
spec fn distance_to_well(outline: Outline, number: Int) -> Int {
  (outline.left + outline.right - 2 * well_middle(number)).abs()
}

// The number of the well that's nearest its middle, or the left one on a tie. Lanes may share one.
pub fn Lane.number(self) -> Int {
  claim 1 <= result <= well_count
  claim every left in 1..result {
    distance_to_well(@outline, result) < distance_to_well(@outline, left)
  }

  claim every right in result..=well_count {
    distance_to_well(@outline, result) <= distance_to_well(@outline, right)
  }

  past_first_tie = @outline.left + @outline.right - (well_middle(1) + well_middle(2))
  (1 + past_first_tie.ceil_div(2 * well_pitch)).clamp(1, well_count)
}

// Returns the position of the mark at this depth. If there's one already, it's left as it is.
pub fn Lane.add_mark(edit self, take mark: Mark) -> ignorable Size {
  claim result < @marks.size and @marks[result].depth == old mark.depth
  claim every kept in old @marks { @marks.has(kept) }
  claim if (old @marks).any(other => other.depth == old mark.depth) {
    @marks == old @marks
  } else {
    @marks[result] == old mark and @marks.without(result) == old @marks
  }

  claim differ_only_in_marks(old self, self)

  at = @marks.find_where(other => other.depth >= mark.depth) else @marks.size
  if at == @marks.size or @marks[at].depth != mark.depth { @marks.insert(at, mark) }
  at
}

spec fn Lane.is_blocked(self, depth: Int) -> Bool {
  depth < 0 or depth > frame.height or @marks.any(mark => mark.depth == depth)
}

// A mark stops short of its neighbors, so it keeps its position in the list.
pub fn Lane.move_mark(edit self, at: Size, depth: Int) {
  require at < @marks.size

  // Only its depth changes, so it's as doubtful as it was, and has the same note.
  claim @marks == (old @marks).with_item_at(at, Mark { ..old @marks[at], depth: @marks[at].depth })
  claim differ_only_in_marks(old self, self)

  // It goes toward the depth that's asked for, and only a neighbor or the gel's end stops it short.
  spec from = old @marks[at].depth
  claim min(from, depth) <= @marks[at].depth <= max(from, depth)
  claim if @marks[at].depth < depth { @is_blocked(@marks[at].depth + 1) }
  claim if @marks[at].depth > depth { @is_blocked(@marks[at].depth - 1) }

  highest = if at == 0 { 0 } else { @marks[at - 1].depth + 1 }
  lowest = if at + 1 == @marks.size { frame.height } else { @marks[at + 1].depth - 1 }
  @marks[at].depth = depth.clamp(highest, lowest)
}

pub fn Lane.remove_mark(edit self, at: Size) {
  claim @marks == (old @marks).without(at)
  claim differ_only_in_marks(old self, self)

  _ = @marks.remove(at)
}

pub fn Lane.set_uncertain(edit self, at: Size, is_uncertain: Bool) {
  claim @marks == (old @marks).with_item_at(at, Mark { ..old @marks[at], is_uncertain })
  claim differ_only_in_marks(old self, self)

  @marks[at].is_uncertain = is_uncertain
}

pub fn Lane.annotate(edit self, at: Size, note: Str) {
  claim @marks == (old @marks).with_item_at(at, Mark { ..old @marks[at], note })
  claim differ_only_in_marks(old self, self)

  @marks[at].note = note
}

// The position of the mark that's closest to this depth, if any is within reach.
pub fn Lane.mark_near(self, depth: Int, reach: Int) -> Size? {
  claim (result is none) == every mark in @marks { (mark.depth - depth).abs() > reach }
  claim if result is some(at) {
    at < @marks.size and every mark in @marks {
      (@marks[at].depth - depth).abs() <= (mark.depth - depth).abs()
    }
  }

  distance = try @marks.map(mark => (mark.depth - depth).abs()).min()
  if distance > reach { return none }
  @marks.find_where(mark => (mark.depth - depth).abs() == distance)
}
