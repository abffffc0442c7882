// One run's part of a scoring. That's all that a tool is given, so none can reach the other run.
import ./frame
import ./lane { Lane, Outline }
import ./scoring { Tolerance }

// `tolerance` is the whole scoring's, which can be changed from either run.
pub type RunScoring { pub readonly lanes: List<Lane>, pub tolerance: Tolerance }
  // The lanes go from left to right and never overlap, so no band is in two of them.
  // allow(slow-guard): no more than a hundred lanes fit across the gel.
  claim every later in 0..@lanes.size {
    every earlier in 0..later { @lanes[earlier].outline.right <= @lanes[later].outline.left }
  }

pub fn RunScoring.new(lanes: [Lane], tolerance: Tolerance) -> RunScoring {
  proved require every later in 0..lanes.size {
    every earlier in 0..later { lanes[earlier].outline.right <= lanes[later].outline.left }
  }

  RunScoring { lanes, tolerance }
}

pub fn RunScoring.lane_at(self, x: Int) -> Size? { @lanes.find_where(lane => lane.outline.has(x)) }

// Returns the new lane's position, or none if it would overlap another.
pub fn RunScoring.add_lane(edit self, take lane: Lane) -> ignorable Size? {
  spec is_free = every other in old @lanes {
    other.outline.right <= old lane.outline.left or old lane.outline.right <= other.outline.left
  }

  claim (result is not none) == is_free
  claim if result is some(at) { @lanes[at] == old lane } else { identical(self, old self) }
  claim if result is some(at) {
    @lanes.without(at) == old @lanes and @tolerance == old @tolerance
  }

  at = @lanes.find_where(other => other.outline.right > lane.outline.left) else @lanes.size
  if at < @lanes.size and @lanes[at].outline.left < lane.outline.right { return none }
  @lanes.insert(at, lane)
  at
}

pub fn RunScoring.remove_lane(edit self, at: Size) {
  claim @lanes == (old @lanes).without(at) and @tolerance == old @tolerance

  _ = @lanes.remove(at)
}

// The left and right limits of the space that a lane can move in.
pub fn RunScoring.room_for(self, at: Size) -> (Int, Int) {
  left = if at == 0 { 0 } else { @lanes[at - 1].outline.right }
  right = if at + 1 == @lanes.size { frame.width } else { @lanes[at + 1].outline.left }
  (left, right)
}

// The left and right limits of the empty space round a point that's in no lane.
pub fn RunScoring.gap_around(self, x: Int) -> (Int, Int) {
  left = @lanes.last_where(lane => lane.outline.right <= x)?.outline.right else 0
  right = @lanes.first_where(lane => lane.outline.left >= x)?.outline.left else frame.width
  (left, right)
}

// Makes any change to a lane. If that would take it over a neighbor, it keeps its old outline.
pub fn RunScoring.change_lane(edit self, at: Size, change: fn(edit Lane)) {
  require at < @lanes.size
  claim @lanes == (old @lanes).with_item_at(at, @lanes[at]) and @tolerance == old @tolerance

  (left, right) = @room_for(at)
  var lane = copy @lanes[at]
  change(edit lane)
  if lane.outline.left < left or lane.outline.right > right { lane.outline = @lanes[at].outline }
  @lanes[at] = lane
}

// The part of a lane's outline that's being dragged.
pub type Grip = left_edge | right_edge | whole

// Moves an edge or the whole outline sideways, as far as its neighbors and its width allow.
pub fn RunScoring.shift_lane(edit self, at: Size, grip: Grip, distance: Int) {
  require at < @lanes.size

  // Only that lane's outline changes, so its marks stay as they were, and a failed lane stays
  // failed.
  claim @lanes == (old @lanes).with_item_at(at, @lanes[at]) and @tolerance == old @tolerance
  claim lane.differ_only_in_outline(old @lanes[at], @lanes[at])

  (least, most) = @room_for(at)
  Outline { left, right } = @lanes[at].outline
  (new_left, new_right) = match grip {
    :left_edge => ((left + distance).clamp(least, right - lane.narrowest), Int(right))
    :right_edge => (Int(left), (right + distance).clamp(left + lane.narrowest, most))
    :whole => {
      step = distance.clamp(least - left, most - right)
      (left + step, right + step)
    }
  }

  outline = Outline.of(new_left, new_right) else panic("it was kept within its room")
  @change_lane(at, moved => moved.outline = outline)
}
