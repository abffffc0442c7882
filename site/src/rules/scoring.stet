// All that the geneticist has entered about one gel. Everything else is worked out from this.
import json { Json }
import ./frame
import ./lane { Lane, Outline }
import ./rerun { Choice, Rerun, Run }

// How far apart two sizes may be and still count as the same, in thousandths of the smaller.
// A pixel is about 6 of those, and two readings of one band can be over 20 apart.
pub type Tolerance = Int where finest_tolerance <= it <= 100

pub const finest_tolerance = 25

// `lanes` are those of the first run. Both runs have the one tolerance.
pub type Scoring {
  pub readonly lanes: List<Lane> = [],
  pub tolerance: Tolerance = 30,
  pub readonly rerun: Rerun? = none,
}
  // The lanes go from left to right and never overlap, so no band is in two of them.
  // allow(slow-guard): no more than a hundred lanes fit across the gel.
  claim every later in 0..@lanes.size {
    every earlier in 0..later { @lanes[earlier].outline.right <= @lanes[later].outline.left }
  }

pub Scoring is Json {
  is_saved = true
  version = 3

  fn upgrade(take old: ScoringV2) -> Scoring {
    claim result.lanes == old.lanes and result.rerun == old.rerun
    claim result.tolerance == max(old.tolerance, 25)

    Scoring { lanes: old.lanes, tolerance: max(old.tolerance, finest_tolerance), rerun: old.rerun }
  }
}

// This is Scoring as it was saved while the tolerance could be as fine as 1.5%.
type ToleranceV2 = Int where 15 <= it <= 100

type ScoringV2 { lanes: List<Lane> = [], tolerance: ToleranceV2 = 30, rerun: Rerun? = none }
  // allow(slow-guard): no more than a hundred lanes fit across the gel.
  claim every later in 0..@lanes.size {
    every earlier in 0..later { @lanes[earlier].outline.right <= @lanes[later].outline.left }
  }

pub ScoringV2 is Json {
  version = 2

  fn upgrade(take old: ScoringV1) -> ScoringV2 {
    claim result.lanes == old.lanes and result.tolerance == max(old.tolerance, 15)

    ScoringV2 { lanes: old.lanes, tolerance: max(old.tolerance, 15), rerun: none }
  }
}

// This is Scoring as the first release saved it, with a tolerance that could be finer.
type ToleranceV1 = Int where 5 <= it <= 100

type ScoringV1 { lanes: List<Lane> = [], tolerance: ToleranceV1 = 30 }
  // allow(slow-guard): no more than a hundred lanes fit across the gel.
  claim every later in 0..@lanes.size {
    every earlier in 0..later { @lanes[earlier].outline.right <= @lanes[later].outline.left }
  }

pub ScoringV1 is Json

pub fn Scoring.new() -> Scoring { Scoring {} }

// A gel has one rerun at most, so one that's there is kept.
pub fn Scoring.add_rerun(edit self, choice: Choice) {
  claim @lanes == old @lanes and @tolerance == old @tolerance
  claim if old @rerun is none {
    @rerun is some(made) and made.choice == choice and made.lanes.is_empty()
  } else {
    @rerun == old @rerun
  }

  if @rerun is none { @rerun = Rerun(choice, []) }
}

pub fn Scoring.remove_rerun(edit self) {
  claim @lanes == old @lanes and @tolerance == old @tolerance and @rerun is none

  @rerun = none
}

pub fn Scoring.lanes_of(self, run: Run) -> [Lane] {
  claim if run == :first { result == @lanes }
  claim if run == :rerun {
    if @rerun is some(made) { result == made.lanes } else { result.is_empty() }
  }

  if run == :first { return @lanes }
  if @rerun is some(made) { made.lanes } else { [] }
}

// One run as a scoring by itself. That's all that a tool is given, so none can reach the other run.
pub fn Scoring.part(self, run: Run) -> Scoring {
  claim result.lanes == @lanes_of(run) and result.tolerance == @tolerance and result.rerun is none

  Scoring { lanes: @lanes_of(run), tolerance: @tolerance, rerun: none }
}

// The whole scoring, once a tool has changed one run's part of it.
pub fn Scoring.with_part(self, run: Run, part: Scoring) -> Scoring {
  claim every other: Run { other == run or result.lanes_of(other) == @lanes_of(other) }
  claim result.rerun?.choice == @rerun?.choice and result.tolerance == part.tolerance
  claim if run == :first or @rerun is not none { result.lanes_of(run) == part.lanes }

  var whole = Scoring { ..self, tolerance: part.tolerance }
  match run {
    :first => whole.lanes = part.lanes
    :rerun => whole.rerun = @rerun.map(made => Rerun(made.choice, part.lanes))
  }

  whole
}

pub fn Scoring.lane_at(self, x: Int, run: Run = :first) -> Size? {
  @lanes_of(run).find_where(lane => lane.outline.has(x))
}

// Returns the new lane's position, or none if it would overlap another.
pub fn Scoring.add_lane(edit self, take lane: Lane) -> ignorable Size? {
  spec is_free = every other in old @lanes {
    other.outline.right <= old lane.outline.left or old lane.outline.right <= other.outline.left
  }

  claim (result is not none) == is_free
  claim if result is some(at) { @lanes[at] == old lane } else { identical(self, old self) }
  claim if result is some(at) {
    @lanes.without(at) == old @lanes and @tolerance == old @tolerance
  }

  at = @lanes.find_where(other => other.outline.right > lane.outline.left) else @lanes.size
  if at < @lanes.size and @lanes[at].outline.left < lane.outline.right { return none }
  @lanes.insert(at, lane)
  at
}

pub fn Scoring.remove_lane(edit self, at: Size) {
  claim @lanes == (old @lanes).without(at) and @tolerance == old @tolerance

  _ = @lanes.remove(at)
}

// The left and right limits of the space that a lane can move in.
pub fn Scoring.room_for(self, at: Size) -> (Int, Int) {
  left = if at == 0 { 0 } else { @lanes[at - 1].outline.right }
  right = if at + 1 == @lanes.size { frame.width } else { @lanes[at + 1].outline.left }
  (left, right)
}

// The left and right limits of the empty space round a point that's in no lane.
pub fn Scoring.gap_around(self, x: Int) -> (Int, Int) {
  left = @lanes.last_where(lane => lane.outline.right <= x)?.outline.right else 0
  right = @lanes.first_where(lane => lane.outline.left >= x)?.outline.left else frame.width
  (left, right)
}

// Makes any change to a lane. If that would take it over a neighbor, it keeps its old outline.
pub fn Scoring.change_lane(edit self, at: Size, change: fn(edit Lane)) {
  require at < @lanes.size
  claim @lanes == (old @lanes).with_item_at(at, @lanes[at]) and @tolerance == old @tolerance

  (left, right) = @room_for(at)
  var lane = copy @lanes[at]
  change(edit lane)
  if lane.outline.left < left or lane.outline.right > right { lane.outline = @lanes[at].outline }
  @lanes[at] = lane
}

// The part of a lane's outline that's being dragged.
pub type Grip = left_edge | right_edge | whole

// Moves an edge or the whole outline sideways, as far as its neighbors and its width allow.
pub fn Scoring.shift_lane(edit self, at: Size, grip: Grip, distance: Int) {
  require at < @lanes.size

  // Only that lane's outline changes, so its marks stay as they were, and a failed lane stays
  // failed.
  claim @lanes == (old @lanes).with_item_at(at, @lanes[at]) and @tolerance == old @tolerance
  claim lane.differ_only_in_outline(old @lanes[at], @lanes[at])

  (least, most) = @room_for(at)
  Outline { left, right } = @lanes[at].outline
  (new_left, new_right) = match grip {
    :left_edge => ((left + distance).clamp(least, right - lane.narrowest), Int(right))
    :right_edge => (Int(left), (right + distance).clamp(left + lane.narrowest, most))
    :whole => {
      step = distance.clamp(least - left, most - right)
      (left + step, right + step)
    }
  }

  outline = Outline.of(new_left, new_right) else panic("it was kept within its room")
  @change_lane(at, moved => moved.outline = outline)
}
