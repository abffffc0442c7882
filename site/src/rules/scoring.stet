// All that the geneticist has entered about one gel. Everything else is worked out from this.
import json { Json }
import ./lane { Lane }
import ./rerun { Choice, Rerun, Run }
import ./run_scoring { RunScoring }

// How far apart two sizes may be and still count as the same, in thousandths of the smaller.
// A pixel is about 6 of those, and two readings of one band can be over 20 apart.
pub type Tolerance = Int where finest_tolerance <= it <= 100

pub const finest_tolerance = 25

// `lanes` are those of the first run. Both runs have the one tolerance.
pub type Scoring {
  pub readonly lanes: List<Lane> = [],
  pub tolerance: Tolerance = 30,
  pub readonly rerun: Rerun? = none,
}
  // The lanes go from left to right and never overlap, so no band is in two of them.
  // allow(slow-guard): no more than a hundred lanes fit across the gel.
  claim every later in 0..@lanes.size {
    every earlier in 0..later { @lanes[earlier].outline.right <= @lanes[later].outline.left }
  }

pub Scoring is Json {
  is_saved = true
  version = 3

  fn upgrade(take old: ScoringV2) -> Scoring {
    claim result.lanes == old.lanes and result.rerun == old.rerun
    claim result.tolerance == max(old.tolerance, 25)

    Scoring { lanes: old.lanes, tolerance: max(old.tolerance, finest_tolerance), rerun: old.rerun }
  }
}

// This is Scoring as it was saved while the tolerance could be as fine as 1.5%.
type ToleranceV2 = Int where 15 <= it <= 100

type ScoringV2 { lanes: List<Lane> = [], tolerance: ToleranceV2 = 30, rerun: Rerun? = none }
  // allow(slow-guard): no more than a hundred lanes fit across the gel.
  claim every later in 0..@lanes.size {
    every earlier in 0..later { @lanes[earlier].outline.right <= @lanes[later].outline.left }
  }

pub ScoringV2 is Json {
  version = 2

  fn upgrade(take old: ScoringV1) -> ScoringV2 {
    claim result.lanes == old.lanes and result.tolerance == max(old.tolerance, 15)

    ScoringV2 { lanes: old.lanes, tolerance: max(old.tolerance, 15), rerun: none }
  }
}

// This is Scoring as the first release saved it, with a tolerance that could be finer.
type ToleranceV1 = Int where 5 <= it <= 100

type ScoringV1 { lanes: List<Lane> = [], tolerance: ToleranceV1 = 30 }
  // allow(slow-guard): no more than a hundred lanes fit across the gel.
  claim every later in 0..@lanes.size {
    every earlier in 0..later { @lanes[earlier].outline.right <= @lanes[later].outline.left }
  }

pub ScoringV1 is Json

pub fn Scoring.new() -> Scoring { Scoring {} }

// A gel has one rerun at most, so one that's there is kept.
pub fn Scoring.add_rerun(edit self, choice: Choice) {
  claim @lanes == old @lanes and @tolerance == old @tolerance
  claim if old @rerun is none {
    @rerun is some(made) and made.choice == choice and made.lanes.is_empty()
  } else {
    @rerun == old @rerun
  }

  if @rerun is none { @rerun = Rerun(choice, []) }
}

pub fn Scoring.remove_rerun(edit self) {
  claim @lanes == old @lanes and @tolerance == old @tolerance and @rerun is none

  @rerun = none
}

pub fn Scoring.lanes_of(self, run: Run) -> [Lane] {
  claim if run == :first { result == @lanes }
  claim if run == :rerun {
    if @rerun is some(made) { result == made.lanes } else { result.is_empty() }
  }

  if run == :first { return @lanes }
  if @rerun is some(made) { made.lanes } else { [] }
}

pub fn Scoring.part(self, run: Run) -> RunScoring {
  claim result.lanes == @lanes_of(run) and result.tolerance == @tolerance

  RunScoring(@lanes_of(run), @tolerance)
}

// The whole scoring, once a tool has changed one run's part of it.
pub fn Scoring.with_part(self, run: Run, part: RunScoring) -> Scoring {
  claim every other: Run { other == run or result.lanes_of(other) == @lanes_of(other) }
  claim result.rerun?.choice == @rerun?.choice and result.tolerance == part.tolerance
  claim if run == :first or @rerun is not none { result.lanes_of(run) == part.lanes }

  var whole = Scoring { ..self, tolerance: part.tolerance }
  match run {
    :first => whole.lanes = part.lanes
    :rerun => whole.rerun = @rerun.map(made => Rerun(made.choice, part.lanes))
  }

  whole
}

pub fn Scoring.lane_at(self, run: Run, x: Int) -> Size? {
  @lanes_of(run).find_where(lane => lane.outline.has(x))
}
