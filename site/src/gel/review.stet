// Flags the lanes that deserve a second look before the results are trusted.
import ../rules/analysis { Analysis }
import ../rules/calibration { Calibration }
import ../rules/lane { Lane }
import ../rules/reference { Reference }
import ../rules/rerun { Run }
import ../rules/sample { Sample }
import ../rules/scale { BasePairs, Rung }
import ./assist
import ./concern { Concern }
import ./gel { Gel }
import ./survey { Sighting }
import ./trace { band_reach }

// `at` is the lane's position. Saying that a lane failed settles any concern about it.
pub fn concern_about(
  at: Size,
  lane: Lane,
  analysis: Analysis,
  gel: Gel,
  sightings: [Sighting],
) -> Concern? {
  if lane.is_failed { return none }
  if reference.standing(lane) is :miscounted(marked, expected) {
    return :miscounted(marked, expected)
  }

  if Reference.of(lane) is some(found) and is_misspaced(found.rungs) { return :misspaced }
  if conflict_with_sheet(lane, gel) is some(concern) { return concern }
  if gel.run == :rerun and analysis.table.row_for(:rerun, at)?.samples.size == 1 {
    return :unjoined
  }

  doubted = doubted_sizes(lane)
  calibration = analysis.calibration(gel.run)
    else return if doubted.is_empty() { none } else { :too_uncertain }
  seen = sightings.filter(it => lane.outline.has(it.x))
  unmarked = seen.sum(it => count_unmarked(it, lane, calibration))
  sample = analysis.table.sample_for(gel.run, at) else {
    if unmarked > 0 { return :misspaced }
    return if doubted.is_empty() {
      none
    } else {
      doubts_about(doubted, calibration, analysis.has_rerun)
    }
  }

  if not sample.is_scored() { return :empty }
  if 2 * sized_count(sample) < usual_count(analysis, gel.run) { return :sparse }
  if seen.any(it => it.is_smeared) { return :smeared }
  if unmarked > 0 { return :unmarked(unmarked) }
  if not calibration.surrounds(lane.outline.middle()) { return :uncorrected }
  if calibration.reference_count() < 3 { return :uncurved }
  none
}

// The sizes whose marks are uncertain, if this is a reference that's in use.
fn doubted_sizes(lane: Lane) -> List<BasePairs> {
  :reference(ladder) = lane.role else return []
  found = Reference.of(lane) else return []
  ladder.sizes().filter(size => found.depth_of(size) is none)
}

// Without a size inside its range, a run is measured across a wider gap than the other run is.
fn doubts_about(doubted: [BasePairs], calibration: Calibration, has_rerun: Bool) -> Concern {
  used = calibration.sizes
  left_out = doubted.filter(size => not used.has(size))
  has_gap = left_out.any(size => calibration.range().has(size))
  :doubted(doubted.filter(size => used.has(size)), left_out, has_gap and has_rerun)
}

// There's one for each of a run's lanes.
pub fn concerns_about(
  lanes: [Lane],
  analysis: Analysis,
  gel: Gel,
  sightings: [Sighting],
) -> List<Concern?> {
  List.filled_by(lanes.size, at => concern_about(at, lanes[at], analysis, gel, sightings))
}

pub data Flags { first: List<Concern?>, rerun: List<Concern?> }

pub fn Flags.on(self, run: Run) -> [Concern?] {
  if run == :first { @first } else { @rerun }
}

// She may call a plant what she likes, but a lane that's been moved still has its old well's name.
fn conflict_with_sheet(lane: Lane, gel: Gel) -> Concern? {
  if assist.needs_label(lane, gel) { return :unlabeled_ladder }
  well = gel.well_at(lane.outline.middle()) else return :off_well
  if gel.wells.count(it => lane.outline.has(it.x)) != 1 { return :off_well }
  if lane.role is :reference(ladder) {
    if well.load is not :ladder or ladder != gel.ladder { return :mislabeled }
  } else if well.load is :empty {
    return :empty_well
  } else if lane.name.is_blank() {
    return :unnamed(well.name())
  } else if gel.wells.any(other => other.x != well.x and other.name() == lane.name.trim()) {
    return :misnamed(well.name())
  }

  none
}

// A plant's bands beyond the reference range have no group, so she needn't mark those.
fn count_unmarked(seen: Sighting, lane: Lane, calibration: Calibration) -> Int {
  own = calibration.scale_at(lane.outline.middle())
  seen.bands.count(depth => {
    lane.mark_near(depth, band_reach) is none
      and (lane.role is not :plant or own.size_at(depth) is not none)
  })
}

// A missed band and a false one leave a ladder with the right number of marks, but the wrong sizes.
// It shows as a gap that's much wider or narrower than the whole ladder's spacing would suggest.
fn is_misspaced(rungs: [Rung]) -> Bool {
  [top, .., bottom] = rungs else return false
  List
    .filled_by(rungs.size - 1, i => spacing(rungs[i], rungs[i + 1]) / spacing(top, bottom))
    .any(ratio => not 0.6 < ratio < 1.6)
}

// How far apart two rungs are, for each halving of size.
fn spacing(upper: Rung, lower: Rung) -> F64 {
  F64(lower.depth - upper.depth) / (F64(upper.size) / F64(lower.size)).log2()
}

fn sized_count(sample: Sample) -> Int { sample.bands.count(band => band.reading is :sized(_)) }

// The median number of bands in a run's lanes that have been scored.
fn usual_count(analysis: Analysis, run: Run) -> Int {
  counts = analysis.table.rows
    .map(row => row.samples.sum(it => if it.run == run { sized_count(it) } else { 0 }))
    .filter(count => count > 0)
  counts.sorted().get(counts.size / 2) else 0
}
