// Flags the lanes that deserve a second look before the results are trusted.
import ../rules/analysis { Analysis }
import ../rules/calibration { Calibration }
import ../rules/frame { Depth }
import ../rules/ladder { Ladder }
import ../rules/lane { Lane }
import ../rules/reference { Reference }
import ../rules/rerun { Run }
import ../rules/sample { Sample }
import ../rules/scale { BasePairs, Rung }
import ./assist
import ./concern { Concern }
import ./gel { Gel, Well }
import ./survey { Sighting }
import ./trace { band_reach }

pub data Flags { first: List<Concern?>, rerun: List<Concern?> }

pub fn Flags.on(self, run: Run) -> [Concern?] {
  if run == :first { @first } else { @rerun }
}

// There's one for each of a run's lanes.
pub fn concerns_about(
  lanes: [Lane],
  analysis: Analysis,
  gel: Gel,
  sightings: [Sighting],
) -> List<Concern?> {
  List.filled_by(lanes.size, at => concern_about(at, lanes[at], analysis, gel, sightings))
}

// The first concern that a lane has, where `at` is its position, and `gel` is its own run's. Saying
// that a lane failed settles any concern about it.
pub fn concern_about(
  at: Size,
  lane: Lane,
  analysis: Analysis,
  gel: Gel,
  sightings: [Sighting],
) -> Concern? {
  if lane.is_failed { return none }
  match lane.role {
    :reference(ladder) => about_reference(lane, ladder, analysis, gel, sightings)
    :plant => about_loading(lane, gel) else about_plant(at, lane, analysis, gel, sightings)
  }
}

fn about_reference(
  lane: Lane,
  ladder: Ladder,
  analysis: Analysis,
  gel: Gel,
  sightings: [Sighting],
) -> Concern? {
  if reference.standing(lane) is :miscounted(marked, expected) {
    return :miscounted(marked, expected)
  }

  found = try Reference.of(lane)
  if is_misspaced(found.rungs) { return :misspaced }
  well = well_under(lane, gel) else return :off_well
  if well.load is not :ladder or ladder != gel.ladder { return :mislabeled }

  doubted = ladder.sizes().filter(size => found.depth_of(size) is none)
  calibration = analysis.calibration(gel.run)
    else return if doubted.is_empty() { none } else { :too_uncertain }

  // It has a mark for each size, so a band with no mark means that some mark is off its band.
  if not unmarked_bands(lane, sightings).is_empty() { return :off_band }
  if doubted.is_empty() { none } else { about_doubts(doubted, calibration, analysis.has_rerun) }
}

fn about_doubts(doubted: [BasePairs], calibration: Calibration, has_rerun: Bool) -> Concern {
  placed = doubted.filter(size => calibration.fate_of(size) == :placed)
  left_out = doubted.filter(size => calibration.fate_of(size) == :left_out)

  // Without a size inside its range, a run is measured across a wider gap than the other run is.
  has_gap = left_out.any(size => calibration.range().has(size))
  :doubted(placed, left_out, has_gap and has_rerun)
}

// A missed band and a false one leave a ladder with the right number of marks, but the wrong sizes.
// It shows as a gap that's much wider or narrower than the whole ladder's spacing would suggest.
fn is_misspaced(rungs: [Rung]) -> Bool {
  [top, .., bottom] = rungs else return false
  List
    .filled_by(rungs.size - 1, i => spacing(rungs[i], rungs[i + 1]) / spacing(top, bottom))
    .any(ratio => not 0.6 < ratio < 1.6)
}

// How far apart two rungs are, for each halving of size.
fn spacing(upper: Rung, lower: Rung) -> F64 {
  F64(lower.depth - upper.depth) / (F64(upper.size) / F64(lower.size)).log2()
}

// Compares a plant's lane with the loading sheet. She may call a plant what she likes, but a lane
// that's been moved still has its old well's name.
fn about_loading(lane: Lane, gel: Gel) -> Concern? {
  if assist.needs_label(lane, gel) { return :unlabeled_ladder }
  well = well_under(lane, gel) else return :off_well
  if well.load is :empty { return :empty_well }
  if lane.name.is_blank() { return :unnamed(well.name()) }
  if gel.wells.any(other => other.x != well.x and other.name() == lane.name.trim()) {
    return :misnamed(well.name())
  }

  none
}

fn about_plant(
  at: Size,
  lane: Lane,
  analysis: Analysis,
  gel: Gel,
  sightings: [Sighting],
) -> Concern? {
  if gel.run == :rerun and analysis.table.row_for(:rerun, at)?.samples.size == 1 {
    return :unjoined
  }

  // Until its run has a range, nothing in the lane has a size to be wrong about.
  calibration = try analysis.calibration(gel.run)
  sample = analysis.table.sample_for(gel.run, at) else panic("every plant's lane has a row")
  if not sample.is_scored() { return :empty }
  if 2 * sized_count(sample) < usual_count(analysis, gel.run) { return :sparse }
  if sightings.any(it => it.is_smeared and lane.outline.has(it.x)) { return :smeared }

  // A band beyond the reference range has no group, so she needn't mark those.
  scale = calibration.scale_at(lane.outline.middle())
  unmarked = unmarked_bands(lane, sightings).count(depth => scale.size_at(depth) is not none)
  if unmarked > 0 { return :unmarked(unmarked) }
  if not calibration.surrounds(lane.outline.middle()) { return :uncorrected }
  if calibration.reference_count() < 3 { return :uncurved }
  none
}

fn sized_count(sample: Sample) -> Int { sample.bands.count(band => band.reading is :sized(_)) }

// The median number of bands in a run's lanes that have been scored.
fn usual_count(analysis: Analysis, run: Run) -> Int {
  counts = analysis.table.rows
    .map(row => row.samples.sum(it => if it.run == run { sized_count(it) } else { 0 }))
    .filter(count => count > 0)
  counts.sorted().get(counts.size / 2) else 0
}

// The well that a lane runs from, if its outline is over the middle of that one and no other.
fn well_under(lane: Lane, gel: Gel) -> read Well? {
  if gel.wells.count(it => lane.outline.has(it.x)) != 1 { return none }
  gel.well_at(lane.outline.middle())
}

// The bands that the photograph shows in a lane, and that have no mark on them.
fn unmarked_bands(lane: Lane, sightings: [Sighting]) -> List<Depth> {
  sightings
    .filter(it => lane.outline.has(it.x))
    .flat_map(it => it.bands.filter(depth => lane.mark_near(depth, band_reach) is none))
}
