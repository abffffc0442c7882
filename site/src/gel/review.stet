// Finds the lanes and bands that deserve a second look before the results are trusted.
import ../rules/analysis { Analysis }
import ../rules/lane { Lane }
import ../rules/reference
import ../rules/sample { Sample }
import ./assist
import ./gel { Gel }

pub type Concern =
  | unlabeled_ladder
  | miscounted(marked: Int, expected: Int)
  | empty
  | sparse
  | uncorrected

pub fn Concern.advice(self) -> Text {
  match self {
    :unlabeled_ladder => "The loading sheet has a ladder here, but it's being scored as a plant."
    :miscounted(marked, expected) => "This ladder has {expected} bands, but the lane has {marked.with_noun("mark", "marks")}. It isn't used until they agree."
    :empty => "There's no clear band in the reference range, so this counts as missing data."
    :sparse => "There are far fewer bands than usual. If the lane failed, say so, or its gaps count as absences."
    :uncorrected => "There's no reference on one side, so uneven running isn't corrected here."
  }
}

// `at` is the lane's position. Saying that a lane failed settles any concern about it.
pub fn concern_about(at: Size, lane: Lane, analysis: Analysis, gel: Gel) -> Concern? {
  if lane.is_failed { return none }
  if reference.standing(lane) is :miscounted(marked, expected) {
    return :miscounted(marked, expected)
  }

  if assist.needs_label(lane, gel) { return :unlabeled_ladder }
  calibration = try analysis.calibration
  row = try analysis.table.row_for(at)
  if not row.sample.is_scored() { return :empty }
  if 2 * sized_count(row.sample) < usual_count(analysis) { return :sparse }
  if not calibration.surrounds(lane.outline.middle()) { return :uncorrected }
  none
}

fn sized_count(sample: Sample) -> Int { sample.bands.count(band => band.reading is :sized(_)) }

// The median number of bands in the lanes that have been scored.
fn usual_count(analysis: Analysis) -> Int {
  counts = analysis.table.rows.map(row => sized_count(row.sample)).filter(count => count > 0)
  counts.sorted().get(counts.size / 2) else 0
}
