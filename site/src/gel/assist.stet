// Does the routine parts of scoring a gel. None of these replaces what's been done by hand.
import ../rules/lane { Lane, Outline, differ_only_in_marks }
import ../rules/run_scoring { RunScoring }
import ./gel { Gel, well_width }
import ./photo { Photo }
import ./trace { Trace, band_reach }

// A little wider than a well, so that the outline doesn't hide the ends of the bands.
pub const lane_width = well_width + 8

// A new lane takes its name from the loading sheet.
pub fn new_lane(gel: Gel, outline: Outline) -> Lane {
  Lane(outline, name: gel.well_at(outline.middle())?.name() else "")
}

// Returns a lane of the usual width, cut down to the space that its neighbors have left.
pub fn lane_to_fit(scoring: RunScoring, gel: Gel, x: Int) -> Lane? {
  if scoring.lane_at(x) is not none { return none }
  (least, most) = scoring.gap_around(x)
  new_lane(gel, try Outline.of(max(x - lane_width / 2, least), min(x + lane_width / 2, most)))
}

pub fn outline_wells(edit scoring: RunScoring, gel: Gel) {
  claim every kept in old scoring.lanes { scoring.lanes.has(kept) }

  for well in gel.loaded_wells() {
    if lane_to_fit(scoring, gel, well.x) is some(lane) { scoring.add_lane(lane) }
  }
}

pub fn find_bands(edit lane: Lane, photo: Photo) {
  claim every kept in old lane.marks { lane.marks.has(kept) }
  claim differ_only_in_marks(old lane, lane)

  for band in Trace.of(photo, lane.outline).bands() {
    if lane.mark_near(band.depth, band_reach) is none { lane.add_mark(band) }
  }
}

pub fn needs_marks(lane: Lane) -> Bool { lane.marks.is_empty() and not lane.is_failed }

// A lane that has any marks is left alone, so a band that was removed on purpose doesn't come back.
pub fn find_all_bands(edit scoring: RunScoring, photo: Photo) {
  claim scoring.lanes.size == old scoring.lanes.size
  claim every at, was in old scoring.lanes {
    if was.marks.is_empty() and not was.is_failed {
      differ_only_in_marks(was, scoring.lanes[at])
    } else {
      scoring.lanes[at] == was
    }
  }

  for at in 0..scoring.lanes.size {
    if needs_marks(scoring.lanes[at]) { scoring.change_lane(at, it => find_bands(edit it, photo)) }
  }
}

// Whether the loading sheet has a ladder in this lane, but it's being scored as a plant.
pub fn needs_label(lane: Lane, gel: Gel) -> Bool {
  lane.role is :plant and gel.well_at(lane.outline.middle()) is some(well) and well.load is :ladder
}

pub fn label_references(edit scoring: RunScoring, gel: Gel) {
  claim scoring.lanes.size == old scoring.lanes.size
  claim every at, was in old scoring.lanes {
    scoring.lanes[at].marks == was.marks
      and scoring.lanes[at].is_failed == was.is_failed
      and (was.role is :plant or scoring.lanes[at].role == was.role)
  }

  for at in 0..scoring.lanes.size {
    if needs_label(scoring.lanes[at], gel) {
      scoring.change_lane(at, it => it.role = :reference(gel.ladder))
    }
  }
}
