// What pressing and dragging on the gel does to the scoring. Nothing here knows about the page.
import ../gel/assist
import ../gel/gel { Gel, well_depth }
import ../gel/photo { Photo }
import ../gel/trace { Trace, band_reach, click_reach }
import ../rules/frame { Depth }
import ../rules/lane { Lane, Outline }
import ../rules/run_scoring { Grip }
import ./editor { Selection, Work }

pub data Point { x: Int, y: Int }

// How close a press has to be to the edge of a lane to take hold of it.
const edge_reach = 5

// A dragged mark that's this close to a band lands on it. Left there, it would get the wrong size,
// and wouldn't be flagged, since it counts as being on the band.
const landing_reach = band_reach

pub type Drag = new_lane | lane(at: Size, grip: Grip) | mark(lane: Size, at: Size) | nothing

// `base` is the work as it was just after the press. `bands` are those that a held mark can land
// on.
pub data Gesture { drag: Drag, start: Point, base: Work, bands: List<Depth> = [] }

pub fn Gesture.on_lanes(work: Work, start: Point) -> Gesture {
  claim result.base.scoring == work.scoring

  at = work.scoring.lane_at(start.x) else return Gesture { drag: :new_lane, start, base: work }
  outline = work.scoring.lanes[at].outline
  grip: Grip = if start.x - outline.left <= edge_reach {
    :left_edge
  } else if outline.right - start.x <= edge_reach {
    :right_edge
  } else {
    :whole
  }

  Gesture { drag: :lane(at, grip), start, base: Work { ..work, selection: Selection { lane: at } } }
}

// The lane under a point, and the mark there if it has one.
pub fn selection_at(work: Work, point: Point) -> Selection? {
  lane = try work.scoring.lane_at(point.x)
  Selection { lane, mark: work.scoring.lanes[lane].mark_near(point.y, click_reach) }
}

// Takes hold of the mark that's under the press, and makes one first if there's none. No band runs
// above its well, so a press there only selects the lane.
pub fn Gesture.on_bands(work: Work, start: Point, photo: Photo) -> Gesture {
  // A press may add a mark, but never changes one that's there, or whether a lane failed.
  claim result.base.scoring.lanes.size == work.scoring.lanes.size
  claim every i, was in work.scoring.lanes {
    result.base.scoring.lanes[i].is_failed == was.is_failed
      and was.marks.all(kept => result.base.scoring.lanes[i].marks.has(kept))
  }

  var base = Work { ..work, selection: selection_at(work, start) }
  Selection { lane, mark } = copy base.selection else return Gesture { drag: :nothing, start, base }
  if mark is none and start.y <= well_depth { return Gesture { drag: :nothing, start, base } }

  trace = Trace.of(photo, work.scoring.lanes[lane].outline)
  var at = mark else 0
  if mark is none {
    base.scoring.change_lane(lane, it => {
      aimed = trace.mark_at(start.y)
      at = it.mark_near(aimed.depth, band_reach) else it.add_mark(aimed)
    })
  }

  base.selection = Selection { lane, mark: at }
  Gesture { drag: :mark(lane, at), start, base, bands: trace.bands().map(band => band.depth) }
}

spec fn are_judged_alike(a: Lane, b: Lane) -> Bool {
  a.role == b.role
    and a.is_failed == b.is_failed
    and a.marks.size == b.marks.size
    and every i, mark in a.marks {
      mark.is_uncertain == b.marks[i].is_uncertain and mark.note == b.marks[i].note
    }
}

// The work that's left if the gesture ends at this point.
pub fn Gesture.ending_at(self, end: Point, gel: Gel) -> Work {
  // A drag moves things, or adds a lane. It never changes what she made of a lane or its marks.
  claim if @drag is :new_lane {
    @base.scoring.lanes.all(kept => result.scoring.lanes.has(kept))
  } else {
    result.scoring.lanes.size == @base.scoring.lanes.size
      and every i, was in @base.scoring.lanes { are_judged_alike(was, result.scoring.lanes[i]) }
  }

  var work = copy @base
  match @drag {
    :new_lane => outline_lane(edit work, @start.x, end.x, gel)
    :lane(at, grip) => work.scoring.shift_lane(at, grip, end.x - @start.x)
    :mark(lane, at) => work.scoring.change_lane(lane, it => {
      it.move_mark(at, it.marks[at].depth + end.y - @start.y)
      land_on_band(edit it, at, @bands)
    })
    :nothing => {}
  }

  work
}

// The distance that README.md gives for landing. The claim has its own copy, so that a change to
// the code's constants can't change the rule too.
const promised_reach = 6

// Whether a mark is within reach of a band that none of its lane's other marks is on.
spec fn can_land(lane: Lane, at: Size, band: Depth) -> Bool {
  every i, mark in lane.marks { ((mark.depth - band).abs() <= promised_reach) == (i == at) }
}

// Moves a mark to the nearest band in reach that has no other mark on it, if there is one.
fn land_on_band(edit lane: Lane, at: Size, bands: [Depth]) {
  require at < lane.marks.size

  claim are_judged_alike(old lane, lane) and lane.marks.without(at) == (old lane.marks).without(at)
  claim if bands.any(band => can_land(old lane, at, band)) {
    bands.has(lane.marks[at].depth) and can_land(old lane, at, lane.marks[at].depth)
  } else {
    lane.marks == old lane.marks
  }

  depth = lane.marks[at].depth
  var others = copy lane
  others.remove_mark(at)
  free = bands.filter(band => {
    (band - depth).abs() <= landing_reach and others.mark_near(band, band_reach) is none
  })

  if free.min_by(band => (band - depth).abs()) is some(band) { lane.move_mark(at, band) }
}

// A drag that's too short to be a lane's width counts as a click, which outlines the well there.
fn outline_lane(edit work: Work, from: Int, to: Int, gel: Gel) {
  (least, most) = work.scoring.gap_around(from)
  added = match Outline.of(max(min(from, to), least), min(max(from, to), most)) {
    some(outline) => assist.new_lane(gel, outline)
    none => assist.lane_to_fit(work.scoring, gel, gel.well_at(from)?.x else from) else return
  }

  if work.scoring.add_lane(added) is some(at) { work.selection = Selection { lane: at } }
}
