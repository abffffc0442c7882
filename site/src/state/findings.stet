// What follows from the scoring that's shown. It keeps up with a drag.
import ../gel/review
import ../gel/survey
import ../rules/analysis { Analysis }
import ./editor { Selection }
import ./notebook

pub live analysis = Analysis.of(editor.shown.scoring)
pub live calibration = @analysis.calibration(:first)
pub live table = @analysis.table
pub live has_results = not @table.groups.list.is_empty()

// The pairs that can't be told apart although there's enough data to compare them.
pub live duplicates = @analysis.pairs.filter(pair => pair.verdict() != :too_little_data)

// The position of the group that a lane's mark belongs to.
pub fn group_of(lane: Size, mark: Size) -> Size? {
  sample = try @table.sample_for(:first, lane)
  @table.group_of(try sample.bands.get(mark))
}

pub live selected_group = match editor.shown.selection {
  some(Selection { lane, mark: some(mark) }) => group_of(lane, mark)
  else => none
}

live sightings = survey.sightings(notebook.gel, notebook.photo)

pub live flags = review.Flags {
  first: review.concerns_about(editor.lanes, @analysis, notebook.gel, @sightings),
  rerun: [],
}

// There's one for each lane.
pub live concerns = @flags.first

// The doubtful lanes and the uncertain bands, from left to right and from the top down.
pub live doubts = list_doubts()

fn list_doubts() -> List<Selection> {
  var found = List<Selection>()
  for at, lane in editor.lanes {
    if @concerns[at] is not none { found.push(Selection { lane: at }) }
    for i, mark in lane.marks {
      if mark.is_uncertain and not lane.is_failed { found.push(Selection { lane: at, mark: i }) }
    }
  }

  found
}
