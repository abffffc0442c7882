// What follows from the scoring that's shown. It keeps up with a drag.
import ../gel/concern { Concern }
import ../gel/gel { Gel }
import ../gel/review
import ../gel/survey { Sighting }
import ../rules/analysis { Analysis }
import ../rules/rarity
import ../rules/rerun { Run }
import ./editor { Selection }
import ./runs { PhotographedGel }

pub live analysis = Analysis.of(editor.whole)

// The open run's.
pub live calibration = @analysis.calibration(editor.run)

pub live table = @analysis.table
pub live has_results = not @table.groups.list.is_empty()

// There's one for each group.
pub live shares = rarity.shares(@table)

// There's a list for each row.
pub live unique_sizes = rarity.unique_sizes(@table)

// The pairs that can't be told apart although there's enough data to compare them.
pub live duplicates = @analysis.pairs.filter(pair => pair.verdict() != :too_little_data)

// The position of the group that a mark on the open run belongs to.
pub fn group_of(lane: Size, mark: Size) -> Size? {
  sample = try @table.sample_for(editor.run, lane)
  @table.group_of(try sample.bands.get(mark))
}

pub live selected_group = match editor.shown.selection {
  some(Selection { lane, mark: some(mark) }) => group_of(lane, mark)
  else => none
}

fn look_at(run: PhotographedGel) -> List<Sighting> { survey.sightings(run.gel, run.photo) }

// These take a while, so they're kept apart from the flags, which change with every mark.
live first_sightings = look_at(runs.first)
live rerun_sightings = if runs.rerun is some(rerun) { look_at(rerun) } else { [] }

fn concerns_on(gel: Gel, sightings: [Sighting]) -> List<Concern?> {
  review.concerns_about(editor.whole.lanes_of(gel.run), @analysis, gel, sightings)
}

pub live flags = review.Flags {
  first: concerns_on(runs.first.gel, @first_sightings),
  rerun: if runs.rerun is some(rerun) { concerns_on(rerun.gel, @rerun_sightings) } else { [] },
}

// There's one for each lane of the open run.
pub live concerns = @flags.on(editor.run).list()

// The flagged lanes of both runs, and both lanes of each plant that has a conflict.
pub live lanes_to_check = list_lanes_to_check()

fn list_lanes_to_check() -> List<(Run, Size)> {
  var found = List<(Run, Size)>()
  for run in Run.all {
    for at, concern in @flags.on(run) {
      if concern is not none or @table.row_for(run, at)?.has_conflict() == true {
        found.push((run, at))
      }
    }
  }

  found
}

// The open run's doubtful lanes and uncertain bands, from left to right and from the top down.
pub live doubts = list_doubts()

fn list_doubts() -> List<Selection> {
  var found = List<Selection>()
  for at, lane in editor.lanes {
    if @concerns[at] is not none { found.push(Selection { lane: at }) }
    for i, mark in lane.marks {
      if mark.is_uncertain and not lane.is_failed { found.push(Selection { lane: at, mark: i }) }
    }
  }

  found
}
