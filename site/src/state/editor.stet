// Every change to the open gel's scoring goes through here, so that it's saved and can be undone.
import extra/undo
import ../rules/lane { Lane }
import ../rules/rerun { Run }
import ../rules/run_scoring { RunScoring }
import ../rules/scoring { Scoring }
import ./notebook

// The positions of a lane, and of one of its marks.
pub data Selection { lane: Size, mark: Size? = none }

// What a tool works on, which is the open run's part of the scoring. The selection is kept with it,
// since its positions mean nothing in another.
pub data Work { scoring: RunScoring, selection: Selection? = none }

pub fn Work.change_selected(edit self, change: fn(edit Lane)) {
  if @selection is some(selection) { @scoring.change_lane(selection.lane, change) }
}

pub fn Work.deselect_mark(edit self) {
  if edit @selection is some(selection) { selection.mark = none }
}

// What Undo goes back to: the scoring of both runs, and what was open and selected.
data Snapshot { scoring: Scoring, run: Run, selection: Selection? = none }

// The run that's open.
pub var run = Run.first
var selection: Selection? = none
var history = undo.History<Snapshot>.new(200)

// What she can go on changing, a letter or a nudge at a time, in one step of Undo. Adding a mark by
// its key begins a streak of `depth`.
pub type Streak = name | note | tolerance | depth | outline

// The streak that the latest change was part of.
var latest_streak: Streak? = none

// What a drag would leave if it ended now. It's shown, but isn't saved.
pub var draft: Work? = none

live current = Snapshot { scoring: notebook.scoring, run: @run, selection: @selection }
pub live settled = Work { scoring: notebook.scoring.part(@run), selection: @selection }
pub live shown = @draft else @settled
pub live lanes = @shown.scoring.lanes

// Both runs, as they're shown.
pub live whole = notebook.scoring.with_part(@run, @shown.scoring)

pub live can_undo = @history.can_undo()
pub live can_redo = @history.can_redo()

// The selection is always of a lane that's there, and of one of that lane's marks.
tested claim if @shown.selection is some(chosen) {
  chosen.lane < @lanes.size and (chosen.mark else -1) < @lanes[chosen.lane].marks.size
}

tested claim @run == :first or notebook.has_rerun

fn restore(snapshot: Snapshot) {
  @draft = none
  @latest_streak = none
  @run = snapshot.run
  @selection = snapshot.selection
  if snapshot.scoring != notebook.scoring { notebook.save(snapshot.scoring) }
}

// A change of the selection alone isn't a step to undo.
fn step_to(snapshot: Snapshot) {
  if snapshot.scoring != notebook.scoring { @history.record(@current) }
  restore(snapshot)
}

fn snapshot_with(work: Work) -> Snapshot {
  Snapshot {
    scoring: notebook.scoring.with_part(@run, work.scoring),
    run: @run,
    selection: work.selection,
  }
}

pub fn commit(work: Work) { step_to(snapshot_with(work)) }

// For a change to the gel as a whole, after which this run is open.
pub fn replace_scoring(scoring: Scoring, run: Run) { step_to(Snapshot { scoring, run }) }

pub fn change(make_change: fn(edit Work)) {
  var work = copy @settled
  make_change(edit work)
  commit(work)
}

// Changes in a row to one thing are a single step to undo, or a key that's held down would push all
// else out of the history.
pub fn change_in_streak(streak: Streak, make_change: fn(edit Work)) {
  var work = copy @settled
  make_change(edit work)
  if work == @settled { return }
  if @latest_streak == streak { restore(snapshot_with(work)) } else { commit(work) }
  @latest_streak = streak
}

pub fn select(selection: Selection?) { restore(Snapshot { ..@current, selection }) }

pub fn open_run(run: Run) {
  if run != @run { restore(Snapshot { scoring: notebook.scoring, run }) }
}

pub fn preview(work: Work?) { @draft = work }

pub fn undo() {
  var snapshot = copy @current
  @history.undo(edit snapshot)
  restore(snapshot)
}

pub fn redo() {
  var snapshot = copy @current
  @history.redo(edit snapshot)
  restore(snapshot)
}

// For when the scoring has been replaced from outside.
pub fn forget() {
  @history.clear()
  if not notebook.has_rerun { @run = :first }
  @latest_streak = none
  @selection = none
  @draft = none
}
