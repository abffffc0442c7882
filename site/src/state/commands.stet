// The changes that a button or a key makes. Most are to whatever is selected.
import widgets/dialog
import widgets/toasts
import ../gel/assist
import ../gel/gel { GelId, well_depth }
import ../rules/frame
import ../rules/lane { Lane, Mark, Role }
import ../rules/rerun { Choice, Run }
import ../rules/run_scoring { Grip }
import ../rules/scoring { Scoring, Tolerance }
import ./comparing
import ./editor { Selection, Work }
import ./findings
import ./notebook
import ./pointer
import ./runs

fn change_lane(change: fn(edit Lane)) { editor.change(work => work.change_selected(change)) }

pub fn rename_lane(name: Str) {
  editor.change_in_streak(:name, work => work.change_selected(lane => lane.name = name))
}

pub fn set_role(role: Role) { change_lane(lane => lane.role = role) }

pub fn toggle_failed() { change_lane(lane => lane.is_failed = not lane.is_failed) }

pub fn nudge_lane(grip: Grip, pixels: Int) {
  at = editor.settled.selection?.lane else return
  editor.change_in_streak(:outline, work => work.scoring.shift_lane(at, grip, pixels))
}

// A search that finds nothing says so, or its button would seem to be broken.
fn search(find: fn(edit Work)) {
  var work = copy editor.settled
  find(edit work)
  if work.scoring == editor.settled.scoring { return toasts.show("No more bands were found.") }
  editor.commit(work)
}

// New marks shift the positions of those below, so the lane alone stays selected.
pub fn find_bands_in_lane() {
  search(work => {
    work.change_selected(lane => assist.find_bands(edit lane, runs.open.photo))
    work.deselect_mark()
  })
}

pub fn remove_lane() {
  editor.change(work => {
    if work.selection.take() is some(selection) { work.scoring.remove_lane(selection.lane) }
  })
}

// Goes round at the ends. From nothing, a step forward is to the first, and a step back to the
// last.
fn step_among(count: Size, from: Size?, step: Int) -> Size? {
  if count == 0 { return none }
  start = from else if step > 0 { count - 1 } else { 0 }
  (start + step).floor_mod(count)
}

// Selects the lane to the left or the right.
pub fn step_lane(step: Int) {
  lane = step_among(editor.settled.scoring.lanes.size, editor.settled.selection?.lane, step)
  editor.select(lane.map(it => Selection { lane: it }))
}

fn selected_mark() -> Size? { editor.settled.selection?.mark }

// The new mark is halfway from the selected one, or else the well, to whatever is below that. She
// then nudges it into place, which is all one step to undo.
pub fn add_mark() {
  selection = editor.settled.selection else return
  marks = editor.settled.scoring.lanes[selection.lane].marks
  above = selection.mark.map(at => marks[at].depth) else well_depth
  below = marks.first_where(mark => mark.depth > above)?.depth else frame.height
  editor.change_in_streak(:depth, work => {
    var at: Size = 0
    work.change_selected(lane => at =
      lane.add_mark(Mark { depth: (above + below) / 2, is_uncertain: true }))
    work.selection = Selection { ..selection, mark: at }
  })
}

pub fn set_uncertain(is_uncertain: Bool) {
  at = selected_mark() else return
  change_lane(lane => lane.set_uncertain(at, is_uncertain))
}

pub fn toggle_uncertain() {
  at = selected_mark() else return
  change_lane(lane => lane.set_uncertain(at, not lane.marks[at].is_uncertain))
}

// Selects the band above or below in the selected lane.
pub fn step_mark(step: Int) {
  selection = editor.settled.selection else return
  mark = step_among(editor.settled.scoring.lanes[selection.lane].marks.size, selection.mark, step)
  editor.select(Selection { ..selection, mark })
}

pub fn annotate(note: Str) {
  at = selected_mark() else return
  editor.change_in_streak(:note, work => work.change_selected(lane => lane.annotate(at, note)))
}

pub fn nudge_mark(pixels: Int) {
  at = selected_mark() else return
  editor.change_in_streak(:depth, work => {
    work.change_selected(lane => lane.move_mark(at, lane.marks[at].depth + pixels))
  })
}

pub fn remove_mark() {
  at = selected_mark() else return
  editor.change(work => {
    work.change_selected(lane => lane.remove_mark(at))
    work.deselect_mark()
  })
}

pub fn outline_wells() {
  editor.change(work => {
    assist.outline_wells(edit work.scoring, runs.open.gel)
    work.selection = none
  })
}

pub fn find_all_bands() {
  search(work => assist.find_all_bands(edit work.scoring, runs.open.photo))
}

pub fn label_references() {
  editor.change(work => assist.label_references(edit work.scoring, runs.open.gel))
}

fn reading_order(selection: Selection) -> (Int, Int) {
  (selection.lane, selection.mark.map(it => Int(it)) else -1)
}

pub fn select_next_doubt() {
  first = findings.doubts.first() else return
  current = editor.settled.selection else return editor.select(first)
  editor.select(
    findings.doubts.first_where(it => reading_order(it) > reading_order(current)) else first
  )
}

pub fn set_tolerance(tolerance: Tolerance) {
  editor.change_in_streak(:tolerance, work => work.scoring.tolerance = tolerance)
}

// Selects something from below the gel, and scrolls back up to it.
pub fn show_on_gel(run: Run, selection: Selection) {
  editor.open_run(run)
  editor.select(selection)
  Window.scroll_into_view("bench")
}

pub fn make_rerun(choice: Choice) {
  var scoring = copy notebook.scoring
  scoring.add_rerun(choice)
  editor.replace_scoring(scoring, :rerun)
  pointer.choose(:lanes)
}

const undo_reminder = "Undo can bring them back until you reload or open another gel."

pub action ask_to_remove_rerun() {
  skip if running

  id = notebook.open_id
  is_sure = await dialog.confirm(
    "Remove the rerun of gel {id.number}, {id.quality.name} run?",
    detail: "This removes the rerun's lanes, marks and notes, and keeps the first run's. {undo_reminder}",
    accept: "Remove the rerun",
    is_destructive: true,
  )
  if is_sure { remove_rerun() }
}

fn remove_rerun() {
  var scoring = copy notebook.scoring
  scoring.remove_rerun()
  editor.replace_scoring(scoring, :first)
}

pub action ask_to_start_over() {
  skip if running

  id = notebook.open_id
  and_rerun = if notebook.has_rerun { ", and removes its rerun too" } else { "" }
  is_sure = await dialog.confirm(
    "Start over on gel {id.number}, {id.quality.name} run?",
    detail: "This clears its lanes, marks and notes{and_rerun}. {undo_reminder}",
    accept: "Clear this gel",
    is_destructive: true,
  )
  if is_sure { start_over() }
}

fn start_over() {
  editor.replace_scoring(Scoring(), :first)
  pointer.choose(:lanes)
}

pub fn open_gel(id: GelId) {
  notebook.open(id)
  editor.open_run(:first)
  comparing.forget()
  pointer.choose(if notebook.scoring.lanes.is_empty() { :lanes } else { :bands })
}
