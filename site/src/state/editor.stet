// Every change to the open gel's scoring goes through here, so that it's saved and can be undone.
import extra/undo
import ../rules/lane { Lane }
import ../rules/scoring { Scoring }
import ./notebook

// The positions of a lane, and of one of its marks.
pub data Selection { lane: Size, mark: Size? = none }

// The selection is kept with the scoring, since its positions mean nothing in another.
pub data Work { scoring: Scoring, selection: Selection? = none }

pub fn Work.change_selected(edit self, change: fn(edit Lane)) {
  if @selection is some(selection) { @scoring.change_lane(selection.lane, change) }
}

pub fn Work.deselect_mark(edit self) {
  if edit @selection is some(selection) { selection.mark = none }
}

var selection: Selection? = none
var history = undo.History<Work>.new(200)

pub type Field = name | note | tolerance | depth | outline

// The field that the latest change was typed in.
var typing_in: Field? = none

// What a drag would leave if it ended now. It's shown, but isn't saved.
pub var draft: Work? = none

pub live settled = Work { scoring: notebook.scoring, selection: @selection }
pub live shown = @draft else @settled
pub live lanes = @shown.scoring.lanes
pub live can_undo = @history.can_undo()
pub live can_redo = @history.can_redo()

// The selection is always of a lane that's there, and of one of that lane's marks.
tested claim if @shown.selection is some(chosen) {
  chosen.lane < @lanes.size and (chosen.mark else -1) < @lanes[chosen.lane].marks.size
}

fn put(work: Work) {
  @draft = none
  @typing_in = none
  @selection = work.selection
  if work.scoring != notebook.scoring { notebook.save(work.scoring) }
}

// A change of the selection alone isn't a step to undo.
pub fn commit(work: Work) {
  if work.scoring != notebook.scoring { @history.record(@settled) }
  put(work)
}

pub fn change(make_change: fn(edit Work)) {
  var work = copy @settled
  make_change(edit work)
  commit(work)
}

// A run of typing in one field is a single step to undo. So is a run of nudges, or a key that's
// held down would push all else out of the history.
pub fn type_into(field: Field, make_change: fn(edit Work)) {
  var work = copy @settled
  make_change(edit work)
  if work == @settled { return }
  if @typing_in == field { put(work) } else { commit(work) }
  @typing_in = field
}

pub fn select(selection: Selection?) { put(Work { ..@settled, selection }) }

pub fn preview(work: Work?) { @draft = work }

pub fn undo() {
  var work = copy @settled
  @history.undo(edit work)
  put(work)
}

pub fn redo() {
  var work = copy @settled
  @history.redo(edit work)
  put(work)
}

// For when the scoring has been replaced from outside.
pub fn forget() {
  @history.clear()
  @typing_in = none
  @selection = none
  @draft = none
}
