// Follows the pointer over the gel, and turns its presses and drags into changes.
import widgets/toasts
import ../rules/frame
import ./display
import ./editor
import ./gesture { Gesture, Point }
import ./runs

pub table Tool | label: Str | hint: Str {
  lanes        | "Lanes"    | "Drag across a lane to outline it, or click its well. Drag an outline or its edges to adjust it."
  bands        | "Bands"    | "Click a band to mark it, or drag a mark to move it. Click a lane's number to select the lane."
  pan          | "Pan"      | "Click a lane or a mark to select it, and drag to look around once you've zoomed in."
}

pub var tool = Tool.lanes

// A hand shakes a little during a click, so a drag begins only after this many screen pixels.
const slack = 3.0

data Held { gesture: Gesture, press: PointerEvent, is_dragging: Bool = false }

var held: Held? = none

pub fn choose(tool: Tool) {
  cancel()
  @tool = tool
}

// The point of the photograph that's under the pointer. `column` is where a drag began, since a
// mark stays in its lane however far the pointer strays.
fn point_of(event: PointerEvent, column: Int? = none) -> Point {
  x = (event.x * F64(frame.width) / event.width).round().to_int_clamped(0, frame.width)
  depth = display.stretch_at(column else x).to_photo(event.y * F64(frame.height) / event.height)
  Point { x, y: depth.to_int_clamped(0, frame.height) }
}

pub fn press(event: PointerEvent) {
  point = point_of(event)
  if @tool == :pan {
    return editor.select(gesture.selection_at(editor.settled, point))
  }

  // The frame round the gel would take the press for the start of a pan.
  event.stop_propagation()

  // A second finger or another button means that something else was intended.
  if editor.draft is not none or event.button != 0 { return cancel() }
  if @tool == :bands
      and editor.settled.scoring.lane_at(point.x) is none
      and runs.open.gel.well_at(point.x) is not none {
    toasts.show("Outline this lane with the Lanes tool before you mark its bands.")
  }

  begun = if @tool == :lanes {
    Gesture.on_lanes(editor.settled, point)
  } else {
    Gesture.on_bands(editor.settled, point, runs.open.photo)
  }

  // A click outlines a well, but only a drag lands a mark, so one that was nudged stays put.
  editor.preview(if @tool == :lanes { begun.ending_at(point, runs.open.gel) } else { begun.base })
  @held = Held { gesture: begun, press: event }
}

// Any other change, such as Undo, drops the draft, and that ends the gesture.
pub fn move(event: PointerEvent) {
  if edit @held is some(held) and editor.draft is not none and event.id == held.press.id {
    distance = (event.client_x - held.press.client_x).hypot(event.client_y - held.press.client_y)
    if distance > slack { held.is_dragging = true }
    if not held.is_dragging { return }
    end = point_of(event, column: held.gesture.start.x)
    editor.preview(held.gesture.ending_at(end, runs.open.gel))
  }
}

pub fn release() {
  @held = none
  if editor.draft is some(work) { editor.commit(work) }
}

pub fn cancel() {
  @held = none
  editor.preview(none)
}
