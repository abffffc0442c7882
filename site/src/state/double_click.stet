// Drops the second half of a double click, if the first half brought something else under the
// pointer. Stet does that when one control replaces another, but not for the gel or a backdrop.
import browser

const longest_gap = 500ms

// How far, in screen pixels, a second press can be from the first and still be at the same spot.
const mouse_slack = 10.0
const finger_slack = 30.0

// What's at a spot. The bench moves whenever the page scrolls, or a part above it comes or goes.
data Sight { target: Element?, bench_top: F64? }

fn sight_at(x: F64, y: F64) -> Sight {
  // The parts of a control or of the gel are redrawn, and that doesn't make it something else.
  hit = document.element_from_point(x, y)
  Sight {
    target: hit?.closest("button, a, label, #overlay") else hit,
    bench_top: document.get_element_by_id("bench")?.get_bounding_client_rect().top,
  }
}

// `sight` is from before the page had heard of the press.
data Press { x: F64, y: F64, sight: Sight }

// The latest press that the page was given.
var given: Press? = none
var is_dropping = false

fn is_stray(event: browser.PointerEvent) -> Bool {
  first = @given else return false
  slack = if event.pointer_type == "touch" { finger_slack } else { mouse_slack }
  await_second_half.running
    and (event.client_x - first.x).hypot(event.client_y - first.y) <= slack
    and sight_at(first.x, first.y) != first.sight
}

fn press(event: browser.PointerEvent) {
  @is_dropping = is_stray(event)
  if @is_dropping { return event.stop_immediate_propagation() }
  await_second_half.stop()
  (x, y) = (event.client_x, event.client_y)
  @given = Press { x, y, sight: sight_at(x, y) }
}

fn release(event: browser.PointerEvent) {
  if @is_dropping { return event.stop_immediate_propagation() }
  await_second_half()
}

// This is a timer and not a reading of the clock, so that a busy page doesn't stretch the gap. The
// browser hands over a press that was kept waiting before it fires a timer.
action await_second_half() {
  restart if running

  await sleep(longest_gap)
}

// A click that a key made has a count of 0, and is never part of a press.
fn follow_press(event: MouseEvent) {
  if @is_dropping and event.detail > 0 {
    event.prevent_default()
    event.stop_immediate_propagation()
  }
}

// Hears each press before anything in the page does, so no control has to know about this.
pub fn watch(page: HTMLElement) {
  page.on_pointerdown(event => press(event), capture: true)
  page.on_pointerup(event => release(event), capture: true)
  page.on_mousedown(event => follow_press(event), capture: true)
  page.on_click(event => follow_press(event), capture: true)
  page.on_dblclick(event => follow_press(event), capture: true)
}
