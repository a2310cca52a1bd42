// Once a click has closed a dialog, a menu or a notice, something else is under the pointer. The
// rest of that double click wasn't aimed at it, and so is stopped before any of the page hears it.
import browser
import ./gesture

// A double click's second press comes this soon after its first, and within this many pixels.
const longest_pause = 500ms
const mouse_reach = 10.0
const finger_reach = 40.0

// `cover` is the dialog, the menu or the notice that lay over the page at the time.
data Click { x: F64, y: F64, cover: Element? }

var latest: Click? = none
var is_stray = false

pub fn stop_strays() {
  window.on_pointerdown(event => press(event), capture: true)
  window.on_mousedown(event => count_press(event), capture: true)
  window.on_click(event => click(event), capture: true)

  // A slider follows the touch itself, and not its pointer.
  window.on_touchstart(event => if @is_stray { stop(event) }, capture: true, passive: false)
}

fn press(event: browser.PointerEvent) {
  earlier = @latest else return
  reach = if event.pointer_type == "mouse" { mouse_reach } else { finger_reach }
  distance = (event.client_x - earlier.x).hypot(event.client_y - earlier.y)
  @is_stray = has_closed_cover() and wait_for_second_press.running and distance <= reach
  if @is_stray { event.stop_propagation() }
}

// A device can be set up for slower double clicks. The browser only gives its count of them here,
// when the cloth has already heard of the press.
fn count_press(event: MouseEvent) {
  if has_closed_cover() and event.detail > 1 {
    @is_stray = true
    gesture.cancel()
  }

  if @is_stray { stop(event) }
}

fn click(event: MouseEvent) {
  is_from_keyboard = event.detail == 0
  if is_from_keyboard { return }
  if @is_stray { return stop(event) }
  clicked = event.target_element?.closest(".toast, dialog")
  cover = clicked else document.query_selector("[role=menu]")
  @latest = Click { x: event.client_x, y: event.client_y, cover }
  wait_for_second_press()
}

// The pause begins when the page has caught up, since one that's busy hears the next press late.
action wait_for_second_press() {
  restart if running

  _ = await Window.next_frame()
  await sleep(longest_pause)
}

fn has_closed_cover() -> Bool { @latest?.cover?.is_connected == false }

fn stop(event: Event) {
  event.prevent_default()
  event.stop_propagation()
}
