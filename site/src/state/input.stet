// Turns the canvas's events into gestures and moves of the camera.
import extra/gestures { Pointers }
import ../rules/grid { Hole, Square }
import ./camera { Spot }
import ./gesture
import ./tools
import ./work

const main_button = 0
const middle_button = 1

var pointers = Pointers.new()
var is_panning = false

pub fn press(event: PointerEvent) {
  if event.button != main_button and event.button != middle_button { return }

  // If the last press was never heard to end, its stroke has only been following the pointer.
  if @pointers.count() > 0 { gesture.cancel() }
  @pointers.press(event)

  // A second finger means that the first was the start of a pinch, and not a stitch.
  @is_panning = @pointers.count() > 1 or event.button == middle_button or tools.tool == :hand
  if @is_panning { gesture.cancel() } else { gesture.begin(camera.spot_at(event.x, event.y)) }
}

pub fn move(event: PointerEvent) {
  if @pointers.move(event) is some(motion) and @is_panning { camera.follow(motion) }
  gesture.move_to(camera.spot_at(event.x, event.y))
}

pub fn lift(event: PointerEvent) {
  @pointers.lift(event)
  gesture.finish()
}

pub fn cancel(event: PointerEvent) {
  @pointers.cancel(event)
  gesture.cancel()
}

// A canvas that's taken away in the middle of a press never hears how that ended.
pub fn start_afresh() {
  @pointers = Pointers.new()
  gesture.cancel()
  gesture.leave()
}

// The arrow keys move the cursor, and the space bar stands for the mouse's button.
pub fn key_down(event: KeyEvent) {
  if event.ctrl or event.meta or event.alt { return }
  match event.key {
    "ArrowLeft" => step(-1, 0)
    "ArrowRight" => step(1, 0)
    "ArrowUp" => step(0, -1)
    "ArrowDown" => step(0, 1)
    " " => if not event.repeat { gesture.begin(spot_or_middle()) }
    else => return
  }

  event.prevent_default()
}

pub fn key_up(event: KeyEvent) {
  if event.key == " " and @pointers.count() == 0 { gesture.finish() }
}

fn spot_or_middle() -> Spot {
  gesture.spot else camera.spot_at(camera.frame.width / 2.0, camera.frame.height / 2.0)
}

fn step(across: Int, down: Int) {
  from = spot_or_middle()
  to = if gesture.goes_by_holes {
    hole = work.chart.nearest_hole(from.hole.moved(across, down))
    Spot { hole, square: work.chart.nearest_square(Square { x: hole.x, y: hole.y }) }
  } else {
    square = work.chart.nearest_square(from.square.moved(across, down))
    Spot { square, hole: Hole { x: square.x, y: square.y } }
  }

  gesture.move_to(to)
  camera.bring_into_view(to.square)
}
