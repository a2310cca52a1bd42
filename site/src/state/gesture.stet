// The press that's under way on the cloth, by mouse, finger or keyboard. It leaves the design alone
// until it ends, so one that's interrupted is simply dropped.
import widgets/toasts
import ../rules/grid { Area, Square }
import ../rules/motifs { stamp }
import ../rules/strokes { Stroke }
import ../rules/symbols { Symbol }
import ./selection
import ./tools
import ./work

type Press = idle | drawing(Stroke) | selecting(from: Square, to: Square) | stamping(Square)

pub var cursor: Square? = none
var press = Press.idle

// The chart with the stroke that's being drawn.
pub live preview = {
  var chart = work.chart
  if @press is :drawing(stroke) { stroke.apply(edit chart) }
  chart
}

pub live outlined: Area? = match @press {
  :selecting(from, to) => Area.between(from, to)
  else => if tools.tool == :select { selection.area } else { none }
}

pub fn begin(square: Square) {
  // The mouse's button and the space bar can both be down.
  if @press is not :idle { return }
  @cursor = square
  if tools.tool == :picker { pick_up(square) } else { @press = press_at(square) }
}

fn press_at(square: Square) -> Press {
  if selection.held is not none { return :stamping(square) }
  corner = work.chart.nearest_square(square)
  if tools.tool == :select { return :selecting(corner, corner) }
  shape = tools.tool.shape else return :idle
  stitch = if tools.tool == :eraser { none } else { some(tools.stitch else return :idle) }
  :drawing(Stroke { shape, stitch, mirror: tools.mirror, path: [square] })
}

fn pick_up(square: Square) {
  stitch = work.chart.at(square) else return
  tools.choose_floss(stitch.floss)
  tools.choose_kind(stitch.kind)
}

pub fn move_to(square: Square) {
  if @cursor == square { return }
  @cursor = square
  match edit @press {
    :idle => {}
    :drawing(stroke) => stroke.path.push(square)
    :selecting(_, corner) => corner = work.chart.nearest_square(square)
    :stamping(middle) => middle = square
  }
}

pub fn finish() {
  match replace(edit @press, :idle) {
    :idle => {}
    :drawing(stroke) => work.change(design => stroke.apply(edit design.chart))
    :selecting(from, to) => selection.select(Area.between(from, to))
    :stamping(middle) => stamp_held(middle)
  }
}

fn stamp_held(middle: Square) {
  stitches = selection.held?.centered_on(middle) else return
  var is_stamped = false
  work.change(design => is_stamped = stamp(edit design.chart, stitches))
  if not is_stamped {
    reason = "This motif would make more than {Symbol.all.size} colors. Remove a color first."
    toasts.show(reason, kind: :warning)
  }
}

pub fn cancel() { @press = :idle }

pub fn leave() { @cursor = none }
