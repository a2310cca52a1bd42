// The press that's under way on the cloth, by mouse, finger or keyboard. It leaves the design alone
// until it ends, so one that's interrupted is simply dropped.
import widgets/toasts
import ../rules/backstitch_strokes { BackstitchStroke }
import ../rules/chart { Chart, Refusal }
import ../rules/floss { Floss }
import ../rules/grid { Area, Hole, Square }
import ../rules/line_styles { LineStyle }
import ../rules/motifs { place }
import ../rules/strokes { Stroke }
import ../rules/symbols { Symbol }
import ./camera { Spot }
import ./selection
import ./tools
import ./work

type Press =
  | idle
  | drawing(Stroke)
  | backstitching(BackstitchStroke)
  | selecting(from: Square, to: Square)
  | stamping(Square)

pub var spot: Spot? = none
var press = Press.idle

// A press goes on as it began, even if another tool has been chosen since.
pub live goes_by_holes = match @press {
  :idle => tools.tool.is_for_backstitch()
  :backstitching(_) => true
  else => false
}

// The cursor is on a square or on a hole, and the other of these is none.
pub live cursor: Square? = if @goes_by_holes { none } else { @spot?.square }
pub live hole: Hole? = if @goes_by_holes { @spot?.hole } else { none }

pub live line: BackstitchStroke? = if @press is :backstitching(stroke) {
  some(stroke)
} else {
  none
}

// The chart with the stroke that's being drawn.
pub live preview = {
  var chart = work.chart
  if @press is :drawing(stroke) { stroke.apply(edit chart) }
  if @line is some(stroke) { _ = stroke.apply(edit chart) }
  chart
}

pub live outlined: Area? = match @press {
  :selecting(from, to) => Area.between(from, to)
  else => if tools.tool == :select { selection.area } else { none }
}

pub fn begin(at: Spot) {
  // The mouse's button and the space bar can both be down.
  if @press is not :idle { return }
  @spot = at
  match tools.tool {
    :picker => pick_up(at.square)
    :backstitch => if tools.floss is not none { @press = backstitch_from(at.hole, tools.floss) }
    :backstitch_eraser => @press = backstitch_from(at.hole, none)
    else => @press = press_at(at.square)
  }
}

fn backstitch_from(start: Hole, floss: Floss?) -> Press {
  :backstitching(BackstitchStroke { floss, mirror: tools.mirror, from: start, to: start })
}

fn press_at(square: Square) -> Press {
  if selection.held is not none { return :stamping(square) }
  corner = work.chart.nearest_square(square)
  if tools.tool == :select { return :selecting(corner, corner) }
  shape = tools.tool.shape else return :idle
  stitch = if tools.tool == :eraser { none } else { some(tools.stitch else return :idle) }
  :drawing(Stroke { shape, stitch, mirror: tools.mirror, path: [square] })
}

fn pick_up(square: Square) {
  stitch = work.chart.at(square) else return
  tools.choose_floss(stitch.floss)
  tools.choose_kind(stitch.kind)
}

pub fn move_to(at: Spot) {
  has_moved = if @goes_by_holes { @hole != at.hole } else { @cursor != at.square }
  @spot = at
  if not has_moved { return }
  square = at.square
  match edit @press {
    :idle => {}
    :drawing(stroke) => stroke.path.push(square)
    :backstitching(stroke) => stroke.to = at.hole
    :selecting(_, corner) => corner = work.chart.nearest_square(square)
    :stamping(middle) => middle = square
  }
}

pub fn finish() {
  match replace(edit @press, :idle) {
    :idle => {}
    :drawing(stroke) => work.change(design => stroke.apply(edit design.chart))
    :backstitching(stroke) => change_or_refuse("line", chart => stroke.apply(edit chart))
    :selecting(from, to) => selection.select(Area.between(from, to))
    :stamping(middle) => stamp_held(middle)
  }
}

fn stamp_held(middle: Square) {
  motif = selection.held else return
  (stitches, backstitches) =
    (motif.crosses_centered_on(middle), motif.backstitches_centered_on(middle))
  change_or_refuse("motif", chart => place(edit chart, stitches, backstitches))
}

fn change_or_refuse(subject: Str, make_change: fn(edit Chart) -> Refusal?) {
  var refusal: Refusal? = none
  work.change(design => refusal = make_change(edit design.chart))
  reason = match refusal else return {
    :no_symbol => "make more than {Symbol.all.size} colors. Remove a color first."
    :no_line_style => "leave more than {LineStyle.all.size} colors with backstitch, and each needs its own line style. Unpick one color's backstitch first."
  }

  toasts.show("This {subject} would {reason}", kind: :warning)
}

pub fn cancel() { @press = :idle }

pub fn leave() { @spot = none }
