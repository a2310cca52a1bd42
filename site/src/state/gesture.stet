// The press that's under way on the cloth, by mouse, finger or keyboard. It leaves the design alone
// until it ends, so one that's interrupted is simply dropped.
import ../rules/grid { Square }
import ../rules/strokes { Stroke }
import ./tools
import ./work

pub var cursor: Square? = none
var stroke: Stroke? = none

// The chart as it would be if the press ended now.
pub live preview = {
  var chart = work.chart
  if @stroke is some(drawing) { drawing.apply(edit chart) }
  chart
}

pub fn begin(square: Square) {
  @cursor = square
  if tools.tool == :picker { return pick_up(square) }
  shape = tools.tool.shape else return
  if tools.tool == :eraser {
    @stroke = Stroke { shape, stitch: none, mirror: tools.mirror, path: [square] }
  } else if tools.stitch is some(stitch) {
    @stroke = Stroke { shape, stitch, mirror: tools.mirror, path: [square] }
  }
}

fn pick_up(square: Square) {
  stitch = work.chart.at(square) else return
  tools.choose_floss(stitch.floss)
  tools.choose_kind(stitch.kind)
}

pub fn move_to(square: Square) {
  if @cursor == square { return }
  @cursor = square
  if edit @stroke is some(drawing) { drawing.path.push(square) }
}

pub fn finish() {
  drawing = @stroke.take() else return
  work.change(design => drawing.apply(edit design.chart))
}

pub fn cancel() { @stroke = none }

pub fn leave() { @cursor = none }
