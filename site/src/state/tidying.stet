// The chart's lone stitches, and what can be done about them all at once.
import widgets/toasts
import ../rules/grid { Square }
import ../rules/specks
import ../rules/thread { length_text }
import ./camera
import ./work

pub live lone = specks.find_specks(work.chart)
pub live kept_count = work.chart.cells.count(cell => cell?.is_kept == true)
pub live can_blend = @lone.any(speck => specks.can_blend(work.chart, speck.square))

pub var shows_rings = true
var pointed_at: Square? = none

// The lone stitch whose row in the list has the pointer or the focus.
pub live spotlit: Square? = @lone.first_where(speck => @pointed_at == speck.square)?.square

pub fn show_rings(is_shown: Bool) { @shows_rings = is_shown }

pub fn point_at(square: Square?) { @pointed_at = square }

pub fn go_to(square: Square) {
  @pointed_at = square
  camera.bring_into_view(square)
}

pub fn blend_all() {
  before = work.usage.total()
  var blended = 0
  work.change(design => blended = specks.blend_all(edit design.chart))
  saved = before - work.usage.total()
  saving = if saved > 0 { ", which saves {length_text(saved)} of thread" } else { "" }
  toasts.show("Blended {blended.with_noun("stitch", "stitches")}{saving}.", kind: :success)
}
