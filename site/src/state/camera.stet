// Which part of the cloth is in view. Its scale is the width of a square in pixels.
import extra/gestures { Motion, Placement }
import ./work

const largest_scale = 64.0
const margin = 24.0

pub data Frame { width: F64 = 800.0, height: F64 = 600.0, pixel_ratio: F64 = 1.0 }

pub var frame = Frame {}

// This is none while the whole cloth is in view, so that it follows the window's size.
var zoomed: Placement? = none

live columns = F64(work.design.chart.width)
live rows = F64(work.design.chart.height)
live fitting_scale = fit(@frame, @columns, @rows)

pub live placement = {
  wanted = @zoomed else Placement { scale: 0.0 }
  scale = max(wanted.scale, @fitting_scale)
  Placement {
    x: keep_in_view(wanted.x, @columns * scale, @frame.width),
    y: keep_in_view(wanted.y, @rows * scale, @frame.height),
    scale,
  }
}

pub live can_zoom_in = @placement.scale < largest_scale
pub live can_zoom_out = @placement.scale > @fitting_scale

// Squares that are large enough to show their stitches look best at a whole number of pixels.
fn fit(room: Frame, across: F64, down: F64) -> F64 {
  exact = min((room.width - 2.0 * margin) / across, (room.height - 2.0 * margin) / down)
  (if exact >= 6.0 { exact.floor() } else { exact }).clamp(0.5, 40.0)
}

// Cloth that fits in the frame is centered, and cloth that doesn't can't be dragged out of it.
fn keep_in_view(start: F64, length: F64, room: F64) -> F64 {
  slack = room - length
  if slack >= 2.0 * margin { (slack / 2.0).round() } else { start.clamp(slack - margin, margin) }
}

pub fn set_frame(measured: Frame) { @frame = measured }

pub fn follow(motion: Motion) {
  var next = @placement
  next.follow(motion, min_scale: @fitting_scale, max_scale: largest_scale)
  @zoomed = if next.scale > @fitting_scale { next } else { none }
}

pub fn zoom_by(factor: F64) {
  follow(Motion { x: @frame.width / 2.0, y: @frame.height / 2.0, scale: factor })
}
