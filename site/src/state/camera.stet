// Which part of the cloth is in view. Its scale is the width of a square in pixels.
import extra/gestures { Motion, Placement }
import ../rules/chart { longest_side }
import ../rules/grid { Hole, Square }
import ./work

const largest_scale = 64.0
const margin = 24.0

pub data Frame { width: F64 = 800.0, height: F64 = 600.0, pixel_ratio: F64 = 1.0 }

pub var frame = Frame {}

// This is none while the whole cloth is in view, so that it follows the window's size.
var zoomed: Placement? = none

live columns = F64(work.chart.width)
live rows = F64(work.chart.height)
live fitting_scale = fit(@frame, @columns, @rows)

pub live placement = {
  wanted = @zoomed else Placement { scale: 0.0 }
  scale = max(wanted.scale, @fitting_scale)
  Placement {
    x: keep_in_view(wanted.x, @columns * scale, @frame.width),
    y: keep_in_view(wanted.y, @rows * scale, @frame.height),
    scale,
  }
}

pub live can_zoom_in = @placement.scale < largest_scale
pub live can_zoom_out = @placement.scale > @fitting_scale

// Squares that are large enough to show their stitches look best at a whole number of pixels.
fn fit(room: Frame, across: F64, down: F64) -> F64 {
  exact = min((room.width - 2.0 * margin) / across, (room.height - 2.0 * margin) / down)
  (if exact >= 6.0 { exact.floor() } else { exact }).clamp(0.5, 40.0)
}

// Cloth that fits in the frame is centered, and cloth that doesn't can't be dragged out of it.
fn keep_in_view(start: F64, length: F64, room: F64) -> F64 {
  slack = room - length
  if slack >= 2.0 * margin { (slack / 2.0).round() } else { start.clamp(slack - margin, margin) }
}

pub fn set_frame(measured: Frame) { @frame = measured }

pub fn follow(motion: Motion) {
  var next = @placement
  next.follow(motion, min_scale: @fitting_scale, max_scale: largest_scale)
  @zoomed = if next.scale > @fitting_scale { next } else { none }
}

pub fn zoom_by(factor: F64) {
  follow(Motion { x: @frame.width / 2.0, y: @frame.height / 2.0, scale: factor })
}

pub fn show_all() { @zoomed = none }

// The square that a point is in, and the hole that it's nearest.
pub data Spot { square: Square, hole: Hole }

pub fn spot_at(x: F64, y: F64) -> Spot {
  (column, row) = @placement.point_under(x, y)
  Spot {
    square: Square { x: line_at(column), y: line_at(row) },
    hole: Hole { x: line_at(column + 0.5), y: line_at(row + 0.5) },
  }
}

// A drag may go some way past the cloth, but not so far that its shape takes long to work out.
fn line_at(position: F64) -> Int { position.floor().to_int_clamped(-50, longest_side + 50) }

// Centers a square, if any of it is out of sight.
pub fn bring_into_view(square: Square) {
  scale = @placement.scale
  across = @frame.width / 2.0 - (@placement.x + (F64(square.x) + 0.5) * scale)
  down = @frame.height / 2.0 - (@placement.y + (F64(square.y) + 0.5) * scale)
  if 2.0 * across.abs() + scale > @frame.width or 2.0 * down.abs() + scale > @frame.height {
    follow(Motion { x: 0.0, y: 0.0, dx: across, dy: down })
  }
}
