// Paints the cloth and its stitches on a canvas. All lengths here are in the canvas's own pixels.
import browser
import colors { Color }
import extra/gestures { Placement }
import ../rules/chart { Chart, Kind }
import ../rules/floss { Floss }
import ../rules/grid { Band, Square }
import ./sprites { Look, ink_on, sprite }

// In smaller squares than this, a stitch is just a patch of color.
pub const smallest_sprite = 6.0

pub fn paint_cloth(pen: CanvasRenderingContext2D, chart: Chart, cloth: Color, place: Placement) {
  pen.fill_style = "{cloth}"
  pen.fill_rect(place.x, place.y, F64(chart.width) * place.scale, F64(chart.height) * place.scale)
  if place.scale >= 4.0 {
    rule_lines(pen, chart, place, 1, ink_on(cloth).with_alpha(20), (place.scale / 12.0).ceil())
  }
}

// Stitchers count by a heavier line at every tenth square.
pub fn paint_tens(pen: CanvasRenderingContext2D, chart: Chart, cloth: Color, place: Placement) {
  rule_lines(pen, chart, place, 10, ink_on(cloth).with_alpha(48), 1.0)
}

// The lines are translucent, so each crossing is darker, like a hole in the weave.
fn rule_lines(
  pen: CanvasRenderingContext2D,
  chart: Chart,
  place: Placement,
  spacing: Int,
  color: Color,
  thickness: F64,
) {
  (width, height) = (F64(chart.width) * place.scale, F64(chart.height) * place.scale)
  pen.fill_style = "{color}"
  for x in spacing..chart.width by spacing {
    pen.fill_rect(edge(place.x - thickness / 2.0, x, place.scale), place.y, thickness, height)
  }

  for y in spacing..chart.height by spacing {
    pen.fill_rect(place.x, edge(place.y - thickness / 2.0, y, place.scale), width, thickness)
  }
}

pub fn paint_stitches(pen: CanvasRenderingContext2D, chart: Chart, look: Look, place: Placement) {
  if place.scale < smallest_sprite { return paint_patches(pen, chart, place) }
  columns = visible(place.x, pen.canvas.width, chart.width, place.scale)
  rows = visible(place.y, pen.canvas.height, chart.height, place.scale)
  var sprites: List<OffscreenCanvas?> = List.filled(Floss.all.size * Kind.all.size, none)
  for y in rows.start..rows.end {
    for x in columns.start..columns.end {
      stitch = chart.at(Square { x, y }) else continue
      edit cached = sprites[Int(stitch.floss) * Kind.all.size + Int(stitch.kind)]
      picture =
        cached else sprite(chart.entry_for(stitch.floss), stitch.kind, look, place.scale.ceil())
      pen.draw_image(picture, edge(place.x, x, place.scale), edge(place.y, y, place.scale))
      cached = picture
    }
  }
}

// Paints each stretch of one color in a row as a single bar.
fn paint_patches(pen: CanvasRenderingContext2D, chart: Chart, place: Placement) {
  for y in 0..chart.height {
    (top, bottom) = (edge(place.y, y, place.scale), edge(place.y, y + 1, place.scale))
    var x = 0
    for stretch in chart.cells.chunk(y, chart.width).chunks_by(cell => cell?.floss) {
      (left, right) = (edge(place.x, x, place.scale), edge(place.x, x + stretch.size, place.scale))
      x += stretch.size
      stitch = stretch[0] else continue
      pen.fill_style = "{stitch.floss.color()}"
      pen.fill_rect(left, top, right - left, bottom - top)
    }
  }
}

// The pixel at which a column or a row starts.
fn edge(origin: F64, line: Int, scale: F64) -> F64 { (origin + F64(line) * scale).round() }

pub fn visible(origin: F64, pixels: Int, lines: Int, scale: F64) -> Band {
  Band {
    start: (-origin / scale).floor().to_int_clamped(0, lines),
    end: ((F64(pixels) - origin) / scale).ceil().to_int_clamped(0, lines),
  }
}
