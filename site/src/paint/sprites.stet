// Small pictures of single stitches. Copying one is much quicker than drawing it again.
import browser
import colors { Color }
import palette { contrast }
import ../rules/chart { KeyEntry, Kind }
import ./paths { corners }

pub table Look | title: Str {
  stitches     | "Stitches"
  symbols      | "Symbols"
  travel       | "Travel"
}

// A sprite is drawn in a square 10 units wide, with its origin in the middle.
pub fn sprite(entry: KeyEntry, kind: Kind, look: Look, pixels: F64) -> OffscreenCanvas {
  canvas = OffscreenCanvas(pixels, pixels)
  pen = canvas.get_context("2d") else return canvas
  pen.scale(pixels / 10.0, pixels / 10.0)
  pen.translate(5, 5)
  pen.line_cap = :round
  pen.line_join = :round
  if look == :symbols {
    draw_symbol(pen, entry, kind)
  } else {
    if kind != :falling { draw_leg(pen, entry.floss.color(), -1.0) }
    if kind != :rising { draw_leg(pen, entry.floss.color(), 1.0) }
  }

  canvas
}

// Black or white, whichever shows better on this color.
pub fn ink_on(color: Color) -> Color {
  (black, white) = (colors.rgb(0, 0, 0), colors.rgb(255, 255, 255))
  if contrast(color, black) > contrast(color, white) { black } else { white }
}

// A leg is a plump thread that's pinched at each hole, with a dark edge and a sheen.
fn draw_leg(pen: OffscreenCanvasRenderingContext2D, color: Color, slope: F64) {
  pen.begin_path()
  pen.move_to(-4, -4.0 * slope)
  pen.quadratic_curve_to(-1.7, 1.7 * slope, 4, 4.0 * slope)
  pen.quadratic_curve_to(1.7, -1.7 * slope, -4, -4.0 * slope)
  for (width, lift) in [(2.3, -0.13), (1.4, 0.0)] {
    pen.line_width = width
    pen.stroke_style = "{lightened(color, lift)}"
    pen.stroke()
  }

  pen.fill_style = "{color}"
  pen.fill()
  pen.begin_path()
  pen.move_to(-2, -2.0 * slope - 0.6)
  pen.line_to(2, 2.0 * slope - 0.6)
  pen.line_width = 0.9
  pen.stroke_style = "{lightened(color, 0.08)}"
  pen.stroke()
}

fn lightened(color: Color, amount: F64) -> Color {
  (lightness, redness, yellowness) = color.to_oklab()
  colors.oklab((lightness + amount).clamp(0.0, 1.0), redness, yellowness)
}

fn draw_symbol(pen: OffscreenCanvasRenderingContext2D, entry: KeyEntry, kind: Kind) {
  pen.fill_style = "{entry.floss.color()}"
  pen.fill_rect(-5, -5, 10, 10)
  ink = "{ink_on(entry.floss.color())}"
  pen.fill_style = ink
  pen.stroke_style = ink
  if kind != :full {
    pen.fill(Path2D(corners(kind, false)))
    pen.scale(0.7, 0.7)
  }

  outline = Path2D(entry.symbol.outline)
  if entry.symbol.is_solid { pen.fill(outline) } else { pen.stroke(outline) }
}
