// SVG paths for the printed pages, where a square is 10 units wide. All of a color's marks share a
// path, since an element for each would make a large chart very slow.
import ../rules/chart { Kind, Placed }
import ../rules/grid { Area, Band }
import ../rules/links { Link }
import ../rules/symbols { Symbol }

pub const unit = 10

// Half crosses are drawn on a wider grid and then scaled down, which shrinks their symbols.
const wide_unit = 14
pub const half_symbol_scale = F64(unit) / F64(wide_unit)

// A half cross is marked in the two corners where its thread ends. Under a backstitch the marks are
// larger, so that they show on both sides of it.
pub table corners(kind: Kind, is_crossed: Bool) -> Str {
  :full    | _     => ""
  :rising  | false => "m-5 5v-3.4l3.4 3.4zm10-10v3.4l-3.4-3.4z"
  :rising  | true  => "m-5 5v-5.4l5.4 5.4zm10-10v5.4l-5.4-5.4z"
  :falling | false => "m-5-5v3.4l3.4-3.4zm10 10v-3.4l-3.4 3.4z"
  :falling | true  => "m-5-5v5.4l5.4-5.4zm10 10v-5.4l-5.4 5.4z"
}

// Draws each stitch's mark from the middle of its square.
fn marks(stitches: [Placed], spacing: Int, mark_for: fn(Kind) -> Text) -> Text {
  var path = ""
  for placed in stitches {
    mark = mark_for(placed.stitch.kind)
    (x, y) = (placed.square.x * spacing + spacing / 2, placed.square.y * spacing + spacing / 2)
    if not mark.is_empty() { path.add("M{x} {y}{mark}") }
  }

  path
}

pub fn full_symbols(stitches: [Placed], symbol: Symbol) -> Text {
  marks(stitches, unit, kind => if kind == :full { symbol.outline } else { "" })
}

// Under a backstitch, a full cross's symbol is as small as a half cross's.
pub fn half_symbols(stitches: [Placed], symbol: Symbol, is_crossed: Bool) -> Text {
  marks(stitches, wide_unit, kind => if kind != :full or is_crossed { symbol.outline } else { "" })
}

pub fn corner_marks(stitches: [Placed], is_crossed: Bool) -> Text {
  marks(stitches, unit, kind => corners(kind, is_crossed))
}

pub fn patches(stitches: [Placed]) -> Text { marks(stitches, unit, _ => "m-5-5h10v10h-10z") }

pub fn threads(stitches: [Placed]) -> Text { marks(stitches, unit, kind => legs(kind)) }

table legs(kind: Kind) -> Str {
  :full    => "m-3.4 3.4l6.8-6.8m-6.8 0l6.8 6.8"
  :rising  => "m-3.4 3.4l6.8-6.8"
  :falling => "m-3.4-3.4l6.8 6.8"
}

// A plain line for each backstitch.
pub fn backstitch_threads(links: [Link]) -> Text {
  var path = ""
  for link in links {
    (start, heading) = (link.start, link.heading)
    path.add("M{start.x * unit} {start.y * unit}l{heading.across * unit} {heading.down * unit}")
  }

  path
}

pub fn middle_of(band: Band) -> Int { (band.start + band.end) * unit / 2 }

// The grid lines in a band, edges included, whose numbers are multiples of `spacing`.
pub fn lines_in(band: Band, spacing: Int) -> List<Int> {
  var lines = List<Int>()
  for line in band.start.round_up(spacing)..=band.end by spacing { lines.push(line) }
  lines
}

pub fn grid_lines(area: Area, spacing: Int) -> Text {
  (columns, rows) = (area.columns, area.rows)
  uprights =
    lines_in(columns, spacing).map(x => "M{x * unit} {rows.start * unit}V{rows.end * unit}")
  levels =
    lines_in(rows, spacing).map(y => "M{columns.start * unit} {y * unit}H{columns.end * unit}")
  (uprights + levels).join("")
}

expect lines_in(Band { start: 37, end: 60 }, 10) == [40, 50, 60]
