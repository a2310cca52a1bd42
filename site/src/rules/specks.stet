// Lone stitches, and the neighboring colors that they could blend into.
import ./chart { Chart, Placed, Stitch }
import ./floss { Floss }
import ./grid { Square }

const directions = [(-1, -1), (0, -1), (1, -1), (-1, 0), (1, 0), (-1, 1), (0, 1), (1, 1)]

spec fn touches(one: Square, other: Square) -> Bool {
  one != other and -1 <= one.x - other.x <= 1 and -1 <= one.y - other.y <= 1
}

// Whether a stitch of this color touches the square, at a side or a corner.
fn is_beside(chart: Chart, square: Square, floss: Floss) -> Bool {
  require chart.has_square(square)
  claim result == any other: Square { touches(square, other) and chart.at(other)?.floss == floss }

  directions.any(((across, down)) => chart.at(square.moved(across, down))?.floss == floss)
}

// A speck is a stitch that touches no other of its color, and that the designer hasn't kept.
fn is_speck(chart: Chart, square: Square) -> Bool {
  chart.at(square) is some(stitch)
    and not stitch.is_kept
    and not is_beside(chart, square, stitch.floss)
}

// These are in reading order.
pub fn find_specks(chart: Chart) -> List<Placed> {
  claim every speck in result { is_speck(chart, speck.square) }
  claim every index in 0..chart.cells.size {
    if is_speck(chart, chart.square_of(index)) {
      any speck in result { speck.square == chart.square_of(index) }
    }
  }

  var found = List<Placed>()
  for index, cell in chart.cells {
    square = chart.square_of(index)
    if cell is some(stitch) and is_speck(chart, square) { found.push(Placed { square, stitch }) }
  }

  found
}

// The colors that touch a stitch, starting with the one that looks most like it.
pub fn suggestions(chart: Chart, square: Square) -> List<Floss> {
  claim every floss in result { chart.has_square(square) and is_beside(chart, square, floss) }
  claim every floss: Floss {
    if chart.at(square) is not none and is_beside(chart, square, floss) { result.has(floss) }
  }

  stitch = chart.at(square) else return []
  var found = List<Floss>()
  for (across, down) in directions {
    neighbor = chart.at(square.moved(across, down)) else continue
    if not found.has(neighbor.floss) { found.push(neighbor.floss) }
  }

  found.sorted_by(floss => floss.shade().difference(stitch.floss.shade()))
}

pub fn recolor(edit chart: Chart, square: Square, floss: Floss) {
  if chart.at(square) is some(stitch) { chart.put(square, Stitch { floss, kind: stitch.kind }) }
}

pub fn keep(edit chart: Chart, square: Square) {
  if chart.at(square) is some(stitch) { chart.put(square, Stitch { ..stitch, is_kept: true }) }
}

// Gives a speck its first suggestion. Returns false if it has none, or isn't a speck.
fn blend(edit chart: Chart, square: Square) -> Bool {
  // Blending changes nothing but the color of a speck, which then is one no longer.
  claim if result { is_speck(old chart, square) and not is_speck(chart, square) }
  claim if not result { identical(chart, old chart) }
  claim chart.at(square)?.kind == (old chart).at(square)?.kind
  claim every other: Square { other == square or chart.at(other) == (old chart).at(other) }

  if not is_speck(chart, square) { return false }
  best = suggestions(chart, square).first() else return false
  recolor(edit chart, square, best)
  true
}

// Returns how many stitches changed. Each speck is checked again when its turn comes, or two that
// touch would just swap colors.
pub fn blend_all(edit chart: Chart) -> Int {
  var changed = 0
  for speck in find_specks(chart) {
    if blend(edit chart, speck.square) { changed += 1 }
  }

  changed
}

pub fn keep_all(edit chart: Chart) {
  for speck in find_specks(chart) { keep(edit chart, speck.square) }
}

pub fn forget_kept(edit chart: Chart) {
  for index in 0..chart.cells.size {
    square = chart.square_of(index)
    if chart.at(square) is some(stitch) { chart.put(square, Stitch { ..stitch, is_kept: false }) }
  }
}
