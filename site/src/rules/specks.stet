// Lone stitches, and the neighboring colors that they could blend into.
import ./chart { Chart, Placed, Stitch, square_has_a_cell }
import ./floss { Floss }
import ./grid { Square }

const directions = [(-1, -1), (0, -1), (1, -1), (-1, 0), (1, 0), (-1, 1), (0, 1), (1, 1)]

spec fn touches(one: Square, other: Square) -> Bool {
  one != other and -1 <= one.x - other.x <= 1 and -1 <= one.y - other.y <= 1
}

// Whether the square has a stitch that touches another of its color.
spec fn has_company(chart: Chart, square: Square) -> Bool {
  chart.at(square) is some(stitch) and any other: Square {
    touches(square, other) and chart.at(other)?.floss == stitch.floss
  }
}

spec fn is_kept_alone(chart: Chart, square: Square) -> Bool {
  chart.at(square)?.is_kept == true and not has_company(chart, square)
}

// Whether this color in the square would double a stitch that's kept and alone, such as an eye.
spec fn would_spoil(chart: Chart, square: Square, floss: Floss) -> Bool {
  any other: Square {
    touches(square, other) and chart.at(other)?.floss == floss and is_kept_alone(chart, other)
  }
}

spec fn touches_patch(chart: Chart, square: Square, floss: Floss) -> Bool {
  any other: Square {
    touches(square, other) and chart.at(other)?.floss == floss and has_company(chart, other)
  }
}

spec fn touches_nothing(chart: Chart, square: Square) -> Bool {
  every other: Square {
    if touches(square, other) { chart.at(other) is none }
  }
}

spec fn has_same_grid_and_key(one: Chart, other: Chart) -> Bool {
  one.width == other.width and one.height == other.height and one.key == other.key
}

// Whether a stitch of this color touches the square, at a side or a corner.
fn is_beside(chart: Chart, square: Square, floss: Floss) -> Bool {
  require chart.has_square(square)
  claim result == any other: Square { touches(square, other) and chart.at(other)?.floss == floss }

  directions.any(((across, down)) => chart.at(square.moved(across, down))?.floss == floss)
}

// A speck is a stitch that touches no other of its color, and that the designer hasn't kept.
fn is_speck(chart: Chart, square: Square) -> Bool {
  claim result == (chart.at(square)?.is_kept == false and not has_company(chart, square))

  chart.at(square) is some(stitch)
    and not stitch.is_kept
    and not is_beside(chart, square, stitch.floss)
}

// These are in reading order.
pub fn find_specks(chart: Chart) -> List<Placed> {
  claim every speck in result {
    is_speck(chart, speck.square) and chart.at(speck.square) == speck.stitch
  }

  claim every index in 0..chart.cells.size {
    if is_speck(chart, chart.square_of(index)) {
      any speck in result { speck.square == chart.square_of(index) }
    }
  }

  var found = List<Placed>()
  for index, cell in chart.cells {
    square = chart.square_of(index)
    if cell is some(stitch) and is_speck(chart, square) { found.push(Placed { square, stitch }) }
  }

  found
}

// The colors that touch a stitch, starting with the one that looks most like it.
pub fn suggestions(chart: Chart, square: Square) -> List<Floss> {
  claim every floss in result { chart.has_square(square) and is_beside(chart, square, floss) }
  claim every floss: Floss {
    if chart.at(square) is not none and is_beside(chart, square, floss) { result.has(floss) }
  }

  // A color that came twice would push another out of the few that are offered.
  claim every i, one in result {
    every j, other in result { i == j or one != other }
  }

  stitch = chart.at(square) else return []
  var found = List<Floss>()
  for (across, down) in directions {
    neighbor = chart.at(square.moved(across, down)) else continue
    if not found.has(neighbor.floss) { found.push(neighbor.floss) }
  }

  found.sorted_by(floss => floss.shade().difference(stitch.floss.shade()))
}

spec fn is_same_apart_from(square: Square, after: Chart, before: Chart) -> Bool {
  has_same_grid_and_key(after, before)
    and every other: Square { other == square or after.at(other) == before.at(other) }
}

spec fn marked(cell: Stitch?, is_kept: Bool) -> Stitch? {
  cell.map(stitch => Stitch { ..stitch, is_kept })
}

pub fn recolor(edit chart: Chart, square: Square, floss: Floss) {
  claim is_same_apart_from(square, chart, old chart)
  claim chart.at(square) == (old chart).at(square).map(it => Stitch { floss, kind: it.kind })

  if chart.at(square) is some(stitch) { chart.put(square, Stitch { floss, kind: stitch.kind }) }
}

pub fn keep(edit chart: Chart, square: Square) {
  claim is_same_apart_from(square, chart, old chart)
  claim chart.at(square) == marked((old chart).at(square), true)

  if chart.at(square) is some(stitch) { chart.put(square, Stitch { ..stitch, is_kept: true }) }
}

// Gives a speck its first suggestion. Returns false if it has none, or isn't a speck.
fn blend(edit chart: Chart, square: Square) -> Bool {
  // Blending changes nothing but the color of a speck, which then is one no longer.
  claim if result { is_speck(old chart, square) and not is_speck(chart, square) }
  claim if not result { identical(chart, old chart) }
  claim chart.at(square)?.kind == (old chart).at(square)?.kind
  claim chart.at(square)?.is_kept == (old chart).at(square)?.is_kept
  claim is_same_apart_from(square, chart, old chart)
  claim every other: Square {
    if has_company(old chart, other) { has_company(chart, other) }
  }

  // It doesn't pair up with another speck while there's a patch that it may join.
  claim every floss: Floss {
    if touches_patch(old chart, square, floss) and not would_spoil(old chart, square, floss) {
      if is_speck(old chart, square) {
        chart.at(square) is some(stitch) and touches_patch(old chart, square, stitch.floss)
      }
    }
  }

  claim if is_speck(chart, square) { touches_nothing(chart, square) }

  if not is_speck(chart, square) { return false }
  best = suggestions(chart, square).first() else return false
  recolor(edit chart, square, best)
  true
}

spec fn is_same_or_blended(before: Chart, after: Chart, square: Square) -> Bool {
  if after.at(square) != before.at(square) {
    is_speck(before, square)
      and has_company(after, square)
      and after.at(square)?.kind == before.at(square)?.kind
      and after.at(square)?.is_kept == false
  }
}

spec fn differences(one: [Stitch?], other: [Stitch?]) -> Int {
  range_list(0, one.size).count(index => one.get(index) != other.get(index))
}

proof fn one_more_difference(first: [Stitch?], before: [Stitch?], after: [Stitch?], at: Int) {
  require 0 <= at < first.size and before.size == first.size and after.size == first.size
  require before[at] == first[at] and after[at] != first[at]
  require after == before.with_item_at(at, after[at])
  claim differences(first, after) == differences(first, before) + 1

  count_differs_at(
    range_list(0, first.size),
    at,
    index => first.get(index) != after.get(index),
    index => first.get(index) != before.get(index),
  )
}

// Returns how many stitches changed. Each speck is checked again when its turn comes, or two that
// touch would just swap colors.
pub fn blend_all(edit chart: Chart) -> Int {
  // Only specks change, in nothing but their color, and each then touches a stitch of that color.
  claim has_same_grid_and_key(chart, old chart)
  claim every square: Square { is_same_or_blended(old chart, chart, square) }

  // Tidying never leaves a stitch alone that wasn't, even one that's kept.
  claim every square: Square {
    if has_company(old chart, square) { has_company(chart, square) }
  }

  // A stitch that's kept and alone stays just as it is, and stays alone.
  claim every square: Square {
    if is_kept_alone(old chart, square) {
      chart.at(square) == (old chart).at(square) and not has_company(chart, square)
    }
  }

  // The only specks left are those with nothing to blend into.
  claim every square: Square {
    if is_speck(chart, square) { touches_nothing(chart, square) }
  }

  claim result == differences(old chart.cells, chart.cells)

  var changed = 0
  specks = find_specks(chart)
  for done, speck in specks {
    invariant every square: Square { is_same_or_blended(old chart, chart, square) }

    // A speck was no other stitch's company, so recoloring it leaves none alone.
    invariant every square: Square {
      if has_company(old chart, square) { has_company(chart, square) }
    }

    invariant every earlier in specks[..done] {
      if is_speck(chart, earlier.square) { touches_nothing(old chart, earlier.square) }
    }

    // No square is counted twice, since a stitch that's been blended is a speck no longer.
    invariant changed == differences(old chart.cells, chart.cells)

    spec before = chart
    if blend(edit chart, speck.square) {
      spec at = speck.square.y * chart.width + speck.square.x
      proof one_more_difference(old chart.cells, before.cells, chart.cells, at)
      changed += 1
    }
  }

  prove every square: Square {
    if is_speck(chart, square) { touches_nothing(old chart, square) }
  } by {
    square_has_a_cell(old chart, square)
    prove is_speck(old chart, square)
  }

  changed
}

pub fn keep_all(edit chart: Chart) {
  // Nothing changes but that specks are marked as kept.
  claim has_same_grid_and_key(chart, old chart)
  claim every square: Square {
    before = (old chart).at(square)
    chart.at(square) == if is_speck(old chart, square) { marked(before, true) } else { before }
  }

  specks = find_specks(chart)
  for done, speck in specks {
    invariant every square: Square {
      before = (old chart).at(square)
      is_done = any earlier in specks[..done] { earlier.square == square }
      chart.at(square) == if is_done { marked(before, true) } else { before }
    }

    keep(edit chart, speck.square)
  }

  prove every square: Square {
    if is_speck(old chart, square) {
      any speck in specks { speck.square == square }
    }
  }
}

pub fn forget_kept(edit chart: Chart) {
  claim has_same_grid_and_key(chart, old chart)
  claim every square: Square { chart.at(square) == marked((old chart).at(square), false) }

  for index in 0..chart.cells.size {
    square = chart.square_of(index)
    if chart.at(square) is some(stitch) { chart.put(square, Stitch { ..stitch, is_kept: false }) }
  }
}
