// Lone stitches, and the neighboring colors that they could blend into.
import ./chart { Chart, Placed, Stitch, square_has_a_cell }
import ./floss { Floss }
import ./grid { Square }

const directions = [(-1, -1), (0, -1), (1, -1), (-1, 0), (1, 0), (-1, 1), (0, 1), (1, 1)]

spec fn touches(one: Square, other: Square) -> Bool {
  one != other and -1 <= one.x - other.x <= 1 and -1 <= one.y - other.y <= 1
}

// Whether the square has a stitch that touches another of its color.
spec fn has_company(chart: Chart, square: Square) -> Bool {
  chart.at(square) is some(stitch) and any other: Square {
    touches(square, other) and chart.at(other)?.floss == stitch.floss
  }
}

spec fn is_kept_alone(chart: Chart, square: Square) -> Bool {
  chart.at(square)?.is_kept == true and not has_company(chart, square)
}

// Whether this color in the square would double a stitch that's kept and alone, such as an eye.
spec fn would_spoil(chart: Chart, square: Square, floss: Floss) -> Bool {
  any other: Square {
    touches(square, other) and chart.at(other)?.floss == floss and is_kept_alone(chart, other)
  }
}

spec fn touches_patch(chart: Chart, square: Square, floss: Floss) -> Bool {
  any other: Square {
    touches(square, other) and chart.at(other)?.floss == floss and has_company(chart, other)
  }
}

// Whether Blend all may give a square the color of a cell that touches it.
spec fn may_take(chart: Chart, square: Square, cell: Stitch?) -> Bool {
  cell is some(stitch) and not would_spoil(chart, square, stitch.floss)
}

spec fn differs_only_in_crosses(one: Chart, other: Chart) -> Bool {
  one.width == other.width
    and one.height == other.height
    and one.key == other.key
    and identical(one.backstitching, other.backstitching)
}

// Whether a stitch of this color touches the square, at a side or a corner.
fn is_beside(chart: Chart, square: Square, floss: Floss) -> Bool {
  require chart.has_square(square)
  claim result == any other: Square { touches(square, other) and chart.at(other)?.floss == floss }

  directions.any(((across, down)) => chart.at(square.moved(across, down))?.floss == floss)
}

// A speck is a stitch that touches no other of its color, and that the designer hasn't kept.
fn is_speck(chart: Chart, square: Square) -> Bool {
  claim result == (chart.at(square)?.is_kept == false and not has_company(chart, square))

  chart.at(square) is some(stitch)
    and not stitch.is_kept
    and not is_beside(chart, square, stitch.floss)
}

// This is reading order.
spec fn comes_before(one: Square, other: Square) -> Bool {
  one.y < other.y or (one.y == other.y and one.x < other.x)
}

pub fn find_specks(chart: Chart) -> List<Placed> {
  claim every later in 0..result.size {
    every earlier in 0..later { comes_before(result[earlier].square, result[later].square) }
  }

  claim every speck in result {
    is_speck(chart, speck.square) and chart.at(speck.square) == speck.stitch
  }

  claim every index in 0..chart.cells.size {
    if is_speck(chart, chart.square_of(index)) {
      any speck in result { speck.square == chart.square_of(index) }
    }
  }

  var found = List<Placed>()
  for index, cell in chart.cells {
    square = chart.square_of(index)
    if cell is some(stitch) and is_speck(chart, square) { found.push(Placed { square, stitch }) }
  }

  found
}

// What a color would do for a speck, from best to worst.
type Group = joins_patch | makes_pair | spoils_kept

fn group_of(chart: Chart, square: Square, floss: Floss) -> Group {
  require chart.has_square(square)
  claim (result == :spoils_kept) == would_spoil(chart, square, floss)
  claim result == :spoils_kept or (result == :joins_patch) == touches_patch(chart, square, floss)

  var group = Group.makes_pair
  for (across, down) in directions {
    other = square.moved(across, down)
    neighbor = chart.at(other) else continue
    if neighbor.floss != floss { continue }
    if is_beside(chart, other, floss) {
      group = :joins_patch
    } else if neighbor.is_kept {
      return :spoils_kept
    }
  }

  group
}

// The colors that touch a stitch, by group. Within a group, the one that's most like it is first.
pub fn suggestions(chart: Chart, square: Square) -> List<Floss> {
  claim every floss in result { chart.has_square(square) and is_beside(chart, square, floss) }
  claim every floss: Floss {
    if chart.at(square) is not none and is_beside(chart, square, floss) { result.has(floss) }
  }

  // A color that came twice would push another out of the few that are offered.
  claim every i, one in result {
    every j, other in result { i == j or one != other }
  }

  claim every later in 0..result.size {
    every earlier in 0..later {
      Int(group_of(chart, square, result[earlier])) <= Int(group_of(chart, square, result[later]))
    }
  }

  stitch = chart.at(square) else return []
  var found = List<Floss>()
  for done, (across, down) in directions {
    invariant every earlier in directions[..done] {
      if chart.at(square.moved(earlier.0, earlier.1)) is some(seen) { found.has(seen.floss) }
    }

    neighbor = chart.at(square.moved(across, down)) else continue
    if not found.has(neighbor.floss) { found.push(neighbor.floss) }
  }

  found.sort_by(floss => floss.shade().difference(stitch.floss.shade()))
  found.sort_by(floss => Int(group_of(chart, square, floss)))
  found
}

// Whether a speck touches any color that Blend all may give it.
pub fn can_blend(chart: Chart, square: Square) -> Bool {
  require chart.has_square(square)
  claim result == any other: Square {
    touches(square, other) and may_take(chart, square, chart.at(other))
  }

  directions.any(((across, down)) => {
    chart.at(square.moved(across, down)) is some(neighbor)
      and group_of(chart, square, neighbor.floss) != :spoils_kept
  })
}

spec fn is_same_apart_from(square: Square, after: Chart, before: Chart) -> Bool {
  differs_only_in_crosses(after, before)
    and every other: Square { other == square or after.at(other) == before.at(other) }
}

spec fn marked(cell: Stitch?, is_kept: Bool) -> Stitch? {
  cell.map(stitch => Stitch { ..stitch, is_kept })
}

pub fn recolor(edit chart: Chart, square: Square, floss: Floss) {
  claim is_same_apart_from(square, chart, old chart)
  claim chart.at(square) == (old chart).at(square).map(it => Stitch { floss, kind: it.kind })

  if chart.at(square) is some(stitch) { chart.put(square, Stitch { floss, kind: stitch.kind }) }
}

pub fn keep(edit chart: Chart, square: Square) {
  claim is_same_apart_from(square, chart, old chart)
  claim chart.at(square) == marked((old chart).at(square), true)

  if chart.at(square) is some(stitch) { chart.put(square, Stitch { ..stitch, is_kept: true }) }
}

// Gives a speck its first suggestion. Returns false if it can't blend, or isn't a speck.
fn blend(edit chart: Chart, square: Square) -> Bool {
  claim result == (is_speck(old chart, square) and can_blend(old chart, square))

  // Blending changes nothing but the color of a speck, which then is one no longer.
  claim if result { is_speck(old chart, square) and not is_speck(chart, square) }
  claim if not result { identical(chart, old chart) }
  claim chart.at(square)?.kind == (old chart).at(square)?.kind
  claim chart.at(square)?.is_kept == (old chart).at(square)?.is_kept
  claim is_same_apart_from(square, chart, old chart)
  claim every other: Square {
    if has_company(old chart, other) { has_company(chart, other) }
  }

  // It doesn't pair up with another speck while there's a patch that it may join.
  claim every floss: Floss {
    if touches_patch(old chart, square, floss) and not would_spoil(old chart, square, floss) {
      if is_speck(old chart, square) {
        chart.at(square) is some(stitch) and touches_patch(old chart, square, stitch.floss)
      }
    }
  }

  claim every other: Square {
    is_kept_alone(chart, other) == is_kept_alone(old chart, other)
  }

  if not is_speck(chart, square) or not can_blend(chart, square) { return false }
  offered = suggestions(chart, square)

  // The last group is sorted last, so the first color isn't in it unless they all are.
  prove every other: Square {
    if touches(square, other) and chart.at(other) is some(neighbor) { offered.has(neighbor.floss) }
  }

  prove group_of(chart, square, offered[0]) != :spoils_kept
  prove not would_spoil(chart, square, offered[0])
  recolor(edit chart, square, offered[0])
  true
}

spec fn is_same_or_blended(before: Chart, after: Chart, square: Square) -> Bool {
  if after.at(square) != before.at(square) {
    is_speck(before, square)
      and has_company(after, square)
      and after.at(square)?.kind == before.at(square)?.kind
      and after.at(square)?.is_kept == false
  }
}

// At a speck's turn, the squares before it are as they end up, and the rest are as they began.
spec fn had_nothing_to_take(before: Chart, after: Chart, square: Square) -> Bool {
  every other: Square {
    cell = if comes_before(other, square) { after.at(other) } else { before.at(other) }
    if touches(square, other) { not may_take(before, square, cell) }
  }
}

spec fn differences(one: [Stitch?], other: [Stitch?]) -> Int {
  range_list(0, one.size).count(index => one.get(index) != other.get(index))
}

proof fn one_more_difference(first: [Stitch?], before: [Stitch?], after: [Stitch?], at: Int) {
  require 0 <= at < first.size and before.size == first.size and after.size == first.size
  require before[at] == first[at] and after[at] != first[at]
  require after == before.with_item_at(at, after[at])
  claim differences(first, after) == differences(first, before) + 1

  count_differs_at(
    range_list(0, first.size),
    at,
    index => first.get(index) != after.get(index),
    index => first.get(index) != before.get(index),
  )
}

// Returns how many stitches changed. Each speck is checked again when its turn comes, or two that
// touch would just swap colors.
pub fn blend_all(edit chart: Chart) -> Int {
  // Only specks change, in nothing but their color, and each then touches a stitch of that color.
  claim differs_only_in_crosses(chart, old chart)
  claim every square: Square { is_same_or_blended(old chart, chart, square) }

  // Tidying never leaves a stitch alone that wasn't, even one that's kept.
  claim every square: Square {
    if has_company(old chart, square) { has_company(chart, square) }
  }

  // A stitch that's kept and alone stays just as it is, and stays alone.
  claim every square: Square {
    if is_kept_alone(old chart, square) {
      chart.at(square) == (old chart).at(square) and not has_company(chart, square)
    }
  }

  // The only specks left are those that had nothing to blend into when their turn came.
  claim every square: Square {
    if is_speck(chart, square) { had_nothing_to_take(old chart, chart, square) }
  }

  // `can_blend` tells in advance whether anything will change.
  claim (result > 0)
    == any square: Square { is_speck(old chart, square) and can_blend(old chart, square) }

  claim result == differences(old chart.cells, chart.cells)

  var changed = 0
  specks = find_specks(chart)
  for done, speck in specks {
    invariant every square: Square { is_same_or_blended(old chart, chart, square) }

    // A speck was no other stitch's company, so recoloring it leaves none alone.
    invariant every square: Square {
      if has_company(old chart, square) { has_company(chart, square) }
    }

    invariant every square: Square {
      is_kept_alone(chart, square) == is_kept_alone(old chart, square)
    }

    invariant every square: Square {
      if chart.at(square) != (old chart).at(square) {
        any earlier in specks[..done] { earlier.square == square }
      }
    }

    invariant every earlier in specks[..done] {
      if is_speck(chart, earlier.square) { had_nothing_to_take(old chart, chart, earlier.square) }
    }

    invariant changed > 0 or identical(chart, old chart)
    invariant (changed > 0)
      == any earlier in specks[..done] { can_blend(old chart, earlier.square) }

    // No square is counted twice, since a stitch that's been blended is a speck no longer.
    invariant changed == differences(old chart.cells, chart.cells)

    spec before = chart
    if blend(edit chart, speck.square) {
      spec at = speck.square.y * chart.width + speck.square.x
      proof one_more_difference(old chart.cells, before.cells, chart.cells, at)
      changed += 1
    }
  }

  prove every square: Square {
    if is_speck(chart, square) { had_nothing_to_take(old chart, chart, square) }
  } by {
    square_has_a_cell(old chart, square)
    prove is_speck(old chart, square)
  }

  changed
}

pub fn keep_all(edit chart: Chart) {
  // Nothing changes but that specks are marked as kept.
  claim differs_only_in_crosses(chart, old chart)
  claim every square: Square {
    before = (old chart).at(square)
    chart.at(square) == if is_speck(old chart, square) { marked(before, true) } else { before }
  }

  specks = find_specks(chart)
  for done, speck in specks {
    invariant every square: Square {
      before = (old chart).at(square)
      is_done = any earlier in specks[..done] { earlier.square == square }
      chart.at(square) == if is_done { marked(before, true) } else { before }
    }

    keep(edit chart, speck.square)
  }

  prove every square: Square {
    if is_speck(old chart, square) {
      any speck in specks { speck.square == square }
    }
  }
}

pub fn forget_kept(edit chart: Chart) {
  claim differs_only_in_crosses(chart, old chart)
  claim every square: Square { chart.at(square) == marked((old chart).at(square), false) }

  for index in 0..chart.cells.size {
    square = chart.square_of(index)
    if chart.at(square) is some(stitch) { chart.put(square, Stitch { ..stitch, is_kept: false }) }
  }
}
