// The part of the grid that a design takes up, which the pattern and the fabric go by.
import ./chart { Chart, Side, longest_side }
import ./grid { Area, Band, Hole, Square }

spec fn is_bare(chart: Chart) -> Bool {
  chart.backstitching.stitches.is_empty() and every square: Square { chart.at(square) is none }
}

spec fn is_in_or_on(box: Area, hole: Hole) -> Bool {
  box.columns.start <= hole.x <= box.columns.end and box.rows.start <= hole.y <= box.rows.end
}

// Whether a box has every cross inside it, and every backstitch inside it or on its edge.
spec fn holds_all(box: Area, chart: Chart) -> Bool {
  (every square: Square { chart.at(square) is none or box.has(square) })
    and every link, _ in chart.backstitching.stitches {
      is_in_or_on(box, link.start) and is_in_or_on(box, link.end())
    }
}

// Whether no box that holds the whole design stops short of these lines.
spec fn are_needed(chart: Chart, left: Int, right: Int, top: Int, bottom: Int) -> Bool {
  every box: Area {
    if holds_all(box, chart) {
      box.columns.start <= left
        and right <= box.columns.end
        and box.rows.start <= top
        and bottom <= box.rows.end
    }
  }
}

pub fn stitched_area(chart: Chart) -> Area {
  // It's on the grid, and at least one square each way.
  claim 0 <= result.columns.start < result.columns.end <= chart.width
  claim 0 <= result.rows.start < result.rows.end <= chart.height

  // Nothing that's stitched lies outside it, and no smaller box would do.
  claim holds_all(result, chart)
  claim every box: Area {
    if holds_all(box, chart) and not is_bare(chart) {
      result.columns.end - result.columns.start <= max(box.columns.end - box.columns.start, 1)
        and result.rows.end - result.rows.start <= max(box.rows.end - box.rows.start, 1)
    }
  }

  // A single line takes the squares before it, or at the grid's edge those after it.
  claim every box: Area {
    if holds_all(box, chart) and not is_bare(chart) {
      (box.columns.start != box.columns.end or result.columns.end == max(box.columns.end, 1))
        and (box.rows.start != box.rows.end or result.rows.end == max(box.rows.end, 1))
    }
  }

  claim if is_bare(chart) { result == Area.of_grid(chart.width, chart.height) }

  // These are lines of the grid. They start the wrong way round, and stay so if nothing's stitched.
  var left: Int = chart.width, right = 0, top: Int = chart.height, bottom = 0
  for index, cell in chart.cells {
    invariant (left, right, top, bottom) == (chart.width, 0, chart.height, 0)
      or (left <= right
        and top <= bottom
        and not is_bare(chart)
        and are_needed(chart, left, right, top, bottom))

    if cell is none { continue }
    square = chart.square_of(index)
    (left, right) = (min(left, square.x), max(right, square.x + 1))
    (top, bottom) = (min(top, square.y), max(bottom, square.y + 1))
  }

  for link, _ in chart.backstitching.stitches {
    invariant (left, right, top, bottom) == (chart.width, 0, chart.height, 0)
      or (left <= right
        and top <= bottom
        and not is_bare(chart)
        and are_needed(chart, left, right, top, bottom))
    invariant every square: Square {
      chart.at(square) is none or (left <= square.x < right and top <= square.y < bottom)
    }

    invariant every other, _ in chart.backstitching.stitches {
      spec box = Area {
        columns: Band { start: left, end: right },
        rows: Band { start: top, end: bottom },
      }

      _rest.has(other) or (is_in_or_on(box, other.start) and is_in_or_on(box, other.end()))
    }

    (start, end) = (link.start, link.end())
    (left, right) = (min(left, min(start.x, end.x)), max(right, max(start.x, end.x)))
    (top, bottom) = (min(top, start.y), max(bottom, end.y))
  }

  if left > right { return Area.of_grid(chart.width, chart.height) }
  Area { columns: squares_between(left, right), rows: squares_between(top, bottom) }
}

// That's one square even if the lines are the same.
fn squares_between(first: Int, last: Int) -> Band {
  end = max(last, 1)
  Band { start: min(first, end - 1), end }
}

spec fn moved(box: Area, across: Int, down: Int) -> Area {
  Area {
    columns: Band { start: box.columns.start + across, end: box.columns.end + across },
    rows: Band { start: box.rows.start + down, end: box.rows.end + down },
  }
}

// Whether every cross and backstitch of one chart is in another, once it's moved by so many
// squares.
spec fn is_part_of(part: Chart, whole: Chart, across: Int, down: Int) -> Bool {
  (every square: Square {
    part.at(square) is none
      or whole.at(Square { x: square.x + across, y: square.y + down }) is not none
  })
    and every link, _ in part.backstitching.stitches {
      whole.backstitching.stitches.has(link.moved(across, down))
    }
}

// However much bare cloth is round a design, and on whichever sides, its size is the same.
pub proof fn bare_cloth_changes_no_size(before: Chart, after: Chart, across: Int, down: Int) {
  require -longest_side <= across <= longest_side and -longest_side <= down <= longest_side
  require is_part_of(before, after, across, down) and is_part_of(after, before, -across, -down)
  require not is_bare(before)
  claim stitched_area(after).size() == stitched_area(before).size()

  part_is_no_larger(before, after, across, down)
  part_is_no_larger(after, before, -across, -down)
}

// So a resize that cuts nothing off leaves the size alone, whether the grid grows or shrinks.
pub proof fn resizing_changes_no_size(chart: Chart, width: Side, height: Side, is_centered: Bool) {
  spec across = if is_centered { (width - chart.width) / 2 } else { 0 }
  spec down = if is_centered { (height - chart.height) / 2 } else { 0 }
  spec new_grid = moved(Area.of_grid(width, height), -across, -down)

  require holds_all(new_grid, chart) and not is_bare(chart)

  spec resized = chart.resized(width, height, is_centered)
  claim stitched_area(resized).size() == stitched_area(chart).size()

  prove every square: Square {
    chart.at(square) is none
      or resized.at(Square { x: square.x + across, y: square.y + down }) is not none
  } by {
    if chart.at(square) is not none {
      spec there = Square { x: square.x + across, y: square.y + down }
      prove new_grid.has(square)
      prove resized.has_square(there)
      prove resized.at(there) == chart.at(Square { x: there.x - across, y: there.y - down })
    }
  }

  prove every link, _ in chart.backstitching.stitches {
    resized.backstitching.stitches.has(link.moved(across, down))
  } by {
    spec there = link.moved(across, down)
    prove there.fits(width, height)
    prove there.moved(-across, -down) == link
  }

  bare_cloth_changes_no_size(chart, resized, across, down)
}

proof fn part_is_no_larger(part: Chart, whole: Chart, across: Int, down: Int) {
  require -longest_side <= across <= longest_side and -longest_side <= down <= longest_side
  require is_part_of(part, whole, across, down) and not is_bare(part)

  spec area = stitched_area(whole)
  claim not is_bare(whole)
  claim stitched_area(part).columns.size() <= area.columns.size()
  claim stitched_area(part).rows.size() <= area.rows.size()

  prove every square: Square {
    part.at(square) is none or (not is_bare(whole) and moved(area, -across, -down).has(square))
  } by {
    if part.at(square) is not none {
      spec there = Square { x: square.x + across, y: square.y + down }
      prove whole.at(there) is not none
      prove area.has(there)
    }
  }

  prove every link, _ in part.backstitching.stitches {
    not is_bare(whole)
      and is_in_or_on(moved(area, -across, -down), link.start)
      and is_in_or_on(moved(area, -across, -down), link.end())
  } by {
    spec there = link.moved(across, down)
    prove whole.backstitching.stitches.has(there)
    prove is_in_or_on(area, there.start) and is_in_or_on(area, there.end())
  }

  // The whole's area, moved back, is a box that holds the part.
  prove holds_all(moved(area, -across, -down), part)
}
