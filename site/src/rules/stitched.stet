// The part of the grid that a design takes up, which the pattern and the fabric go by.
import ./chart { Chart }
import ./grid { Area, Band, Hole, Square }

spec fn is_bare(chart: Chart) -> Bool {
  chart.backstitching.colors.is_empty() and every square: Square { chart.at(square) is none }
}

spec fn is_in_or_on(box: Area, hole: Hole) -> Bool {
  box.columns.start <= hole.x <= box.columns.end and box.rows.start <= hole.y <= box.rows.end
}

// Whether a box has every cross inside it, and every backstitch inside it or on its edge.
spec fn holds_all(box: Area, chart: Chart) -> Bool {
  (every square: Square { chart.at(square) is none or box.has(square) })
    and every link, _ in chart.backstitching.colors {
      is_in_or_on(box, link.start) and is_in_or_on(box, link.end())
    }
}

pub fn stitched_area(chart: Chart) -> Area {
  // It's on the grid, and at least one square each way.
  claim 0 <= result.columns.start < result.columns.end <= chart.width
  claim 0 <= result.rows.start < result.rows.end <= chart.height

  // Nothing that's stitched lies outside it, and no smaller box would do.
  claim holds_all(result, chart)
  claim every box: Area {
    if holds_all(box, chart) and not is_bare(chart) {
      result.columns.end - result.columns.start <= max(box.columns.end - box.columns.start, 1)
        and result.rows.end - result.rows.start <= max(box.rows.end - box.rows.start, 1)
    }
  }

  claim if is_bare(chart) { result == Area.of_grid(chart.width, chart.height) }

  // These are lines of the grid. They start the wrong way round, and stay so if nothing's stitched.
  var left: Int = chart.width, right = 0, top: Int = chart.height, bottom = 0
  for index, cell in chart.cells {
    if cell is none { continue }
    square = chart.square_of(index)
    (left, right) = (min(left, square.x), max(right, square.x + 1))
    (top, bottom) = (min(top, square.y), max(bottom, square.y + 1))
  }

  for link, _ in chart.backstitching.colors {
    (start, end) = (link.start, link.end())
    (left, right) = (min(left, min(start.x, end.x)), max(right, max(start.x, end.x)))
    (top, bottom) = (min(top, start.y), max(bottom, end.y))
  }

  if left > right { return Area.of_grid(chart.width, chart.height) }
  Area { columns: squares_between(left, right), rows: squares_between(top, bottom) }
}

// A single line takes the squares before it, or at the grid's edge those after it.
fn squares_between(first: Int, last: Int) -> Band {
  end = max(last, 1)
  Band { start: min(first, end - 1), end }
}
