// Splits a chart's stitched area across printed pages. Each page repeats the last few columns of
// the one to its left, and the last few rows of the one above it.
import ./chart { Chart, Placed, Side, longest_side }
import ./counts { Count, count_of }
import ./floss { Floss }
import ./grid { Area, Band, Square }
import ./links { Link }
import ./stitched { stitched_area }

part proofs/pages

pub type Overlap = Int where 0 <= it <= 5

// How many new columns and rows a page has at most. They're multiples of ten, so that pages break
// at the grid's heavy lines.
pub table Scale | title: Str | columns: Side | rows: Side {
  large         | "Large"    | 30            | 40
  medium        | "Medium"   | 40            | 50
  small         | "Small"    | 50            | 60
}

pub data Layout { scale: Scale = :medium, overlap: Overlap = 3, is_in_color: Bool = true }

// A page draws the squares in `shown`, and counts only those in `own`. All the pages together cover
// `whole`.
pub data ChartPage { own: Area, shown: Area, whole: Area }

spec fn owners(pages: [ChartPage], square: Square) -> Int {
  pages.count(page => page.own.has(square))
}

spec fn bands_with(all: [Band], line: Int) -> Int { all.count(band => band.has(line)) }

spec fn reaches_back(shown: Band, own: Band, whole: Band, lines: Int) -> Bool {
  shown.end == own.end and own.start - shown.start == min(lines, own.start - whole.start)
}

// Whether a band is one page's share of the whole, when pages of `step` lines are measured off from
// the last heavy line at or before its start.
spec fn is_measured_off(own: Band, whole: Band, step: Int) -> Bool {
  origin = whole.start - whole.start % 10
  whole.start <= own.start < own.end <= whole.end
    and own.end - own.start <= step
    and (own.start == whole.start or (own.start - origin) % step == 0)
    and own.end == min(own.start + step - (own.start - origin) % step, whole.end)
}

pub fn paginate(whole: Area, layout: Layout) -> List<ChartPage> {
  require 0 <= whole.columns.start and whole.columns.end <= longest_side
  require 0 <= whole.rows.start and whole.rows.end <= longest_side

  // Every square of the area is counted on exactly one page, and no other is.
  claim every square: Square { owners(result, square) == Int(whole.has(square)) }
  claim every page in result { page.whole == whole }

  // A page repeats as many lines as were chosen, where there are any before it.
  claim every page in result { page.shown == with_overlap(page.own, whole, layout.overlap) }
  claim every page in result {
    reaches_back(page.shown.columns, page.own.columns, whole.columns, layout.overlap)
      and reaches_back(page.shown.rows, page.own.rows, whole.rows, layout.overlap)
  }

  // No page is empty, or has more squares than its scale allows, which would have some cut off.
  claim every page in result {
    is_measured_off(page.own.columns, whole.columns, layout.scale.columns)
      and is_measured_off(page.own.rows, whole.rows, layout.scale.rows)
  }

  // Pages only ever meet on heavy lines.
  claim every page in result {
    (page.own.columns.end == whole.columns.end or page.own.columns.end % 10 == 0)
      and (page.own.rows.end == whole.rows.end or page.own.rows.end % 10 == 0)
  }

  all_rows = bands(whole.rows, layout.scale.rows)
  all_columns = bands(whole.columns, layout.scale.columns)
  var pages = List<ChartPage>()
  for down, rows in all_rows {
    invariant every square: Square {
      owners(pages, square)
        == if whole.columns.has(square.x) { bands_with(all_rows[..down], square.y) } else { 0 }
    }

    spec above = pages
    for across, columns in all_columns {
      invariant every square: Square {
        owners(pages, square) - owners(above, square)
          == if rows.has(square.y) { bands_with(all_columns[..across], square.x) } else { 0 }
      }

      own = Area { columns, rows }
      pages.push(ChartPage { own, shown: with_overlap(own, whole, layout.overlap), whole })
    }
  }

  pages
}

fn bands(whole: Band, step: Side) -> List<Band> {
  require 0 <= whole.start and whole.end <= longest_side and step % 10 == 0

  // These repeat `paginate`'s claims for one direction, since the prover can't see through the
  // loop.
  claim every line: Int { bands_with(result, line) == Int(whole.has(line)) }
  claim every band in result { is_measured_off(band, whole, step) }
  claim every band in result { band.end == whole.end or band.end % 10 == 0 }

  var found = List<Band>(), start = whole.start, heavy_line = whole.start / 10 * 10
  while start < whole.end {
    invariant every line: Int { bands_with(found, line) == Int(whole.start <= line < start) }

    heavy_line += step
    end = min(heavy_line, whole.end)
    found.push(Band { start, end })
    start = end
  }

  found
}

fn with_overlap(own: Area, whole: Area, overlap: Overlap) -> Area {
  // A page never counts a square that it doesn't show.
  claim every square: Square {
    if own.has(square) and whole.has(square) { result.has(square) }
  }

  Area {
    columns: Band { ..own.columns, start: max(own.columns.start - overlap, whole.columns.start) },
    rows: Band { ..own.rows, start: max(own.rows.start - overlap, whole.rows.start) },
  }
}

// The strips to shade, along the top and down the left.
pub fn ChartPage.repeats(self) -> List<Area> {
  above = Band { start: @shown.rows.start, end: @own.rows.start }
  left = Band { start: @shown.columns.start, end: @own.columns.start }
  var strips = List<Area>()
  if above.start < above.end { strips.push(Area { columns: @shown.columns, rows: above }) }
  if left.start < left.end { strips.push(Area { columns: left, rows: @own.rows }) }
  strips
}

pub fn ChartPage.count(self, stitches: [Placed]) -> Count {
  Count {
    full: stitches.count(placed => @own.has(placed.square) and placed.stitch.kind == :full),
    half: stitches.count(placed => @own.has(placed.square) and placed.stitch.kind != :full),
  }
}

pub fn ChartPage.count_backstitches(self, links: [Link]) -> Int {
  links.count(link => @own.has(link.square_in(@whole)))
}
