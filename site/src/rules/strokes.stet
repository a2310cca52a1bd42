// What one drag of a drawing tool does to a chart.
import ./chart { Chart, Stitch, spares_kept }
import ./grid { Area, Square }

pub type Shape = freehand | line | box | oval | flood

pub data Mirror { is_left_right: Bool = false, is_top_bottom: Bool = false }

// `path` has the squares where the pointer has been seen. A stroke with no `stitch` unpicks.
pub data Stroke { shape: Shape, stitch: Stitch?, mirror: Mirror = Mirror {}, path: List<Square> }

pub fn Stroke.apply(self, edit chart: Chart) {
  // A fill only covers the color that was clicked, or only bare cloth, whatever mirrors are on.
  claim every square: Square {
    if @shape == :flood and chart.at(square) != (old chart).at(square) {
      @path.first() is some(clicked)
        and (old chart).at(square)?.floss == (old chart).at(clicked)?.floss
    }
  }

  claim identical(chart.backstitching, old chart.backstitching)
  claim spares_kept(old chart, chart)

  // An ordinary stitch isn't kept on bare cloth, or over any cross but a kept one of its color.
  claim every square: Square {
    if chart.at(square)?.is_kept == true and @stitch?.is_kept != true {
      (old chart).at(square)?.is_kept == true
        and (old chart).at(square)?.floss == chart.at(square)?.floss
    }
  }

  if @stitch is some(stitch) and not chart.add_color(stitch.floss) { return }
  before = chart
  for change in @changes(before) {
    invariant spares_kept(before, chart)

    chart.put(change.square, change.stitch?.over(before.at(change.square)))
  }
}

data Change { square: Square, stitch: Stitch? }

fn Stroke.changes(self, chart: Chart) -> List<Change> {
  claim every change in result { change.stitch?.is_kept == @stitch?.is_kept }

  start = @path.first() else return []
  end = @path[@path.size - 1]
  squares = match @shape {
    :freehand => List.filled_by(@path.size, i => line(@path[max(i - 1, 0)], @path[i])).flatten()
    :line => line(start, end)
    :box => outline(Area.between(start, end), Area.has)
    :oval => outline(Area.between(start, end), is_in_oval)
    :flood => return @fills(chart, start)
  }

  @mirrored(chart, squares)
}

// It's the click that's mirrored, and not the patch, since the other side may have other motifs.
fn Stroke.fills(self, chart: Chart, clicked: Square) -> List<Change> {
  @mirrored(chart, [clicked])
    .filter(click => chart.at(click.square)?.floss == chart.at(clicked)?.floss)
    .flat_map(click => flood(chart, click.square).map(square => Change { ..click, square }))
}

fn Stroke.mirrored(self, chart: Chart, squares: [Square]) -> List<Change> {
  reflected = @stitch.map(stitch => stitch.reflected())
  var changes = List<Change>()
  for square in squares {
    (x, y) = (chart.width - 1 - square.x, chart.height - 1 - square.y)
    (beside, opposite, below) = (Square { ..square, x }, Square { x, y }, Square { ..square, y })
    if @mirror.is_left_right { changes.push(Change { square: beside, stitch: reflected }) }
    if @mirror.is_top_bottom { changes.push(Change { square: below, stitch: reflected }) }
    if @mirror.is_left_right and @mirror.is_top_bottom {
      changes.push(Change { square: opposite, stitch: @stitch })
    }
  }

  // The stroke itself goes last, so that it keeps its slant where it meets its mirror image.
  changes + squares.map(square => Change { square, stitch: @stitch })
}

fn line(from: Square, to: Square) -> List<Square> {
  (across, down) = (to.x - from.x, to.y - from.y)
  steps = max(across.abs(), down.abs())
  if steps == 0 { return [from] }
  List.filled_by(steps + 1, i => from.moved(nearest(across * i, steps), nearest(down * i, steps)))
}

fn nearest(numerator: Int, denominator: Int) -> Int {
  (2 * numerator + denominator).floor_div(2 * denominator)
}

fn sides_of(square: Square) -> [Square; 4] {
  [square.moved(0, -1), square.moved(-1, 0), square.moved(1, 0), square.moved(0, 1)]
}

fn outline(area: Area, is_inside: fn(Area, Square) -> Bool) -> List<Square> {
  area.squares().filter(square => {
    is_inside(area, square) and not sides_of(square).all(side => is_inside(area, side))
  })
}

fn is_in_oval(area: Area, square: Square) -> Bool {
  across = F64(2 * square.x + 1 - area.columns.start - area.columns.end) / F64(area.columns.size())
  down = F64(2 * square.y + 1 - area.rows.start - area.rows.end) / F64(area.rows.size())
  across * across + down * down <= 1.0
}

// The patch of one color, or of bare cloth, that a square is in. It doesn't leak through corners.
fn flood(chart: Chart, start: Square) -> List<Square> {
  claim every square in result { chart.at(square)?.floss == chart.at(start)?.floss }

  floss = chart.at(start)?.floss
  var found = List<Square>(), is_found = List.filled(chart.cells.size, false)
  var waiting: List<Square> = [start]
  while waiting.pop() is some(square) {
    if not chart.has_square(square) or chart.at(square)?.floss != floss { continue }
    if replace(edit is_found[square.y * chart.width + square.x], true) { continue }
    found.push(square)
    waiting.extend(sides_of(square))
  }

  found
}
