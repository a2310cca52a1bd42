// Small charts for tests, written as text or made from generated values.
import ./backstitch { Backstitch }
import ./chart { Chart, Kind, Stitch }
import ./floss { Floss }
import ./grid { Area, Hole, Square }
import ./links { Heading, Link }

pub const red = Floss.dmc_321
pub const dark_red = Floss.dmc_498
pub const navy = Floss.dmc_336
pub const gray = Floss.dmc_3799
pub const cream = Floss.dmc_712
pub const black = Floss.dmc_310

const legend: List<(Char, Stitch)> = [
  ('R', Stitch { floss: red }),
  ('/', Stitch { floss: red, kind: :rising }),
  ('`', Stitch { floss: red, kind: :falling }),
  ('D', Stitch { floss: dark_red }),
  ('N', Stitch { floss: navy }),
  ('n', Stitch { floss: navy, kind: :rising }),
  ('G', Stitch { floss: gray }),
  ('C', Stitch { floss: cream }),
  ('K', Stitch { floss: black }),
  ('k', Stitch { floss: black, is_kept: true }),
]

// Reads rows such as "RR. .NN", by the legend above. A dot is a bare square.
pub fn sketch(picture: Str) -> Chart {
  rows = picture.words().list()
  var chart = Chart(rows[0].size, rows.size)
  for y, row in rows {
    for x, letter in row.bytes {
      (_, stitch) = legend.first_where(pair => pair.0 == Char(letter)) else continue
      _ = chart.add_color(stitch.floss)
      chart.put(Square { x, y }, stitch)
    }
  }

  chart
}

// Black crosses on a roomy grid, from one column and row to another. These count from 1.
pub fn block(columns: (Int, Int), rows: (Int, Int)) -> Chart {
  var chart = Chart(120, 120)
  _ = chart.add_color(black)
  area = Area.between(Square { x: columns.0, y: rows.0 }, Square { x: columns.1, y: rows.1 })
  for square in area.squares() { chart.put(square.moved(-1, -1), Stitch { floss: black }) }
  chart
}

// The reverse of `sketch`.
pub fn drawn(chart: Chart) -> Text {
  letters = chart.cells.map(cell => "{legend.first_where(pair => cell == pair.1)?.0 else '.'}")
  letters.chunks(chart.width).list().map(row => row.join("")).join(" ")
}

pub type Coordinate = Int where 0 <= it < 9

// Generated stitches take one of these, by its place.
const few_colors = [red, dark_red, navy]
pub type ColorPlace = Int where 0 <= it < 3

pub data Dab { x: Coordinate, y: Coordinate, color: ColorPlace, kind: Kind }

// The chart is small and has few colors, so that generated stitches often touch.
pub fn dabbed(dabs: [Dab]) -> Chart {
  var chart = Chart(9, 9)
  for dab in dabs {
    floss = few_colors[dab.color]
    _ = chart.add_color(floss)
    chart.put(Square { x: dab.x, y: dab.y }, Stitch { floss, kind: dab.kind })
  }

  chart
}

// The links from one hole to another that's level with it, upright or on a diagonal.
pub fn links_along(from: (Int, Int), to: (Int, Int)) -> List<Link> {
  (across, down) = ((to.0 - from.0).clamp(-1, 1), (to.1 - from.1).clamp(-1, 1))
  List.filled_by(max((to.0 - from.0).abs(), (to.1 - from.1).abs()), i => {
    hole = Hole { x: from.0 + i * across, y: from.1 + i * down }
    Link.between(hole, hole.moved(across, down))
  })
}

pub fn line_of(floss: Floss, from: (Int, Int), to: (Int, Int)) -> List<Backstitch> {
  links_along(from, to).map(link => Backstitch { link, floss })
}

// Backstitches from each of some holes to the next.
pub fn outline(edit chart: Chart, floss: Floss, holes: [(Int, Int)]) {
  for i in 1..holes.size {
    expect chart.lay(line_of(floss, holes[i - 1], holes[i])) is none
  }
}

pub const six_colors = [red, dark_red, navy, gray, cream, black]

// Each of those colors has two backstitches, from the left edge, on rows of holes 1 to 6.
pub fn six_lines() -> Chart {
  var chart = Chart(10, 10)
  for i, floss in six_colors { outline(edit chart, floss, [(0, i + 1), (2, i + 1)]) }
  chart
}

pub data Dash { x: Coordinate, y: Coordinate, heading: Heading, color: ColorPlace }

// Adds generated backstitches to a chart.
pub fn dashed(take chart: Chart, dashes: [Dash]) -> Chart {
  for dash in dashes {
    link = Link { start: Hole { x: dash.x, y: dash.y }, heading: dash.heading }
    expect chart.lay([Backstitch { link, floss: few_colors[dash.color] }]) is none
  }

  chart
}
