// Small charts for tests, written as text or made from generated values.
import ./chart { Chart, Kind, Stitch }
import ./floss { Floss }
import ./grid { Square }

pub const red = Floss.dmc_321
pub const dark_red = Floss.dmc_498
pub const navy = Floss.dmc_336
pub const gray = Floss.dmc_3799
pub const cream = Floss.dmc_712
pub const black = Floss.dmc_310

const legend: List<(Char, Stitch)> = [
  ('R', Stitch { floss: red }),
  ('/', Stitch { floss: red, kind: :rising }),
  ('`', Stitch { floss: red, kind: :falling }),
  ('D', Stitch { floss: dark_red }),
  ('N', Stitch { floss: navy }),
  ('n', Stitch { floss: navy, kind: :rising }),
  ('G', Stitch { floss: gray }),
  ('C', Stitch { floss: cream }),
  ('K', Stitch { floss: black }),
  ('k', Stitch { floss: black, is_kept: true }),
]

// Reads rows such as "RR. .NN", by the legend above. A dot is a bare square.
pub fn sketch(picture: Str) -> Chart {
  rows = picture.words().list()
  var chart = Chart(rows[0].size, rows.size)
  for y, row in rows {
    for x, letter in row.bytes {
      (_, stitch) = legend.first_where(pair => pair.0 == Char(letter)) else continue
      _ = chart.add_color(stitch.floss)
      chart.put(Square { x, y }, stitch)
    }
  }

  chart
}

// The reverse of `sketch`.
pub fn drawn(chart: Chart) -> Text {
  letters = chart.cells.map(cell => "{legend.first_where(pair => cell == pair.1)?.0 else '.'}")
  letters.chunks(chart.width).list().map(row => row.join("")).join(" ")
}

pub type Coordinate = Int where 0 <= it < 9
pub type Shade = Int where 0 <= it < 3
pub data Dab { x: Coordinate, y: Coordinate, shade: Shade, kind: Kind }

// The chart is small and has few colors, so that generated stitches often touch.
pub fn dabbed(dabs: [Dab]) -> Chart {
  var chart = Chart(9, 9)
  for dab in dabs {
    floss = [red, dark_red, navy][dab.shade]
    _ = chart.add_color(floss)
    chart.put(Square { x: dab.x, y: dab.y }, Stitch { floss, kind: dab.kind })
  }

  chart
}
