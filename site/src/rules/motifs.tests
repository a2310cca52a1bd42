import ./floss { Floss }
import ./sketches { drawn, red, sketch }

fn hook() -> Motif {
  Motif.read("RR/ R..", letter => match letter {
    'R' => Stitch { floss: red }
    '/' => Stitch { floss: red, kind: :rising }
    else => none
  })
}

fn stamped(picture: Str, motif: Motif, x: Int, y: Int) -> Text {
  var chart = sketch(picture)
  expect stamp(edit chart, motif.centered_on(Square { x, y }))
  drawn(chart)
}

test "a motif's bare squares leave the chart as it was" {
  expect stamped("NNN NNN", hook(), 1, 1) == "RR/ RNN"
}

test "what hangs over the edge is left out" { expect stamped("... ...", hook(), 0, 1) == "R/. ..." }

test "flipping a motif turns its half crosses too" {
  expect stamped("... ...", hook().flipped(), 1, 1) == "`RR ..R"
}

test "a full key takes a motif in its own colors, even if another hangs over the edge" {
  var chart = sketch("R.")
  for floss in Floss.all[..40] { expect chart.add_color(floss) }
  stitches = [
    Placed { square: Square { x: 1, y: 0 }, stitch: Stitch { floss: red } },
    Placed { square: Square { x: 2, y: 0 }, stitch: Stitch { floss: :dmc_310 } },
  ]
  expect stamp(edit chart, stitches)
  expect drawn(chart) == "RR"
}
