import ./floss { Floss }
import ./sketches { black, drawn, line_of, navy, outline, red, six_lines, sketch }

fn hook() -> Motif {
  Motif.read("RR/ R..", letter => match letter {
    'R' => Stitch { floss: red }
    '/' => Stitch { floss: red, kind: :rising }
    else => none
  })
}

fn stamped(picture: Str, motif: Motif, x: Int, y: Int) -> Text {
  var chart = sketch(picture)
  expect stamp(edit chart, motif.crosses_centered_on(Square { x, y }))
  drawn(chart)
}

test "a motif's bare squares leave the chart as it was" {
  expect stamped("NNN NNN", hook(), 1, 1) == "RR/ RNN"
}

test "what hangs over the edge is left out" { expect stamped("... ...", hook(), 0, 1) == "R/. ..." }

test "flipping a motif turns its half crosses too" {
  expect stamped("... ...", hook().flipped(), 1, 1) == "`RR ..R"
}

test "a motif's kept crosses arrive kept, and it only frees those that it recolors" {
  motif = Motif.copied(sketch("kkKKR"), Area.between(Square { x: 0, y: 0 }, Square { x: 4, y: 0 }))
  expect stamped("R.kKk", motif, 2, 0) == "kkkKR"
}

test "a full key takes a motif in its own colors, even if another hangs over the edge" {
  var chart = sketch("R.")
  for floss in Floss.all[..40] { expect chart.add_color(floss) }
  stitches = [
    Placed { square: Square { x: 1, y: 0 }, stitch: Stitch { floss: red } },
    Placed { square: Square { x: 2, y: 0 }, stitch: Stitch { floss: :dmc_310 } },
  ]
  expect stamp(edit chart, stitches)
  expect drawn(chart) == "RR"
}

test "a copy has the backstitch inside the box and on its edges, which flips with the crosses" {
  var chart = sketch(".... .R.. .... ....")
  outline(edit chart, black, [(0, 1), (3, 1), (3, 4)])
  outline(edit chart, navy, [(0, 0), (2, 2), (1, 2), (1, 4)])
  motif = Motif.copied(chart, Area.between(Square { x: 1, y: 1 }, Square { x: 2, y: 1 })).flipped()

  var placed = sketch(".."), expected = sketch(".R")
  outline(edit expected, black, [(2, 0), (0, 0), (0, 1)])
  outline(edit expected, navy, [(2, 0), (1, 1), (2, 1)])
  middle = Square { x: 1, y: 0 }
  expect place(
    edit placed,
    motif.crosses_centered_on(middle),
    motif.backstitches_centered_on(middle),
  ) is none
  expect drawn(placed) == ".R" and placed.backstitching.stitches == expected.backstitching.stitches
}

test "a motif whose backstitch is in a seventh color leaves no cross and no color behind" {
  var chart = six_lines()
  stitches = [Placed { square: Square { x: 8, y: 8 }, stitch: Stitch { floss: :dmc_725 } }]
  expect place(edit chart, stitches, line_of(:dmc_699, (8, 8), (9, 9))) == :no_line_style
  expect chart == six_lines()
}
