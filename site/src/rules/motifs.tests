import ./sketches { drawn, red, sketch }

fn hook() -> Motif {
  Motif.read("RR/ R..", letter => match letter {
    'R' => Stitch { floss: red }
    '/' => Stitch { floss: red, kind: :rising }
    else => none
  })
}

fn stamped(picture: Str, motif: Motif, x: Int, y: Int) -> Text {
  var chart = sketch(picture)
  stamp(edit chart, motif.centered_on(Square { x, y }))
  drawn(chart)
}

test "a motif's bare squares leave the chart as it was" {
  expect stamped("NNN NNN", hook(), 1, 1) == "RR/ RNN"
}

test "what hangs over the edge is left out" { expect stamped("... ...", hook(), 0, 1) == "R/. ..." }

test "flipping a motif turns its half crosses too" {
  expect stamped("... ...", hook().flipped(), 1, 1) == "`RR ..R"
}
