import ./sketches { black, drawn, red, sketch }

const cross = Stitch { floss: red }

fn stroked(
  picture: Str,
  shape: Shape,
  places: [(Int, Int)],
  stitch: Stitch? = cross,
  mirror: Mirror = Mirror {},
) -> Text {
  var chart = sketch(picture)
  Stroke { shape, stitch, mirror, path: places.map(((x, y)) => Square { x, y }) }.apply(edit chart)
  drawn(chart)
}

test "a quick drag leaves no gaps, and may leave the cloth" {
  expect stroked(".... .... ....", :freehand, [(-5, 0), (3, 0), (1, 2)]) == "RRRR ..R. .R.."
}

test "a line joins just its two ends" {
  expect stroked(".... ....", :line, [(3, 1), (3, 0), (0, 0)]) == "RR.. ..RR"
}

test "boxes and ovals are outlines, dragged from any corner" {
  bare = "..... ".repeat(5)
  expect stroked(bare, :box, [(3, 2), (0, 0)]) == "RRRR. R..R. RRRR. ..... ....."
  expect stroked(bare, :oval, [(0, 4), (4, 0)]) == ".RRR. R...R R...R R...R .RRR."
  expect stroked("..", :oval, [(1, 0)]) == ".R"
}

test "a fill stops at a diagonal line" {
  expect stroked("..N .N. N..", :flood, [(0, 0)]) == "RRN RN. N.."
  expect stroked("Nn.N", :flood, [(0, 0)]) == "RR.N"
  expect stroked("..", :flood, [(-1, 0)]) == ".."
}

expect stroked("NNN", :freehand, [(1, 0)], stitch: none) == "N.N"

test "mirrors turn a half cross, except where it was drawn" {
  (half, both) =
    (Stitch { floss: red, kind: :rising }, Mirror { is_left_right: true, is_top_bottom: true })
  expect stroked("... ... ...", :freehand, [(0, 0), (1, 1)], half, both) == "/.` ./. `./"
}

test "a mirrored fill goes round a motif that's only on one side" {
  expect stroked("NN... .....", :flood, [(4, 1)], mirror: Mirror { is_left_right: true })
    == "NNRRR RRRRR"
}

test "a mirror fills the whole patch across from the click, if it's of the same color" {
  (half, mirror) = (Stitch { floss: red, kind: :rising }, Mirror { is_left_right: true })
  expect stroked("..N...", :flood, [(0, 0)], half, mirror) == "//N```"
  expect stroked("..N.DD", :flood, [(0, 0)], half, mirror) == "//N.DD"
}

test "every shape, and its mirror image, leaves a kept cross kept only in its own color" {
  (shape, mirror) = (each(Shape.all), Mirror { is_top_bottom: true })
  ends = [(0, 0), (2, 0)]
  expect stroked("KkK kKK", shape, ends, Stitch { floss: black }, mirror) == "KkK kKK"
  expect stroked("KkK kKK", shape, ends, cross, mirror) == "RRR RRR"
  expect stroked("KkK kKK", shape, ends, none, mirror) == "... ..."
}
