import ./sketches { Dab, black, cream, dabbed, dark_red, drawn, navy, sketch }

fn places(chart: Chart) -> List<(Int, Int)> {
  find_specks(chart).map(speck => (speck.square.x, speck.square.y))
}

fn blended(picture: Str) -> Text {
  var chart = sketch(picture)
  _ = blend_all(edit chart)
  drawn(chart)
}

test "a corner is enough to keep a stitch company, and so is a half cross" {
  expect places(sketch("R..R ./.. ...N")) == [(3, 0), (3, 2)]
}

test "the ends of two rows don't touch" { expect places(sketch("..R R..")) == [(2, 0), (0, 1)] }

test "within a group, the most similar neighbor is first, however few stitches it has" {
  expect suggestions(sketch("NNN NRN NDD"), Square { x: 1, y: 1 }) == [dark_red, navy]
  expect suggestions(sketch("NNN NRN NND"), Square { x: 1, y: 1 }) == [navy, dark_red]
  expect suggestions(sketch("R.N"), Square { x: 0, y: 0 }).is_empty()
}

expect blended("NN/NN") == "NNnNN"
expect blended("NNRDD") == "NNDDD" and blended("DDRNN") == "DDDNN"
expect blended("RN") == "NN"
expect blended("R.N") == "R.N"

test "a stitch that's kept is neither listed nor blended" {
  var chart = sketch("NNRNN")
  keep(edit chart, Square { x: 2, y: 0 })
  expect places(chart).is_empty()
  expect blend_all(edit chart) == 0
}

test "two lone reds in a navy field both turn navy" {
  expect suggestions(sketch("NNNN NRDN NNNN"), Square { x: 1, y: 1 }) == [navy, dark_red]
  expect blended("NNNN NRDN NNNN") == "NNNN NNNN NNNN"
}

test "a kept eye isn't doubled, even where its color also has a patch" {
  expect blended("CCCCC CkGKK CCCCC") == "CCCCC CkCKK CCCCC"
  expect suggestions(sketch("CCCCC CkGKK CCCCC"), Square { x: 2, y: 1 }) == [cream, black]
  expect blended("kG") == "kG"
}

test "patches are suggested first, then lone stitches, and then those that are kept" {
  expect suggestions(sketch("NNN DRk CCC"), Square { x: 1, y: 1 }) == [navy, cream, dark_red, black]
  expect blended("NNN DRk CCC") == "NNN NNk CCC"
}

test "each stitch is judged on the chart as it stands at its turn" {
  for (picture, tidied, changed) in [("NNDR", "NNNN", 2), ("RDNN", "DDNN", 1)] {
    var chart = sketch(picture)
    expect blend_all(edit chart) == changed
    expect drawn(chart) == tidied
  }
}

test "a kept stitch that has company is a patch like any other" {
  expect blended("kkGCC") == "kkKCC"
}

test "a stitch that's passed over gets no second turn, though a later one may join it" {
  expect blended("kGKNN") == "kGNNN"
  expect blended("kGK") == "kGG"
}

test "with nothing kept, blending makes no new specks, and leaves only those with no neighbor" (
  dabs: List<Dab>,
) {
  before = dabbed(dabs)
  var after = copy before
  _ = blend_all(edit after)
  for speck in find_specks(after) {
    expect is_speck(before, speck.square) and suggestions(after, speck.square).is_empty()
  }
}
