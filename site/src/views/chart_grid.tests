// The crosses on a printed page, and its shading.
import test_tabs { css }
import ../rules/chart { Stitch }
import ../rules/grid { Square }
import ../rules/sketches { dark_red, sketch }
import ../rules/symbols { Symbol }
import ../steps { Bench, open_bench, open_example }
import ./sheets { path, places, straddling }

with test_tabs

test "stitches in the overlap are drawn again, shaded, and counted once" {
  bench = straddling()
  bench.tab.click("Print")
  expect places(bench, "#page-3 .full") == ["5 5", "365 5", "375 5", "395 5"]
  expect places(bench, "#page-4 .full") == ["375 5", "395 5", "405 5"]
  expect places(bench, "#page-4 .corners") == ["385 5", "415 5"]
  expect places(bench, "#page-4 .half") == ["539 7", "581 7"]
  expect bench.tab.count(css("#page-3 .shaded")) == 0
  expect ["x", "width"].map(name => bench.tab.attribute(css("#page-4 .shaded"), name) else "")
    == ["370", "30"]
  expect bench.text(".page-key li") == "321: 4 full, 1 half | 321: 1 full, 1 half"
  expect bench.text("tbody tr").starts_with("321 Red 5 2 ")
}

test "only counted stitches are tinted, and even black is lighter than the shading" {
  var chart = sketch("R" + ".".repeat(38) + "RR.")
  _ = chart.add_color(:dmc_310)
  chart.put(Square { x: 41, y: 0 }, Stitch { floss: :dmc_310 })
  bench = open_bench(chart)
  bench.tab.click("Print")
  expect bench.tab.attribute(css("#page-4 .shaded"), "fill") == "#a0a0a0ff"
  expect places(bench, "#page-4 .tint[fill='#f1caceff']") == ["405 5"]
  expect places(bench, "#page-4 .tint[fill='#d7d7d7ff']") == ["415 5"]
}

test "the chart draws the symbol that the key gives" {
  bench = open_bench(sketch("N" + ".".repeat(40) + "R"))
  bench.tab.click("Print")
  expect path(bench, "tbody tr:first-of-type .symbol") == Symbol.plus.outline
  expect path(bench, "#page-4 .full") == "M415 5{Symbol.plus.outline}"
}

test "a half cross has its color's symbol, and marks in the corners where its thread ends" {
  // Dark red has the third symbol, so that neither the first nor a neighbor's would pass.
  var chart = sketch("/`nD")
  chart.put(Square { x: 3, y: 0 }, Stitch { floss: dark_red, kind: :falling })
  bench = open_bench(chart)
  bench.tab.click("Print")
  for mark in [
    "M7 7{Symbol.dot.outline}M21 7{Symbol.dot.outline}",
    "M35 7{Symbol.plus.outline}",
    "M49 7{Symbol.triangle.outline}",
  ] {
    expect bench.tab.count(css("#page-3 .half[d='{mark}']")) == 1
  }

  rising = "m-5 5v-3.4l3.4 3.4zm10-10v3.4l-3.4-3.4z"   // Bottom left, and top right.
  falling = "m-5-5v3.4l3.4-3.4zm10 10v-3.4l-3.4 3.4z"  // Top left, and bottom right.
  for mark in ["M5 5{rising}M15 5{falling}", "M25 5{rising}", "M35 5{falling}"] {
    expect bench.tab.count(css("#page-3 .corners[d='{mark}']")) == 1
  }
}

fn bounds(bench: Bench, selector: Str) -> Text {
  ["x", "y", "width", "height"]
    .map(name => bench.tab.attribute(css(selector), name) else "")
    .join(" ")
}

test "a corner page is shaded on two sides, and the arrows point to the middle" {
  bench = open_example()
  bench.tab.click("Print")
  expect bounds(bench, "#page-6 .shaded:nth-of-type(1)") == "370 470 410 30"
  expect bounds(bench, "#page-6 .shaded:nth-of-type(2)") == "370 500 30 160"
  expect path(bench, "#page-6 .middle").starts_with("M395 469")
  expect path(bench, "#page-3 .middle:last-of-type").starts_with("M9 335")
}
