import test_tabs { BoundingBox, BrowserTab, css, open_tab }
import ../rules/chart { Chart, Stitch }
import ../rules/floss { Floss }
import ../rules/grid { Square }
import ../rules/sketches { black, block, dark_red, outline, six_lines, sketch }
import ../rules/symbols { Symbol }
import ../steps { Bench, open_bench, open_example }

with test_tabs

// Columns 1 and 37 to 42 are stitched, and the first page ends after column 40.
fn straddling() -> Bench { open_bench(sketch("R" + ".".repeat(35) + "RR/RR`")) }

fn path(bench: Bench, selector: Str) -> Text { bench.tab.attribute(css(selector), "d") else "" }

// Where each of a path's marks is drawn.
fn places(bench: Bench, selector: Str) -> List<Text> {
  path(bench, selector).split('M').list()[1..].map(mark => "{mark.cut('m').0}")
}

test "stitches in the overlap are drawn again, shaded, and counted once" {
  bench = straddling()
  bench.tab.click("Print")
  expect places(bench, "#page-3 .full") == ["5 5", "365 5", "375 5", "395 5"]
  expect places(bench, "#page-4 .full") == ["375 5", "395 5", "405 5"]
  expect places(bench, "#page-4 .corners") == ["385 5", "415 5"]
  expect places(bench, "#page-4 .half") == ["539 7", "581 7"]
  expect bench.tab.count(css("#page-3 .shaded")) == 0
  expect ["x", "width"].map(name => bench.tab.attribute(css("#page-4 .shaded"), name) else "")
    == ["370", "30"]
  expect bench.text(".page-key li") == "321: 4 full, 1 half | 321: 1 full, 1 half"
  expect bench.text("tbody tr").starts_with("321 Red 5 2 ")
}

test "only counted stitches are tinted, and even black is lighter than the shading" {
  var chart = sketch("R" + ".".repeat(38) + "RR.")
  _ = chart.add_color(:dmc_310)
  chart.put(Square { x: 41, y: 0 }, Stitch { floss: :dmc_310 })
  bench = open_bench(chart)
  bench.tab.click("Print")
  expect bench.tab.attribute(css("#page-4 .shaded"), "fill") == "#a0a0a0ff"
  expect places(bench, "#page-4 .tint[fill='#f1caceff']") == ["405 5"]
  expect places(bench, "#page-4 .tint[fill='#d7d7d7ff']") == ["415 5"]
}

test "the chart draws the symbol that the key gives" {
  bench = open_bench(sketch("N" + ".".repeat(40) + "R"))
  bench.tab.click("Print")
  expect path(bench, "tbody tr:first-of-type .symbol") == Symbol.plus.outline
  expect path(bench, "#page-4 .full") == "M415 5{Symbol.plus.outline}"
}

test "a half cross has its color's symbol, and marks in the corners where its thread ends" {
  // Dark red has the third symbol, so that neither the first nor a neighbor's would pass.
  var chart = sketch("/`nD")
  chart.put(Square { x: 3, y: 0 }, Stitch { floss: dark_red, kind: :falling })
  bench = open_bench(chart)
  bench.tab.click("Print")
  for mark in [
    "M7 7{Symbol.dot.outline}M21 7{Symbol.dot.outline}",
    "M35 7{Symbol.plus.outline}",
    "M49 7{Symbol.triangle.outline}",
  ] {
    expect bench.tab.count(css("#page-3 .half[d='{mark}']")) == 1
  }

  rising = "m-5 5v-3.4l3.4 3.4zm10-10v3.4l-3.4-3.4z"   // Bottom left, and top right.
  falling = "m-5-5v3.4l3.4-3.4zm10 10v-3.4l-3.4 3.4z"  // Top left, and bottom right.
  for mark in ["M5 5{rising}M15 5{falling}", "M25 5{rising}", "M35 5{falling}"] {
    expect bench.tab.count(css("#page-3 .corners[d='{mark}']")) == 1
  }
}

test "the cover's picture slants each half cross its own way" {
  bench = open_bench(sketch("/`R"))
  bench.tab.click("Print")
  expect path(bench, ".finished path")
    == "M5 5m-3.4 3.4l6.8-6.8M15 5m-3.4-3.4l6.8 6.8M25 5m-3.4 3.4l6.8-6.8m-6.8 0l6.8 6.8"
}

test "the options change the pages, and not the total" {
  bench = straddling()
  bench.tab.click("Print")
  bench.tab.type("Overlap", "None")
  expect places(bench, "#page-4 .full") == ["405 5"]
  bench.tab.type("Squares", "Small, 50 × 60 a page")
  expect bench.text(".page-key li") == "321: 5 full, 2 half"
  expect bench.text("#page-3 text") == "10 | 20 | 30 | 40"
  expect bench.tab.count(css(".tint")) == 1
  bench.tab.click("Tint the squares")
  expect bench.tab.count(css(".tint")) == 0
  bench.tab.type("Title", "For Bea")
  expect bench.text("#page-3 header") == "For Bea Columns 1–42, rows 1 Page 3 of 3"
}

test "the browser's own Print command prints the pattern, and not the editor" {
  tab = open_tab("/")
  expect tab.is_visible("Undo")
  tab.set_printing(true)
  expect tab.count(css(".chart")) == 4 and not tab.is_visible("Undo")
}

test "the cover shows the stitches, and its map has each page's number in its place" {
  bench = straddling()
  bench.tab.click("Print")
  expect places(bench, ".finished path")
    == ["5 5", "365 5", "375 5", "385 5", "395 5", "405 5", "415 5"]
  expect bench.text(".page-map text") == "3 | 4"
  expect bench.tab.attribute(css(".page-map text", text: "3"), "x") == "200"
  expect bench.tab.attribute(css(".page-map text", text: "4"), "x") == "500"
  expect bench.text("#page-4 .subject") == "Columns 41–42, rows 1"
}

fn bounds(bench: Bench, selector: Str) -> Text {
  ["x", "y", "width", "height"]
    .map(name => bench.tab.attribute(css(selector), name) else "")
    .join(" ")
}

test "a corner page is shaded on two sides, and the arrows point to the middle" {
  bench = open_example()
  bench.tab.click("Print")
  expect bounds(bench, "#page-6 .shaded:nth-of-type(1)") == "370 470 410 30"
  expect bounds(bench, "#page-6 .shaded:nth-of-type(2)") == "370 500 30 160"
  expect path(bench, "#page-6 .middle").starts_with("M395 469")
  expect path(bench, "#page-3 .middle:last-of-type").starts_with("M9 335")
}

test "a page says that a color is only shaded just when it counts none of it" {
  bench = open_bench(sketch("N" + ".".repeat(37) + "NR/"))
  bench.tab.click("Print")
  expect bench.text("#page-3 .page-key li") == "321: 1 full | 336: 2 full"
  expect bench.text("#page-4 .page-key li") == "321: 1 half | 336: only shaded"
}

test "the pattern has the chosen hop limit, the skeins to buy, and the rows' numbers" {
  // 2,000 crosses take 26.6 m, and a skein has 8 m of six strands.
  bench = open_bench(sketch("{"R".repeat(25)} ".repeat(80)))
  bench.tab.type("Strands", "6")
  bench.tab.type("Longest hop", "7")
  bench.tab.click("Print")
  expect bench.tab.is_visible("Fasten off rather than hop more than 7 squares.")
  expect bench.text("#page-1 .summary dd").starts_with("4 skeins in 1 color | Use 6 strands,")
  expect bench.text("#page-2 tbody tr > :last-child") == "4"
  expect bench.text("#page-4 text[text-anchor=end]") == "50 | 60 | 70 | 80"
  expect bench.tab.attribute(css("#page-4 text", text: "60"), "y") == "602"
}

test "a count that's just been typed is the one that's printed" {
  bench = straddling()
  bench.tab.type("Threads per inch", "11")
  bench.tab.set_printing(true)
  expect bench.tab.is_visible("Ivory, 11 threads per inch")
}

fn is_inside(inner: BoundingBox, outer: BoundingBox) -> Bool {
  outer.x <= inner.x <= outer.x + outer.width - inner.width
    and outer.y <= inner.y <= outer.y + outer.height - inner.height
}

// Each page's tile is on the map, and holds its own number and no part of another.
fn check_tiles(tab: BrowserTab) {
  (tiles, numbers) = (tab.bounding_boxes(css(".tile")), tab.bounding_boxes(css(".page-map text")))
  map = tab.bounding_box(css(".page-map"))
  expect tiles.size == tab.count(css(".chart"))
  for i, tile in tiles {
    expect is_inside(tile, map) and is_inside(numbers[i], tile)
    expect numbers.count(number => number.overlaps(tile)) == 1
  }
}

test "the map of a narrow band has its pages' numbers whole" {
  tab = open_bench(Chart(150, 5)).tab
  tab.click("Print")
  map = tab.bounding_box(css(".page-map"))
  expect tab.bounding_boxes(css(".page-map text")).count(number => is_inside(number, map)) == 4
}

test "no number on the map is cut off or meets a line or another number, whatever the chart's shape" {
  set_time_limit(2m)

  // With large squares, 181 and 161 leave a last page of one line.
  tab = open_bench(Chart(each(181, 1), each(161, 1))).tab
  tab.click("Print")
  for scale in tab.texts(css("option", showing: "a page")) {
    tab.type("Squares", scale)
    map = tab.bounding_box(css(".page-map"))
    numbers = tab.bounding_boxes(css(".page-map text"))
    expect numbers.size == tab.count(css(".chart"))
    for i, number in numbers {
      expect is_inside(number, map)
      expect not numbers[..i].any(earlier => earlier.overlaps(number))
    }

    check_tiles(tab)
  }
}

test "the example's thin pages hold their numbers on the map" {
  tab = open_tab("/")
  tab.click("Print")
  tab.type("Squares", "Small, 50 × 60 a page")
  expect tab.texts(css(".page-map text")) == ["3", "4", "5", "6"]
  check_tiles(tab)
}

test "the map of a design that's far from the corner holds its numbers" {
  // The second has the narrowest first page that there can be, and a last page of one line.
  tab = open_bench(each(block((99, 101), (118, 119)), block((40, 91), (30, 101)))).tab
  tab.click("Print")
  tab.type("Squares", "Large, 30 × 40 a page")
  check_tiles(tab)
}

test "the printout ends with its last sheet, even while a refused number's notice shows" {
  bench = straddling()
  bench.enter("Threads per inch", "64")
  expect bench.text("#notices").starts_with("Threads per inch:")
  bench.tab.set_printing(true)
  expect bench.tab.bounding_box(css("body")).height == bench.tab.bounding_box(css(".sheets")).height
}

test "a backstitch is counted on its square's page, and shaded where that square is repeated" {
  var chart = Chart(80, 50)
  outline(edit chart, black, [(0, 5), (1, 5)])
  outline(edit chart, black, [(35, 5), (45, 5)])
  outline(edit chart, black, [(40, 10), (40, 14)])
  bench = open_bench(chart)
  bench.tab.click("Print")
  expect bench.text("#page-2 .backstitch-table tbody tr").starts_with("310 Black Beads 15 3 ")
  drawn = ["east:not(.repeated)", "south:not(.repeated)", "east.repeated", "south.repeated"]
  for (overlap, shaded) in [("3 squares", [3, 4]), ("None", [0, 0])] {
    bench.tab.type("Overlap", overlap)
    expect bench.text(".line-key li") == "310: 10 backstitches | 310: 5 backstitches"
    expect bench.tab.count(css(".page-key li")) == 0
    expect drawn.map(it => bench.lines("#page-3 .{it}")) == [6, 4, 0, 0]
    expect drawn.map(it => bench.lines("#page-4 .{it}")) == [5, 0, shaded[0], shaded[1]]
  }
}

test "backstitch round the grid's edge is all counted, and a page says if it only repeats some" {
  var chart = Chart(41, 51)
  outline(edit chart, black, [(0, 0), (41, 0), (41, 51), (0, 51), (0, 0)])
  outline(edit chart, dark_red, [(40, 49), (39, 50)])
  bench = open_bench(chart)
  bench.tab.click("Print")
  expect [3, 4, 5, 6].map(page => bench.text("#page-{page} .line-key li")) == [
    "310: 90 backstitches | 498: 1 backstitch",
    "310: 51 backstitches | 498: backstitch only shaded",
    "310: 41 backstitches | 498: backstitch only shaded",
    "310: 2 backstitches | 498: backstitch only shaded",
  ]
}

test "the cover draws backstitch in its color, and its legend has each color's line style" {
  bench = open_bench(six_lines())
  bench.tab.click("Print")
  expect path(bench, ".finished .backstitch[stroke='#c72b3bff']") == "M0 10l10 0M10 10l10 0"
  expect bench.text(".styles b") == "310 | 321 | 336 | 498 | 712 | 3799"
  expect [1, 2, 3, 4, 5, 6].map(n => bench.tab.name_of(css(".styles span:nth-of-type({n}) svg")))
    == ["Arrows line", "Beads line", "Zigzag line", "Double line", "Barred line", "Rings line"]
}

test "the key fits its sheet with the most rows that each size of type is used for" {
  set_time_limit(2m)
  (colors, styles) = each((11, 6), (16, 1), (31, 6), (36, 1), (40, 6))
  var chart = Chart(40, 6)
  for x, floss in Floss.all[..colors] {
    _ = chart.add_color(floss)
    chart.put(Square { x, y: 0 }, Stitch { floss })
    if x < styles { outline(edit chart, floss, [(0, x), (1, x)]) }
  }

  tab = open_bench(chart).tab
  tab.set_printing(true)
  expect is_inside(tab.bounding_box(css(".backstitch-table")), tab.bounding_box(css("#page-2")))
}
