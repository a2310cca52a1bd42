// The cover's picture and its legend.
import test_tabs { css }
import ../rules/sketches { six_lines, sketch }
import ../steps { open_bench }
import ./sheets { path, places, straddling }

with test_tabs

test "the cover's picture slants each half cross its own way" {
  bench = open_bench(sketch("/`R"))
  bench.tab.click("Print")
  expect path(bench, ".finished path")
    == "M5 5m-3.4 3.4l6.8-6.8M15 5m-3.4-3.4l6.8 6.8M25 5m-3.4 3.4l6.8-6.8m-6.8 0l6.8 6.8"
}

test "the cover shows the stitches, and its map has each page's number in its place" {
  bench = straddling()
  bench.tab.click("Print")
  expect places(bench, ".finished path")
    == ["5 5", "365 5", "375 5", "385 5", "395 5", "405 5", "415 5"]
  expect bench.text(".page-map text") == "3 | 4"
  expect bench.tab.attribute(css(".page-map text", text: "3"), "x") == "200"
  expect bench.tab.attribute(css(".page-map text", text: "4"), "x") == "500"
  expect bench.text("#page-4 .subject") == "Columns 41–42, rows 1"
}

test "the cover draws backstitch in its color, and its legend has each color's line style" {
  bench = open_bench(six_lines())
  bench.tab.click("Print")
  expect path(bench, ".finished .backstitch[stroke='#c72b3bff']") == "M0 10l10 0M10 10l10 0"
  expect bench.text(".styles b") == "310 | 321 | 336 | 498 | 712 | 3799"
  expect [1, 2, 3, 4, 5, 6].map(n => bench.tab.name_of(css(".styles span:nth-of-type({n}) svg")))
    == ["Arrows line", "Beads line", "Zigzag line", "Double line", "Barred line", "Rings line"]
}
