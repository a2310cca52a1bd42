// The counts under a page's chart.
import test_tabs
import ../rules/chart { Chart }
import ../rules/sketches { black, dark_red, outline, sketch }
import ../steps { open_bench }

with test_tabs

test "a page says that a color is only shaded just when it counts none of it" {
  bench = open_bench(sketch("N" + ".".repeat(37) + "NR/"))
  bench.tab.click("Print")
  expect bench.text("#page-3 .page-key li") == "321: 1 full | 336: 2 full"
  expect bench.text("#page-4 .page-key li") == "321: 1 half | 336: only shaded"
}

test "backstitch round the grid's edge is all counted, and a page says if it only repeats some" {
  var chart = Chart(41, 51)
  outline(edit chart, black, [(0, 0), (41, 0), (41, 51), (0, 51), (0, 0)])
  outline(edit chart, dark_red, [(40, 49), (39, 50)])
  bench = open_bench(chart)
  bench.tab.click("Print")
  expect [3, 4, 5, 6].map(page => bench.text("#page-{page} .line-key li")) == [
    "310: 90 backstitches | 498: 1 backstitch",
    "310: 51 backstitches | 498: backstitch only shaded",
    "310: 41 backstitches | 498: backstitch only shaded",
    "310: 2 backstitches | 498: backstitch only shaded",
  ]
}
