// The two tables, as the shopping list and as the printed key.
import test_tabs { css }
import ../rules/chart { Chart, Stitch }
import ../rules/grid { Square }
import ../rules/sketches { black, gray, outline }
import ../steps { Bench, open_bench }
import ./sheets { is_inside }

with test_tabs

// Neither the key's order, the codes as text nor the counts as text give the orders that are
// wanted.
fn four_colors() -> Bench {
  var chart = Chart(100, 4)
  for y, (floss, crosses) in [(gray, 9), (black, 100), (Floss.dmc_b5200, 20), (Floss.dmc_995, 30)] {
    _ = chart.add_color(floss)
    for x in 0..crosses { chart.put(Square { x, y }, Stitch { floss }) }
  }

  outline(edit chart, gray, [(0, 0), (2, 0)])
  outline(edit chart, black, [(0, 1), (10, 1)])
  open_bench(chart)
}

// The codes down the first table, and down the second.
fn orders(bench: Bench) -> List<Text> {
  [":not(.backstitch-table)", ".backstitch-table"].map(
    table => bench.tab.texts(css(".floss-table{table} tbody tr > :first-child")).join(" ")
  )
}

test "each table is sorted by its own headings, and the printed key by none" {
  set_time_limit(2m)
  bench = four_colors()
  bench.tab.click("Shopping list")
  expect orders(bench) == ["B5200 310 995 3799", "310 3799"]
  for (heading, order) in [
    ("Full", "3799 B5200 995 310"),
    ("Full", "310 995 B5200 3799"),
    ("DMC", "B5200 310 995 3799"),
  ] {
    bench.tab.click(css(".floss-table:not(.backstitch-table) th button", showing: heading))
    expect orders(bench) == [order, "310 3799"]
  }

  bench.tab.click(css("th button", showing: "Backstitches"))
  expect orders(bench) == ["B5200 310 995 3799", "3799 310"]
  bench.tab.click("Print")
  expect orders(bench) == ["B5200 310 995 3799", "310 3799"]
  expect bench.tab.count(css("th button")) == 0
}

test "the key fits its sheet with the most rows that each size of type is used for" {
  set_time_limit(2m)
  (colors, styles) = each((11, 6), (16, 1), (31, 6), (36, 1), (40, 6))
  var chart = Chart(40, 6)
  for x, floss in Floss.all[..colors] {
    _ = chart.add_color(floss)
    chart.put(Square { x, y: 0 }, Stitch { floss })
    if x < styles { outline(edit chart, floss, [(0, x), (1, x)]) }
  }

  tab = open_bench(chart).tab
  tab.set_printing(true)
  expect is_inside(tab.bounding_box(css(".backstitch-table")), tab.bounding_box(css("#page-2")))
}
