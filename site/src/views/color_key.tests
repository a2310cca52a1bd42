import test_tabs { BrowserTab, css, open_tab }
import ../rules/backstitch { Backstitch }
import ../rules/chart { Chart, Stitch }
import ../rules/grid { Hole }
import ../rules/links { Link }
import ../steps { open_bench, open_example }

with test_tabs

fn rows(tab: BrowserTab) -> List<Text> { tab.texts(css(".color-key .choice")) }

test "a color is found by its number, and its count follows the stitches" {
  bench = open_example()
  bench.tab.click("Add color")
  bench.tab.type("Search by DMC number or name", "310")
  bench.tab.press("enter")
  expect rows(bench.tab).last() == "310 Black 0"
  bench.drag((9, 9), (13, 9))
  bench.drag((11, 9), (11, 11))
  expect rows(bench.tab).last() == "310 Black 7"
}

test "a color is replaced all through the chart" {
  bench = open_example()
  bench.tab.click("Change 433")
  bench.tab.click("Replace with another color…")
  bench.tab.click("336 Navy Blue")
  expect bench.read(39, 42) == "336 Navy Blue, full cross"
  expect rows(bench.tab).size == 9
}

test "with every color removed there's nothing to stitch with, until Undo" {
  set_time_limit(120s)
  bench = open_example()
  for row in rows(bench.tab) {
    bench.tab.click("Change {row.cut(' ').0}")
    bench.tab.click("Remove, and unpick its stitches")
  }

  bench.click(9, 9)
  expect bench.read(9, 9) == "bare cloth" and bench.read(39, 42) == "bare cloth"
  expect bench.tab.is_visible("Add a color to start stitching.")
  bench.tab.click("Undo")
  bench.click(9, 9)
  expect bench.read(9, 9).ends_with("full cross")
}

test "a whole number is preferred to a longer one that contains it" {
  tab = open_tab("/")
  tab.click("Add color")
  tab.type("Search by DMC number or name", "368")
  tab.press("enter")
  expect rows(tab).last() == "368 Light Pistachio Green 0"
}

test "a 41st color is refused, with the reason" {
  var chart = Chart(5, 5)
  for floss in Floss.all[..40] { _ = chart.add_color(floss) }
  tab = open_bench(chart).tab
  tab.click("Add color")
  tab.click("310 Black")
  expect tab.is_visible("All 40 symbols are in use. Remove a color first.") and rows(tab).size == 40
}

// One color has this many crosses and backstitches, in rows of 100.
fn outlined(crosses: Int, backstitches: Int) -> Chart {
  var chart = Chart(100, 120)
  _ = chart.add_color(:dmc_3347)
  for i in 0..crosses { chart.put(chart.square_of(i), Stitch { floss: :dmc_3347 }) }
  expect chart.lay(List.filled_by(backstitches, i => Backstitch {
    link: Link { start: Hole { x: i % 100, y: i / 100 }, heading: :east },
    floss: :dmc_3347,
  })) is none

  chart
}

test "a color's count of backstitches is on one line, and clear of its count of crosses" {
  set_time_limit(2m)
  (crosses, backstitches) = each((650, 430), (10_000, 10_000))
  tab = open_bench(outlined(crosses, backstitches)).tab
  tab.resize(1280, 800)
  (line, row) = (tab.bounding_box(css(".backstitches")), tab.bounding_box(css(".choice")))
  expect line.height < 1.5 * tab.bounding_box(css(".choice b")).height
  expect line.x + line.width <= row.x + row.width and not tab.overflows_horizontally(css(".choice"))
  expect not line.overlaps(tab.bounding_box(css(".choice .number")))
}
