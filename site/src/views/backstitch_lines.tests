// The backstitch on a printed page.
import test_tabs { css }
import ../rules/chart { Chart }
import ../rules/sketches { black, outline }
import ../steps { open_bench }

with test_tabs

test "a backstitch is counted on its square's page, and shaded where that square is repeated" {
  var chart = Chart(80, 50)
  outline(edit chart, black, [(0, 5), (1, 5)])
  outline(edit chart, black, [(35, 5), (45, 5)])
  outline(edit chart, black, [(40, 10), (40, 14)])
  bench = open_bench(chart)
  bench.tab.click("Print")
  expect bench.text("#page-2 .backstitch-table tbody tr").starts_with("310 Black Beads 15 3 ")
  drawn = ["east:not(.repeated)", "south:not(.repeated)", "east.repeated", "south.repeated"]
  for (overlap, shaded) in [("3 squares", [3, 4]), ("None", [0, 0])] {
    bench.tab.type("Overlap", overlap)
    expect bench.text(".line-key li") == "310: 10 backstitches | 310: 5 backstitches"
    expect bench.tab.count(css(".page-key li")) == 0
    expect drawn.map(it => bench.lines("#page-3 .{it}")) == [6, 4, 0, 0]
    expect drawn.map(it => bench.lines("#page-4 .{it}")) == [5, 0, shaded[0], shaded[1]]
  }
}
