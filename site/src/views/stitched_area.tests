// The shopping list and the pattern go by what's stitched, and not by the grid.
import test_tabs { css }
import ../rules/chart { Chart, Stitch }
import ../rules/grid { Square }
import ../rules/sketches { black, block, outline }
import ../steps { Bench, open_bench, open_example }

with test_tabs

// The cover's size in squares, the design's size and the fabric's. The list has to give the same.
fn sizes(bench: Bench) -> List<Text> {
  figures = css(".summary dd", showing: " cm)")
  bench.tab.click("Shopping list")
  listed = bench.tab.texts(figures)
  bench.tab.click("Print")
  expect bench.tab.texts(figures) == listed
  [bench.text("#page-1 .subject"), listed[1], listed[0]]
}

fn chart_pages(bench: Bench) -> List<Text> { bench.tab.texts(css(".subject"))[2..] }

test "a motif on a roomy grid has its own size and fabric, and the editor still has the grid's" {
  bench = open_bench(block((36, 55), (46, 65)))
  expect bench.text(".size") == "120 × 120 squares 8.6 × 8.6 in (21.8 × 21.8 cm)"
  expect sizes(bench)
    == ["20 × 20 squares", "1.4 × 1.4 in (3.6 × 3.6 cm)", "7.4 × 7.4 in (18.9 × 18.9 cm)"]
  bench.tab.click("Shopping list")
  bench.tab.click("Copy list")
  expect bench.tab.copied()
    == "Trial\nFabric: Ivory, 14 threads per inch, 7.4 × 7.4 in (18.9 × 18.9 cm)\nDMC 310 Black: 1 skein\n"
}

test "a motif prints on one page, with the editor's numbers and heavy lines, and arrows to its middle" {
  bench = open_bench(block((36, 55), (46, 65)))
  bench.tab.click("Print")
  expect bench.tab.is_visible("Print 3 pages")
  expect chart_pages(bench) == ["Columns 36–55, rows 46–65"]
  expect bench.text(".page-key li") == "310: 400 full" and bench.tab.count(css(".shaded")) == 0
  expect bench.text(".chart text[text-anchor=middle]") == "40 | 50"
  expect bench.text(".chart text[text-anchor=end]") == "50 | 60"
  expect bench.tab.attribute(css(".chart .heavy"), "d")
    == "M400 450V650M500 450V650M350 500H550M350 600H550"
  for tip in ["M450 449l", "M349 550l"] { expect bench.tab.count(css(".middle[d^='{tip}']")) == 1 }
}

test "a row is split on heavy lines, and its place on the grid doesn't change its size" {
  for (columns, pages, counts, size) in [
    ((18, 95), "18–50 51–90 91–95", "33 40 5", "5.6 × 0.1 in (14.2 × 0.2 cm)"),
    ((41, 80), "41–80", "40", "2.9 × 0.1 in (7.3 × 0.2 cm)"),
    ((40, 79), "40–70 71–79", "31 9", "2.9 × 0.1 in (7.3 × 0.2 cm)"),
  ] {
    bench = open_bench(block(columns, (8, 8)))
    expect sizes(bench)[1] == size
    expect chart_pages(bench) == pages.words().list().map(it => "Columns {it}, rows 8")
    expect bench.tab.texts(css(".page-key li")) == counts.words().list().map(it => "310: {it} full")
    bench.tab.close()
  }
}

test "the bare pages between two far corners still print" {
  var chart = block((1, 1), (1, 1))
  chart.put(Square { x: 119, y: 119 }, Stitch { floss: black })
  bench = open_bench(chart)
  expect sizes(bench)[0] == "120 × 120 squares" and chart_pages(bench).size == 9
  expect bench.tab.count(css(".page-key li", text: "None")) == 7
}

test "an outline on the area's edges is all drawn and counted, and shaded only in the overlap" {
  var chart = Chart(120, 120)
  outline(edit chart, black, [(30, 20), (75, 20), (75, 24), (30, 24), (30, 20)])
  bench = open_bench(chart)
  bench.tab.click("Print")
  expect chart_pages(bench) == ["Columns 31–70, rows 21–24", "Columns 71–75, rows 21–24"]
  expect bench.text(".line-key li") == "310: 84 backstitches | 310: 14 backstitches"
  drawn = ["east:not(.repeated)", "south:not(.repeated)", "east.repeated", "south.repeated"]
  expect drawn.map(it => bench.lines("#page-3 .{it}")) == [80, 4, 0, 0]
  expect drawn.map(it => bench.lines("#page-4 .{it}")) == [10, 4, 6, 0]
}

test "the cover's picture has the stitched area, with two squares of cloth all round" {
  tab = open_bench(block((36, 55), (46, 55))).tab
  tab.click("Print")
  expect tab.attribute(css(".finished"), "viewBox") == "0 0 240 140"
  expect tab.attribute(css(".finished g"), "transform") == "translate(-330 -430)"
}

test "a stem of backstitch adds to the size, until it's unpicked" {
  set_time_limit(2m)
  bench = open_bench(block((21, 30), (21, 30)))
  with_stem: List<Text> = ["24 × 24 squares", "1.7 × 1.7 in (4.4 × 4.4 cm)"]
  bench.tab.click("Backstitch")
  bench.holes().drag((30, 30), (44, 44))
  expect sizes(bench)[..2] == with_stem and chart_pages(bench).size == 1
  for button in ["Design", "Unpick backstitch"] { bench.tab.click(button) }
  bench.holes().drag((30, 30), (44, 44))
  expect sizes(bench)[..2] == ["10 × 10 squares", "0.7 × 0.7 in (1.8 × 1.8 cm)"]
  for button in ["Design", "Undo"] { bench.tab.click(button) }
  expect sizes(bench)[..2] == with_stem
}

test "bare cloth goes by its whole grid" {
  bench = open_bench(Chart(60, 50))
  expect sizes(bench)[..2] == ["60 × 50 squares", "4.3 × 3.6 in (10.9 × 9.1 cm)"]
  expect chart_pages(bench).size == 2
}

test "the example has the same figures on the largest grid" {
  set_time_limit(2m)
  bench = open_example()
  (is_resized, first_page) =
    each((false, "Columns 2–40, rows 2–50"), (true, "Columns 62–100, rows 68–110"))
  if is_resized {
    bench.tab.click("Resize")
    for field in ["Squares across", "Squares down"] { bench.tab.type(field, "200") }
    bench.tab.click("Apply")
  }

  expect bench.text(".thread-total") == "34.12 m from 9 skeins"
  expect sizes(bench)
    == ["77 × 65 squares", "5.5 × 4.6 in (14.0 × 11.8 cm)", "11.5 × 10.6 in (29.2 × 27.0 cm)"]
  expect bench.tab.is_visible("Print 6 pages") and chart_pages(bench)[0] == first_page
}
