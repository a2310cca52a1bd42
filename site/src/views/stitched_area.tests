// The shopping list and the pattern go by what's stitched, and not by the grid.
import test_tabs { css, open_tab }
import ../rules/chart { Chart }
import ../rules/sketches { block }
import ../steps { Bench, open_bench }

with test_tabs

// The cover's size in squares, the design's size and the fabric's. The list has to give the same.
fn sizes(bench: Bench) -> List<Text> {
  figures = css(".summary dd", showing: " cm)")
  bench.tab.click("Shopping list")
  listed = bench.tab.texts(figures)
  bench.tab.click("Print")
  expect bench.tab.texts(figures) == listed
  [bench.text("#page-1 .subject"), listed[1], listed[0]]
}

test "a motif on a roomy grid has its own size and fabric, and the editor still has the grid's" {
  bench = open_bench(block((36, 55), (46, 65)))
  expect bench.text(".size") == "120 × 120 squares 8.6 × 8.6 in (21.8 × 21.8 cm)"
  expect sizes(bench)
    == ["20 × 20 squares", "1.4 × 1.4 in (3.6 × 3.6 cm)", "7.4 × 7.4 in (18.9 × 18.9 cm)"]
  bench.tab.click("Shopping list")
  bench.tab.click("Copy list")
  expect bench.tab.copied()
    == "Trial\nFabric: Ivory, 14 threads per inch, 7.4 × 7.4 in (18.9 × 18.9 cm)\nDMC 310 Black: 1 skein\n"
}

test "the cover's picture has the stitched area, with two squares of cloth all round" {
  tab = open_bench(block((36, 55), (46, 55))).tab
  tab.click("Print")
  expect tab.attribute(css(".finished"), "viewBox") == "0 0 240 140"
  expect tab.attribute(css(".finished g"), "transform") == "translate(-330 -430)"
}

test "a stem of backstitch adds to the size, until it's unpicked" {
  set_time_limit(2m)
  bench = open_bench(block((21, 30), (21, 30)))
  with_stem: List<Text> = ["24 × 24 squares", "1.7 × 1.7 in (4.4 × 4.4 cm)"]
  bench.tab.click("Backstitch")
  bench.drag_holes((30, 30), (44, 44))
  expect sizes(bench)[..2] == with_stem
  for button in ["Design", "Unpick backstitch"] { bench.tab.click(button) }
  bench.drag_holes((30, 30), (44, 44))
  expect sizes(bench)[..2] == ["10 × 10 squares", "0.7 × 0.7 in (1.8 × 1.8 cm)"]
  for button in ["Design", "Undo"] { bench.tab.click(button) }
  expect sizes(bench)[..2] == with_stem
}

test "bare cloth goes by its whole grid" {
  bench = open_bench(Chart(60, 50))
  expect sizes(bench)[..2] == ["60 × 50 squares", "4.3 × 3.6 in (10.9 × 9.1 cm)"]
}

test "the example has the same figures on the largest grid" {
  set_time_limit(2m)
  bench = Bench { tab: open_tab("/") }
  if each(false, true) {
    bench.tab.click("Resize")
    for field in ["Squares across", "Squares down"] { bench.tab.type(field, "200") }
    bench.tab.click("Apply")
  }

  expect bench.text(".thread-total") == "34.12 m from 9 skeins"
  expect sizes(bench)
    == ["77 × 65 squares", "5.5 × 4.6 in (14.0 × 11.8 cm)", "11.5 × 10.6 in (29.2 × 27.0 cm)"]
}
