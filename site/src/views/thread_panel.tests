import test_tabs
import ../rules/sketches { outline, red, sketch }
import ../steps { Bench, backstitch_bench, bare_bench, cloth, open_bench }

with test_tabs

// Two rows of 20 crosses with 5 bare squares between them, where a square is 2.54 mm.
fn two_bars() -> Bench {
  bench = bare_bench()
  bench.enter("Threads per inch", "10")
  bench.drag((0, 5), (19, 5))
  bench.drag((25, 5), (44, 5))
  bench
}

test "the figures match a sum by hand, and follow the hop limit" {
  bench = two_bars()

  // The crosses are 40 × 9.72 mm, the hops 38 × 3.59 mm, and the tails 4 × 40 mm.
  expect bench.text(".breakdown dd") == "0.39 m | 0.14 m | 0.16 m | 0.10 m"
  expect bench.text(".thread-total") == "0.79 m from 1 skein"
  expect bench.text(".run-count") == "That makes 2 runs to start and fasten off."
  bench.tab.type("Longest hop", "5")
  bench.enter("Spare (%)", "0")
  expect bench.text(".breakdown dd") == "0.39 m | 0.15 m | 0.16 m | 0.00 m"
  expect bench.text(".run-count") == "That makes 1 run to start and fasten off."
  expect bench.text(".reading .muted") == "5 squares, 12.7 mm"
}

test "the hop over a gap is only drawn once the limit allows it" {
  bench = two_bars()
  bench.tab.click("Travel")
  (x, y) = bench.place_of(22, 5)
  top_edge = (y + bench.place_of(22, 4).1) / 2.0
  bottom_edge = (y + bench.place_of(22, 6).1) / 2.0
  expect bench.tab.color_at(cloth(), x, bottom_edge).r > 200
  bench.tab.type("Longest hop", "5")
  expect bench.tab.color_at(cloth(), x, bottom_edge).r < 100
  expect bench.tab.color_at(cloth(), x, top_edge).r > 200
  expect bench.text(".caption b") == "310 Black: 1 run, longest hop 5.0 squares"
}

test "sliding the limit is one step to undo" {
  bench = two_bars()
  for limit in ["5", "6", "7"] { bench.tab.type("Longest hop", limit) }
  bench.tab.click("Undo")
  expect bench.tab.value("Longest hop") == "4"
  expect bench.read(30, 5) == "310 Black, full cross"
}

test "a count that makes no sense is refused, and linen over two is half as fine" {
  bench = two_bars()
  for wrong in ["0", "", "-14", "1000"] {
    bench.enter("Threads per inch", wrong)
    expect bench.text(".thread-total") == "0.79 m from 1 skein"
  }

  bench.enter("Threads per inch", "20")
  expect bench.text(".thread-total") == "0.49 m from 1 skein"
  bench.tab.type("Stitch over", "2 (linen)")
  expect bench.text(".thread-total") == "0.79 m from 1 skein"
}

test "typing a count is one step to undo, and a wrong one doesn't leave its first digit" {
  bench = two_bars()
  bench.enter("Threads per inch", "60")
  bench.tab.click("Undo")
  expect bench.tab.value("Threads per inch") == "10"
  bench.tab.type("Threads per inch", "64")
  expect bench.text(".thread-total") == "0.79 m from 1 skein"
  expect bench.tab.value("Threads per inch") == "64"
  bench.tab.press("tab")
  expect bench.tab.value("Threads per inch") == "10"
  expect bench.text("#notices").starts_with("Threads per inch:")
}

test "a refused number adds no step to undo, and leaves what can be redone" {
  (field, refused) = each(("Threads per inch", "64"), ("Spare (%)", "150"))
  bench = bare_bench()
  bench.click(3, 4)
  bench.tab.click("Undo")
  bench.enter(field, refused)
  expect bench.tab.is_disabled("Undo")
  bench.tab.click("Redo")
  expect bench.read(3, 4) == "310 Black, full cross"
  expect bench.tab.value("Threads per inch") == "14" and bench.tab.value("Spare (%)") == "15"
}

test "a refused count leaves the one that it was typed over, even with no Enter between them" {
  bench = two_bars()
  bench.tab.type("Threads per inch", "20")
  bench.enter("Threads per inch", "64")
  expect bench.text(".thread-total") == "0.49 m from 1 skein"
}

test "the panel and Travel allow for backstitch, and for the hop between two lines of it" {
  bench = backstitch_bench()
  bench.holes().drag((0, 5), (14, 5))
  bench.holes().drag((18, 5), (32, 5))
  expect bench.text(".thread-total") == "0.28 m from 1 skein"
  expect bench.text(".breakdown div")
    == "Crosses 0.00 m | Backstitch 0.15 m | Hops 0.01 m | Tails 0.08 m | Spare 0.04 m"
  bench.tab.click("Travel")
  (gap, line) = (bench.holes().place_of(16, 5), bench.holes().place_of(7, 5))
  expect bench.text(".caption b") == "310 Black: 1 run, longest hop 4.0 squares"
  expect bench.tab.color_at(cloth(), gap.0, gap.1).r < 100

  bench.tab.type("Longest hop", "3")
  expect bench.text(".thread-total") == "0.36 m from 1 skein"
  expect bench.text(".run-count") == "That makes 2 runs to start and fasten off."
  expect bench.text(".caption b") == "310 Black: 2 runs, longest hop 0.0 squares"
  expect bench.tab.color_at(cloth(), gap.0, gap.1).r > 150
  expect bench.tab.color_at(cloth(), line.0, line.1).r < 100
}

test "a tie goes to the left, so a design's mirror image can take another run" {
  (second_row, runs) = each(("....K...K...K", "1 run"), ("K...K...K....", "2 runs"))
  bench = open_bench(sketch("......K...... {second_row} ............."))
  expect bench.text(".run-count") == "That makes {runs} to start and fasten off."
}

test "the panel and Travel add a color's crosses to its backstitch, and the list keeps them apart" {
  var chart = sketch("RRRRRRRRRR..RRRRRRRRRR........" + " {".".repeat(30)}".repeat(9))
  for (from, to) in [(0, 10), (13, 20), (25, 30)] { outline(edit chart, red, [(from, 5), (to, 5)]) }
  bench = open_bench(chart)
  expect bench.text(".thread-total") == "0.64 m from 1 skein"
  expect bench.text(".breakdown div")
    == "Crosses 0.14 m | Backstitch 0.12 m | Hops 0.06 m | Tails 0.24 m | Spare 0.08 m"
  expect bench.text(".run-count") == "That makes 3 runs to start and fasten off."
  bench.tab.click("Travel")
  expect bench.text(".caption b") == "321 Red: 3 runs, longest hop 3.0 squares"
  bench.tab.click("Shopping list")
  expect bench.text("thead tr")
    == "DMC Color Full Half Runs In hops For crosses Skeins | "
      + "DMC Color Line style Backstitches Runs In hops For backstitch"
  expect bench.text("tbody tr")
    == "321 Red 20 0 1 0.05 m 0.31 m 1 | 321 Red Beads 22 2 0.01 m 0.33 m"
}
