import test_tabs
import ../rules/design_file
import ../rules/floss { Floss }
import ../rules/sketches { drawn, sketch }
import ../steps { Bench, bare_bench, open_bench }

with test_tabs

test "words are stitched where they're placed, and typing them changes no tool" {
  bench = bare_bench()
  bench.tab.click("Letters")
  bench.tab.type("Words", "Leë")
  expect bench.text(".lettering-note")
    == "This takes 9 of the 79 squares across. The alphabet has no ë."
  bench.click(10, 10)
  expect bench.text(".color-key .choice") == "310 Black 22"
  expect bench.read(6, 7) == "310 Black, full cross" and bench.read(6, 6) == "bare cloth"
}

test "a motif is cut, flipped and placed twice, and Escape puts it down" {
  bench = open_bench(sketch("R/.........."))
  bench.tab.click("Copy or move")
  expect bench.tab.is_disabled("Cut")
  bench.drag((1, 0), (0, 0))
  bench.tab.click("Cut")
  bench.click(4, 0)
  bench.tab.click("Flip")
  bench.click(7, 0)
  bench.tab.press("escape")
  bench.click(10, 0)
  expect [0, 4, 6, 7, 10].map(x => bench.read(x, 0)) == [
    "bare cloth",
    "321 Red, half cross /",
    "321 Red, half cross \\",
    "321 Red, full cross",
    "bare cloth",
  ]
}

test "Copy leaves the original, and Clear unpicks just the box" {
  bench = open_bench(sketch("RRN....."))
  bench.tab.press("s")
  bench.drag((0, 0), (2, 0))
  bench.tab.click("Copy")
  bench.click(5, 0)
  bench.tab.click("Done")
  bench.drag((1, 0), (4, 0))
  bench.tab.click("Clear")
  expect bench.text(".color-key .choice") == "321 Red 2 | 336 Navy Blue 1"
}

test "a motif that needs a 41st color is refused whole, and can be placed once there's room" {
  var chart = sketch("RN......")
  for floss in Floss.all[..40] { _ = chart.add_color(floss) }
  bench = open_bench(chart)
  bench.tab.press("s")
  bench.drag((0, 0), (1, 0))
  bench.tab.click("Copy")
  bench.tab.click("Change 321")
  bench.tab.click("Replace with another color…")
  bench.tab.click("310 Black")
  bench.click(5, 0)
  expect [4, 5].map(x => bench.read(x, 0)) == ["bare cloth", "bare cloth"]
  expect bench.tab.is_visible("This motif would make more than 40 colors. Remove a color first.")

  bench.tab.click("Change 3713")
  bench.tab.click("Remove, and unpick its stitches")
  bench.click(5, 0)
  expect [4, 5].map(x => bench.read(x, 0)) == ["321 Red, full cross", "336 Navy Blue, full cross"]
}

// The rows of the design that the browser has saved, as `sketch` would read them.
fn saved_rows(bench: Bench) -> List<Text> {
  text = bench.tab.stored(:unsent, "design") else panic("nothing is saved")
  saved = design_file.parse(text)?.design() else panic("what's saved is damaged")
  drawn(saved.chart).words().list().map(row => "{row}")
}

// The rows of 20 × 20 squares, with red crosses from the first column to the second in some rows.
// These count from 1.
fn red_rows(stretches: [(Int, Int, Int)]) -> List<Text> {
  var rows = List.filled(20, ".".repeat(20))
  for (row, first, last) in stretches {
    rows[row - 1] = ".".repeat(first - 1) + "R".repeat(last - first + 1) + ".".repeat(20 - last)
  }

  rows
}

test "Escape drops a cut motif, and one that's placed is centered and loses what hangs over" {
  set_time_limit(2m)
  original = red_rows([(1, 1, 4), (2, 1, 4)])
  bench = open_bench(sketch(original.join(" ")))
  bench.tab.click("Copy or move")
  bench.drag((0, 0), (3, 1))
  bench.tab.click("Cut")
  bench.tab.press("escape")
  bench.click(9, 9)
  expect saved_rows(bench) == red_rows([])
  bench.tab.click("Undo")
  expect saved_rows(bench) == original

  bench.drag((0, 0), (3, 1))
  bench.tab.click("Cut")
  bench.click(9, 9)
  expect saved_rows(bench) == red_rows([(9, 8, 11), (10, 8, 11)])
  bench.click(0, 0)
  expect saved_rows(bench) == red_rows([(1, 1, 2), (9, 8, 11), (10, 8, 11)])
}
