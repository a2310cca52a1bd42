import test_tabs
import ../rules/floss { Floss }
import ../rules/sketches { sketch }
import ../steps { bare_bench, open_bench }

with test_tabs

test "words are stitched where they're placed, and typing them changes no tool" {
  bench = bare_bench()
  bench.tab.click("Letters")
  bench.tab.type("Words", "Leë")
  expect bench.text(".lettering-note")
    == "This takes 9 of the 79 squares across. The alphabet has no ë."
  bench.click(10, 10)
  expect bench.text(".color-key .choice") == "310 Black 22"
  expect bench.read(6, 7) == "310 Black, full cross" and bench.read(6, 6) == "bare cloth"
}

test "a motif is cut, flipped and placed twice, and Escape puts it down" {
  bench = open_bench(sketch("R/.........."))
  bench.tab.click("Copy or move")
  expect bench.tab.is_disabled("Cut")
  bench.drag((1, 0), (0, 0))
  bench.tab.click("Cut")
  bench.click(4, 0)
  bench.tab.click("Flip")
  bench.click(7, 0)
  bench.tab.press("escape")
  bench.click(10, 0)
  expect [0, 4, 6, 7, 10].map(x => bench.read(x, 0)) == [
    "bare cloth",
    "321 Red, half cross /",
    "321 Red, half cross \\",
    "321 Red, full cross",
    "bare cloth",
  ]
}

test "Copy leaves the original, and Clear unpicks just the box" {
  bench = open_bench(sketch("RRN....."))
  bench.tab.press("s")
  bench.drag((0, 0), (2, 0))
  bench.tab.click("Copy")
  bench.click(5, 0)
  bench.tab.click("Done")
  bench.drag((1, 0), (4, 0))
  bench.tab.click("Clear")
  expect bench.text(".color-key .choice") == "321 Red 2 | 336 Navy Blue 1"
}

test "a motif that needs a 41st color is refused whole, and can be placed once there's room" {
  var chart = sketch("RN......")
  for floss in Floss.all[..40] { _ = chart.add_color(floss) }
  bench = open_bench(chart)
  bench.tab.press("s")
  bench.drag((0, 0), (1, 0))
  bench.tab.click("Copy")
  bench.tab.click("Change 321")
  bench.tab.click("Replace with another color…")
  bench.tab.click("310 Black")
  bench.click(5, 0)
  expect [4, 5].map(x => bench.read(x, 0)) == ["bare cloth", "bare cloth"]
  expect bench.tab.is_visible("This motif would make more than 40 colors. Remove a color first.")

  bench.tab.click("Change 3713")
  bench.tab.click("Remove, and unpick its stitches")
  bench.click(5, 0)
  expect [4, 5].map(x => bench.read(x, 0)) == ["321 Red, full cross", "336 Navy Blue, full cross"]
}
