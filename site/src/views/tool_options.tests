import test_tabs
import ../rules/sketches { sketch }
import ../steps { bare_bench, open_bench }

with test_tabs

test "words are stitched where they're placed, and typing them changes no tool" {
  bench = bare_bench()
  bench.tab.click("Letters")
  bench.tab.type("Words", "Leë")
  expect bench.text(".lettering-note")
    == "This takes 9 of the 79 squares across. The alphabet has no ë."
  bench.click(10, 10)
  expect bench.text(".color-key .choice") == "310 Black 22"
  expect bench.read(6, 7) == "310 Black, full cross" and bench.read(6, 6) == "bare cloth"
}

test "a motif is cut, flipped and placed twice, and Escape puts it down" {
  bench = open_bench(sketch("R/.........."))
  bench.tab.click("Copy or move")
  expect bench.tab.is_disabled("Cut")
  bench.drag((1, 0), (0, 0))
  bench.tab.click("Cut")
  bench.click(4, 0)
  bench.tab.click("Flip")
  bench.click(7, 0)
  bench.tab.press("escape")
  bench.click(10, 0)
  expect [0, 4, 6, 7, 10].map(x => bench.read(x, 0)) == [
    "bare cloth",
    "321 Red, half cross /",
    "321 Red, half cross \\",
    "321 Red, full cross",
    "bare cloth",
  ]
}

test "Copy leaves the original, and Clear unpicks just the box" {
  bench = open_bench(sketch("RRN....."))
  bench.tab.press("s")
  bench.drag((0, 0), (2, 0))
  bench.tab.click("Copy")
  bench.click(5, 0)
  bench.tab.click("Done")
  bench.drag((1, 0), (4, 0))
  bench.tab.click("Clear")
  expect bench.text(".color-key .choice") == "321 Red 2 | 336 Navy Blue 1"
}
