// Drawing and editing backstitch on the page.
import test_tabs { css }
import ../rules/sketches { black, outline, red, six_lines, sketch }
import ../steps { backstitch_bench, cloth, open_bench }

with test_tabs

test "a drag is laid, recolored, undone and unpicked, and a crooked one is straightened" {
  bench = backstitch_bench()
  bench.holes().drag((2, 2), (16, 2))
  expect bench.backstitch_counts() == "14 backstitches"
  bench.choose("321")
  bench.holes().drag((16, 2), (9, 2))
  expect bench.backstitch_counts() == "7 backstitches | 7 backstitches"
  bench.tab.click("Undo")
  expect bench.text(".color-key .choice") == "310 Black 14 backstitches 0 | 321 Red 0"
  bench.tab.click("Unpick backstitch")
  bench.holes().drag((2, 2), (5, 2))
  expect bench.backstitch_counts() == "11 backstitches"

  // Choosing a color takes up the backstitch needle again.
  bench.choose("310")
  bench.holes().drag((2, 5), (12, 6))
  expect bench.backstitch_counts() == "21 backstitches"
  expect bench.holes().read(12, 5) == "backstitch in 310 Black"
    and bench.holes().read(12, 6) == "no backstitch"
}

test "a line shows while it's dragged, and Escape drops it" {
  bench = backstitch_bench(4, 4)
  bench.holes().point(0, 0)
  bench.tab.pointer_down()
  bench.holes().point(3, 3)
  expect bench.color_at(1, 1) == (0, 0, 0) and bench.tab.is_disabled("Undo")
  bench.tab.press("escape")
  bench.tab.pointer_up()
  expect bench.color_at(1, 1) == (0xf7, 0xf0, 0xdf) and bench.tab.is_disabled("Undo")
}

test "the keyboard reaches the last holes, and a line goes on as it began through another tool's key" {
  bench = backstitch_bench(4, 4)
  for key in ["right", "down"] {
    for _ in 0..3 { bench.tab.press_in(cloth(), key) }
  }

  expect bench.text(".readout") == "Hole (4, 4): no backstitch"
  bench.tab.key_down("space")
  for key in ["left", "up", "b", "left", "up"] { bench.tab.press(key) }
  bench.tab.key_up("space")
  expect bench.text(".color-key .choice") == "310 Black 2 backstitches 0 | 321 Red 0"
  bench.tab.press("u")
  bench.tab.key_down("space")
  for key in ["right", "down"] { bench.tab.press(key) }
  bench.tab.key_up("space")
  expect bench.holes().read(2, 2) == "no backstitch"
    and bench.holes().read(4, 4) == "backstitch in 310 Black"
}

test "a finger lays and unpicks backstitch, under the mirror" {
  bench = backstitch_bench(10, 10)
  bench.tab.click("Mirror left and right")
  for (tool, from, to, counts) in [
    ("Backstitch", (0, 0), (3, 3), "6 backstitches"),
    ("Unpick backstitch", (10, 0), (9, 1), "4 backstitches"),
  ] {
    bench.tab.click(tool)
    (start, end) = (bench.holes().place_of(from.0, from.1), bench.holes().place_of(to.0, to.1))
    bench.tab.finger_down(cloth(), start.0, start.1)
    bench.tab.finger_move(cloth(), end.0, end.1)
    bench.tab.finger_up()
    expect bench.backstitch_counts() == counts
  }
}

test "each unpicking tool leaves the other kind of stitch, and Fill goes under backstitch" {
  var chart = sketch("RRR")
  outline(edit chart, black, [(1, 0), (1, 1), (2, 0)])
  bench = open_bench(chart)
  bench.tab.click("Unpick")
  bench.drag((0, 0), (2, 0))
  expect bench.text(".color-key .choice") == "321 Red 0 | 310 Black 2 backstitches 0"
  bench.tab.click("Fill")
  bench.click(0, 0)
  bench.tab.click("Unpick backstitch")
  bench.holes().drag((1, 1), (2, 0))
  expect bench.text(".color-key .choice") == "321 Red 3 | 310 Black 1 backstitch 0"

  // Someone who chooses a kind of cross wants the brush again.
  bench.tab.click("Half cross /")
  bench.click(0, 0)
  expect bench.read(0, 0) == "321 Red, half cross /"
}

test "a drag in a seventh color is refused with the reason, and leaves Undo and Redo alone" {
  var chart = six_lines()
  _ = chart.add_color(:dmc_699)
  bench = open_bench(chart)
  for button in ["Sky cloth", "Undo", "Backstitch"] { bench.tab.click(button) }
  saved = bench.tab.stored(:unsent, "design")
  bench.choose("699")
  bench.holes().drag((4, 8), (9, 8))
  expect bench.tab.is_visible(
    "This line would leave more than 6 colors with backstitch, and each needs its own line style. Unpick one color's backstitch first."
  )
  expect bench.tab.stored(:unsent, "design") == saved
  expect bench.tab.is_disabled("Undo") and bench.tab.is_enabled("Redo")

  bench.tab.click("Unpick backstitch")
  bench.holes().drag((0, 1), (2, 1))
  bench.choose("699")
  bench.holes().drag((4, 8), (9, 8))
  expect bench.backstitch_counts() == "2 backstitches | ".repeat(5) + "5 backstitches"
}

test "removing a color says how much backstitch went with it" {
  bench = open_bench(six_lines())
  bench.tab.click("Change 321")
  bench.tab.click("Remove, and unpick its stitches")
  expect bench.tab.is_visible("Unpicked 2 backstitches of 321 Red.")
}

test "mirrored lines are copied from a box and its edge, and resizing counts those that it cuts off" {
  bench = backstitch_bench(10, 10)
  bench.tab.click("Mirror left and right")
  bench.holes().drag((0, 0), (3, 3))
  expect [bench.holes().read(10, 0), bench.holes().read(7, 3)] == ["backstitch in 310 Black"; 2]
  bench.holes().drag((5, 0), (5, 4))
  expect bench.backstitch_counts() == "10 backstitches"

  bench.tab.click("Copy or move")
  bench.drag((0, 0), (4, 3))
  bench.tab.click("Copy")
  bench.click(4, 7)
  expect bench.backstitch_counts() == "17 backstitches"
  expect bench.tab.attribute(css(".ghost-motif .backstitch"), "d")?.starts_with("M20 50l10 10")
    == true
  bench.tab.click("Undo")

  bench.tab.click("Resize")
  bench.tab.type("Squares across", "8")
  bench.tab.click("Keep the design centered")
  expect bench.tab.is_visible("This cuts off 2 backstitches.")
  bench.tab.click("Apply")
  expect bench.backstitch_counts() == "8 backstitches"
}

test "Cut and Clear unpick a box's backstitch in one step, and resizing warns of both kinds" {
  var chart = sketch("R..R")
  outline(edit chart, red, [(0, 1), (0, 0), (4, 0)])
  bench = open_bench(chart)
  bench.tab.click("Copy or move")
  for button in ["Clear", "Cut"] {
    bench.drag((0, 0), (1, 0))
    bench.tab.click(button)
    expect bench.text(".color-key .choice") == "321 Red 2 backstitches 1"
    bench.tab.click("Undo")
  }

  bench.tab.click("Resize")
  bench.tab.type("Squares across", "2")
  expect bench.tab.is_visible("This cuts off 2 stitches and 3 backstitches.")
}
