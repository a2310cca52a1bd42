import test_tabs { css, open_tab }
import ../rules/chart { Chart }
import ../rules/sketches { black, outline, sketch }
import ../state/tools { Tool }
import ../steps { Bench, bare_bench, cloth, open_bench, open_example }

with test_tabs

const red_cross = "347 Very Dark Salmon, full cross"
const bare = "bare cloth"

test "a drag is stitched without gaps, and undone as one step" {
  bench = open_example()
  bench.drag((9, 9), (13, 9))
  expect [8, 9, 11, 13, 14].map(x => bench.read(x, 9))
    == [bare, red_cross, red_cross, red_cross, bare]
  expect bench.color_at(11, 9).1 < 90
  bench.tab.click("Undo")
  expect bench.read(9, 9) == bare and bench.tab.is_disabled("Undo")
  bench.tab.press("ctrl+shift+z")
  expect bench.read(9, 9) == red_cross
}

test "a mirrored half cross slants the other way, and both can be unpicked" {
  bench = open_example()
  bench.tab.click("Half cross /")
  bench.tab.click("Mirror left and right")
  bench.click(9, 9)
  expect bench.read(9, 9) == "347 Very Dark Salmon, half cross /"
  expect bench.read(69, 9) == "347 Very Dark Salmon, half cross \\"
  bench.tab.press("e")
  bench.click(69, 9)
  expect bench.read(9, 9) == bare
}

test "a color that's picked up is stitched with" {
  bench = open_example()
  bench.tab.click("Pick up color")
  bench.click(39, 42)
  bench.click(9, 9)
  expect bench.read(9, 9) == "433 Medium Brown, full cross"
}

test "Escape drops a stroke, and a stroke that changes nothing isn't a step" {
  bench = open_example()
  bench.point(9, 9)
  bench.tab.pointer_down()
  bench.point(12, 9)
  expect bench.color_at(11, 9).1 < 90
  bench.tab.press("escape")
  bench.point(14, 9)
  bench.tab.pointer_up()
  bench.click(38, 24)
  expect bench.read(11, 9) == bare and bench.tab.is_disabled("Undo")
}

test "a pinch zooms and an interrupted touch is dropped, without stitching" {
  tab = open_tab("/")
  tab.finger_down(cloth(), 300.0, 300.0)
  tab.finger_down(cloth(), 340.0, 300.0, finger: 2)
  tab.finger_move(cloth(), 440.0, 300.0, finger: 2)
  tab.finger_up(finger: 2)
  tab.finger_move(cloth(), 250.0, 250.0)
  tab.finger_up()
  tab.finger_down(cloth(), 300.0, 400.0)
  tab.cancel_touch()
  expect tab.is_enabled("Zoom out") and tab.is_disabled("Undo")
}

test "the keyboard can stitch, starting from the middle" {
  bench = open_example()
  bench.tab.press_in(cloth(), "down")
  bench.tab.key_down("space")
  bench.tab.press("right")
  bench.tab.key_up("space")
  expect [39, 40, 41].map(x => bench.read(x, 34))
    == [red_cross, red_cross, "437 Light Tan, full cross"]
}

test "a stroke that's interrupted by printing doesn't follow the pointer afterward" {
  bench = open_example()
  bench.point(9, 9)
  bench.tab.pointer_down()
  bench.tab.set_printing(true)
  bench.tab.set_printing(false)
  bench.tab.pointer_up()
  bench.tab.click("Design")
  bench.point(13, 9)
  expect bench.color_at(11, 9) == (0xf7, 0xf0, 0xdf)
}

test "the page says when squares are too small for their symbols" {
  bench = open_bench(Chart(200, 200))
  bench.tab.click("Symbols")
  expect bench.text(".readout") == "Zoom in to see the symbols."
  bench.tab.click("Zoom in")
  expect bench.text(".readout") == "Click or drag on the cloth to stitch."
}

test "after zooming and panning, a click stitches the square under it" {
  bench = bare_bench()
  (x, y) = bench.place_of(39, 33)
  bench.tab.click("Zoom in")
  bench.tab.click("Pan")

  // Squares are now twice as wide, so this drags the cloth by five of them.
  bench.drag((39, 33), (49, 33))
  bench.tab.click("Stitch")
  bench.click(39, 33)
  expect bench.tab.color_at(cloth(), x, y).r < 60
  bench.tab.click("Show all")
  expect bench.read(34, 33) == "310 Black, full cross"
}

// The amount of green at some pixels from the middle of a square, which is 40 pixels wide.
fn green_near(bench: Bench, x: Int, across: F64, down: F64) -> Int {
  (middle_x, middle_y) = bench.place_of(x, 0)
  bench.tab.color_at(cloth(), middle_x + across, middle_y + down).g
}

test "half crosses are drawn with their slant, as thread and as symbols" {
  bench = open_bench(sketch("R/`N"))
  expect [0, 1, 2].map(x => green_near(bench, x, 12.0, -12.0) < 100) == [true, true, false]
  expect [0, 1, 2].map(x => green_near(bench, x, 12.0, 12.0) < 100) == [true, false, true]
  bench.tab.click("Symbols")
  expect [0, 1, 2].map(x => green_near(bench, x, 17.0, -17.0)) == [0x2b, 0xff, 0x2b]

  // Red has a dot, and navy has a plus.
  expect [0, 3].map(x => green_near(bench, x, 0.0, 0.0)) == [0xff, 0xff]
  expect [0, 3].map(x => green_near(bench, x, 6.0, 6.0)) == [0xff, 0x3b]
}

test "the mirrors' lines go through the middle" {
  tab = open_tab("/")
  tab.click("Mirror left and right")
  expect tab.attribute(css(".dashed"), "d") == "M39.5 0V67"
  tab.click("Mirror left and right")
  tab.click("Mirror top and bottom")
  expect tab.attribute(css(".dashed"), "d") == "M0 33.5H79"
}

test "a stroke isn't lost if the next tool's key is pressed just before letting go" {
  bench = bare_bench()
  bench.point(3, 3)
  bench.tab.pointer_down()
  bench.point(22, 3)
  bench.tab.press("e")
  bench.tab.pointer_up()
  expect bench.text(".color-key .choice") == "310 Black 20"
  bench.click(3, 3)
  expect bench.text(".color-key .choice") == "310 Black 19"
}

test "a stroke goes on as it began, through any key that doesn't cancel or undo" {
  set_time_limit(2m)
  bench = bare_bench()
  keys: List<Text> = ["space", "enter", "shift", "1", "2", "3"]
  for y, key in keys + Tool.all.map(tool => "{tool.shortcut}") {
    for reset in ["b", "1"] { bench.tab.press(reset) }
    bench.point(0, y)
    bench.tab.pointer_down()
    bench.point(4, y)
    bench.tab.press(key)
    bench.point(9, y)
    bench.tab.pointer_up()
    expect "{key}: {bench.text(".color-key .number")}" == "{key}: {10 * (y + 1)}"
  }
}

test "a click doesn't lose a stroke that the keyboard is drawing" {
  bench = bare_bench()
  bench.point(3, 3)
  bench.tab.focus(cloth())
  bench.tab.key_down("space")
  for _ in 0..2 { bench.tab.press("right") }
  bench.click(3, 3)
  bench.tab.key_up("space")
  expect bench.text(".color-key .choice") == "310 Black 3"
}

// The tool and the kind of cross that are chosen, and then the color.
fn in_hand(bench: Bench) -> List<Text> {
  tools: List<Text> = ["Stitch", "Pick up color", "Full cross", "Half cross /", "Half cross \\"]
  tools.filter(name => bench.tab.attribute(name, "aria-pressed") == "true")
    + bench.tab.texts(css(".choice[aria-pressed=true] b"))
}

test "Pick up color passes over backstitch, and takes a cross's kind with its color" {
  var chart = sketch("`...")
  outline(edit chart, :dmc_699, [(1, 0), (2, 1)])
  _ = chart.add_color(black)
  bench = open_bench(chart)
  bench.choose("310")
  bench.tab.click("Pick up color")
  bench.click(1, 0)
  expect in_hand(bench) == ["Pick up color", "Full cross", "310"]
  bench.click(0, 0)
  expect in_hand(bench) == ["Stitch", "Half cross \\", "321"]
  bench.click(3, 0)
  expect bench.read(3, 0) == "321 Red, half cross \\"
}
