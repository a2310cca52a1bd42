import test_tabs { open_tab }
import ../steps { Bench, cloth }

with test_tabs

const red_cross = "347 Very Dark Salmon, full cross"
const bare = "bare cloth"

test "a drag is stitched without gaps, and undone as one step" {
  bench = Bench { tab: open_tab("/") }
  bench.drag((9, 9), (13, 9))
  expect [8, 9, 11, 13, 14].map(x => bench.read(x, 9))
    == [bare, red_cross, red_cross, red_cross, bare]
  expect bench.color_at(11, 9).1 < 90
  bench.tab.click("Undo")
  expect bench.read(9, 9) == bare and bench.tab.is_disabled("Undo")
  bench.tab.press("ctrl+shift+z")
  expect bench.read(9, 9) == red_cross
}

test "a mirrored half cross slants the other way, and both can be unpicked" {
  bench = Bench { tab: open_tab("/") }
  bench.tab.click("Half cross /")
  bench.tab.click("Mirror left and right")
  bench.click(9, 9)
  expect bench.read(9, 9) == "347 Very Dark Salmon, half cross /"
  expect bench.read(69, 9) == "347 Very Dark Salmon, half cross \\"
  bench.tab.press("e")
  bench.click(69, 9)
  expect bench.read(9, 9) == bare
}

test "a color that's picked up is stitched with" {
  bench = Bench { tab: open_tab("/") }
  bench.tab.click("Pick up color")
  bench.click(39, 42)
  bench.click(9, 9)
  expect bench.read(9, 9) == "433 Medium Brown, full cross"
}

test "Escape drops a stroke, and a stroke that changes nothing isn't a step" {
  bench = Bench { tab: open_tab("/") }
  bench.point(9, 9)
  bench.tab.pointer_down()
  bench.point(12, 9)
  expect bench.color_at(11, 9).1 < 90
  bench.tab.press("escape")
  bench.point(14, 9)
  bench.tab.pointer_up()
  bench.click(38, 24)
  expect bench.read(11, 9) == bare and bench.tab.is_disabled("Undo")
}

test "a pinch zooms and an interrupted touch is dropped, without stitching" {
  tab = open_tab("/")
  tab.finger_down(cloth(), 300.0, 300.0)
  tab.finger_down(cloth(), 340.0, 300.0, finger: 2)
  tab.finger_move(cloth(), 440.0, 300.0, finger: 2)
  tab.finger_up(finger: 2)
  tab.finger_move(cloth(), 250.0, 250.0)
  tab.finger_up()
  tab.finger_down(cloth(), 300.0, 400.0)
  tab.cancel_touch()
  expect tab.is_enabled("Zoom out") and tab.is_disabled("Undo")
}

test "the keyboard can stitch, starting from the middle" {
  bench = Bench { tab: open_tab("/") }
  bench.tab.press_in(cloth(), "down")
  bench.tab.key_down("space")
  bench.tab.press("right")
  bench.tab.key_up("space")
  expect [39, 40, 41].map(x => bench.read(x, 34))
    == [red_cross, red_cross, "437 Light Tan, full cross"]
}
