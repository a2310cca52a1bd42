import test_tabs { BrowserTab, css, wait }
import ../rules/sketches { block }
import ../steps { Bench, open_bench, open_example }

with test_tabs

// The second click goes to whatever is under the pointer by then.
fn click_twice(tab: BrowserTab, target: Str) {
  tab.hover(target)
  for pause in [0ms, 120ms] {
    wait(pause)
    tab.pointer_down()
    tab.pointer_up()
  }
}

fn black_block() -> Bench {
  bench = open_bench(block((36, 55), (46, 65)))
  bench.tab.resize(1280, 900)
  bench
}

test "a double click on a shade adds it, and stitches nothing" {
  set_time_limit(2m)
  bench = black_block()
  bench.tab.click(each("Stitch", "Fill"))
  bench.tab.click("Add color")
  click_twice(bench.tab, "666 Bright Red")
  expect bench.text(".color-key .choice") == "310 Black 400 | 666 Bright Red 0"
  bench.tab.click("Shopping list")
  expect bench.tab.texts(css(".summary dt + dd")).map(text => text.cut_text(" (").0)
    == ["1 skein in 1 color", "7.4 × 7.4 in", "1.4 × 1.4 in"]
}

test "a click in the same place a second later stitches" {
  bench = black_block()
  bench.tab.click("Add color")
  click_twice(bench.tab, "666 Bright Red")
  wait(1s)
  expect bench.text(".color-key .number") == "400 | 0"
  bench.tab.pointer_down()
  bench.tab.pointer_up()
  expect bench.text(".color-key .choice") == "310 Black 400 | 666 Bright Red 1"
}

test "a click somewhere else stitches at once" {
  bench = open_example()
  bench.tab.click("Add color")
  bench.tab.click("666 Bright Red")
  bench.click(9, 9)
  expect bench.read(9, 9) == "666 Bright Red, full cross"
}

test "a double click on Start leaves the cloth bare, and quick clicks on the cloth all stitch" {
  bench = Bench { ..open_example(), columns: 60, rows: 50 }
  bench.tab.resize(1280, 900)
  bench.tab.click("New")
  bench.tab.click("Bare cloth…")
  click_twice(bench.tab, "Start")
  expect bench.text(".thread-total") == "0.00 m from 0 skeins"
  for x in [9, 10] {
    bench.click(x, 9)
    wait(120ms)
  }

  expect [9, 10].all(x => bench.read(x, 9) == "347 Very Dark Salmon, full cross")
}

test "a double click on a shade leaves the example's thread as it was" {
  bench = open_example()
  bench.tab.resize(1280, 900)
  bench.tab.click("Add color")
  click_twice(bench.tab, "699 Green")
  expect bench.text(".thread-total") == "34.12 m from 9 skeins"
  expect bench.tab.texts(css(".color-key .choice")).has("501 Dark Blue Green 100")
}
