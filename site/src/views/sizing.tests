import test_tabs { open_tab }
import ../rules/sketches { sketch }
import ../steps { Bench, open_bench, open_example }

with test_tabs

test "a new design needs a size, starts bare, and can be undone" {
  bench = Bench { ..open_example(), columns: 28, rows: 50 }
  bench.tab.click("New")
  bench.tab.click("Bare cloth…")
  bench.tab.type("Squares across", "201")
  expect bench.tab.is_disabled("Start")
  bench.enter("Squares across", "28")
  expect bench.text(".size") == "28 × 50 squares 2.0 × 3.6 in (5.1 × 9.1 cm)"
  expect bench.text(".thread-total") == "0.00 m from 0 skeins"
  bench.click(27, 0)
  expect bench.read(27, 0) == "347 Very Dark Salmon, full cross"
  for _ in 0..2 { bench.tab.click("Undo") }
  expect bench.text(".size").starts_with("79 × 67")
}

test "resizing warns of what it cuts off, and Cancel forgets what was typed" {
  bench = open_bench(sketch("RRNNNN"))
  bench.tab.click("Resize")
  bench.tab.type("Squares across", "1")
  bench.tab.click("Cancel")
  bench.tab.click("Resize")
  expect bench.tab.value("Squares across") == "6"
  bench.tab.type("Squares across", "4")
  expect bench.tab.is_visible("This cuts off 2 stitches.")
  bench.tab.click("Apply")
  expect bench.text(".color-key .choice") == "321 Red 1 | 336 Navy Blue 3"
}

test "the example can be brought back, after a warning" {
  bench = open_bench(sketch("R"))
  bench.tab.click("New")
  bench.tab.click("The example sampler")
  expect bench.text(".size").starts_with("1 × 1")
  bench.tab.click("Replace")
  expect bench.text(".size").starts_with("79 × 67")
}

test "a new design keeps the settings, and has the usual size, colors and title" {
  set_time_limit(2m)
  bench = open_example()
  bench.tab.click("Navy cloth")
  bench.enter("Threads per inch", "18")
  bench.tab.type("Strands", "3")
  bench.tab.click("Print")
  bench.tab.type("Squares", "Large, 30 × 40 a page")
  for button in ["New", "Bare cloth…", "Start"] { bench.tab.click(button) }
  expect bench.tab.attribute("Navy cloth", "aria-pressed") == "true"
  expect bench.tab.value("Threads per inch") == "18" and bench.tab.value("Strands") == "3"
  expect bench.text(".size") == "60 × 50 squares 3.3 × 2.8 in (8.5 × 7.1 cm)"
  expect bench.text(".choice b") == "347 | 783 | 3347 | 930 | 433"

  bench.tab.click("Print")
  expect bench.tab.value("Squares") == "large"
  expect bench.text("#page-1 h2") == "Untitled sampler" and bench.tab.is_visible("Print 6 pages")
  bench.tab.click("Save")
  expect bench.tab.downloads().map(file => file.name) == ["Untitled sampler.stitch.json"]
}

test "a design that takes another's place is shown whole" {
  tab = open_tab("/")
  tab.click("Zoom in")
  expect tab.is_enabled("Zoom out")
  for button in ["New", "Bare cloth…", "Start"] { tab.click(button) }
  expect tab.is_disabled("Zoom out")
}
