import test_tabs { css, open_tab }
import ../rules/sketches { six_lines }
import ../steps { Bench, bare_bench, open_bench, open_example }

with test_tabs

test "work and settings outlast a reload" {
  bench = bare_bench()
  bench.click(3, 4)
  bench.click(5, 4)
  bench.tab.click("Undo")
  bench.enter("Threads per inch", "18")
  bench.tab.reload()
  expect bench.read(3, 4) == "310 Black, full cross" and bench.read(5, 4) == "bare cloth"
  expect bench.tab.value("Threads per inch") == "18"
}

test "two tabs share a design, and neither can undo the other's work" {
  first = bare_bench()
  second = Bench { ..first, tab: open_tab("/") }
  first.click(3, 4)
  second.click(5, 4)
  expect first.text(".color-key .choice") == "310 Black 2"
  expect first.tab.is_disabled("Undo")
}

test "a saved file opens in another browser, and a wrong file changes nothing" {
  bench = bare_bench()
  bench.drag((3, 4), (5, 4))
  bench.tab.click("Save")
  [saved] = bench.tab.downloads() else panic("expected one file")
  expect saved.name == "Trial.stitch.json"

  other = Bench { ..bench, tab: open_tab("/", browser: "other") }
  other.tab.add_file("notes.json", "application/json", "[1, 2]".bytes)
  other.tab.type(css("header input[type=file]"), "notes.json")
  expect other.tab.is_visible("notes.json isn't a design that this page saved.")
  expect other.tab.is_disabled("Undo")
  other.tab.add_file(saved.name, "application/json", saved.body)
  other.tab.type(css("header input[type=file]"), saved.name)
  expect other.text(".color-key .choice") == "310 Black 3"
}

test "the page says so if what it saved can't be read" {
  tab = open_tab("/")
  tab.store(:unsent, "design", "damaged")
  tab.reload()
  expect tab.has_text(css(".alert"), "couldn't be read")
}

test "clearing the browser's data leaves the open design alone" {
  bench = bare_bench()
  bench.drag((3, 4), (5, 4))
  bench.tab.store(:unsent, "design", none)
  expect bench.text(".color-key .choice") == "310 Black 3"
}

test "whatever ruins the browser's copy, the page keeps the work, says so, and saves it again" {
  set_time_limit(2m)
  ruined: Text? = each(none, some(""), some("damaged"), some(`{"title":"No rows"}`))
  bench = bare_bench()
  bench.click(3, 4)
  bench.click(5, 4)
  bench.tab.store(:unsent, "design", ruined)
  expect bench.text(".color-key .choice") == "310 Black 2"
  expect bench.text(".alert").starts_with("This design is no longer saved in this browser.")
  bench.tab.click("Undo")
  expect bench.text(".alert") == ""
  bench.tab.reload()
  expect bench.text(".color-key .choice") == "310 Black 1"
}

test "printing while the question is open prints the design, and doesn't replace it" {
  bench = bare_bench()
  bench.click(3, 4)
  bench.tab.click("New")
  bench.tab.click("The example sampler")
  expect bench.tab.is_visible("Replace “Trial”?")
  bench.tab.set_printing(true)
  expect bench.text("#page-1 h2") == "Trial"
  expect bench.text("#page-2 tbody tr").starts_with("310 Black 1 0 ")
  expect bench.tab.is_visible(css("#page-3 .chart"))
  expect not bench.tab.is_visible("Replace “Trial”?")
  bench.tab.set_printing(false)
  bench.tab.click("Cancel")
  expect bench.tab.value("Title") == "Trial"
}

test "a file with a backstitch off the grid, or one style for two colors, is refused" {
  tab = open_bench(six_lines()).tab
  good = tab.stored(:unsent, "design") else panic("nothing is saved")
  for (name, sound, damaged) in [
    ("off.json", `"A...A...`, `"AA..A...`),
    ("twice.json", "rings", "beads"),
  ] {
    expect good.contains(sound)
    tab.add_file(name, "application/json", good.replace(sound, damaged).bytes)
    tab.type(css("header input[type=file]"), name)
    expect tab.is_visible("{name} isn't a design that this page saved.") and tab.is_disabled("Undo")
  }
}

test "the example has no backstitch, and keeps its figures" {
  bench = open_example()
  expect bench.text(".thread-total") == "34.12 m from 9 skeins"
  bench.tab.click("Print")
  expect bench.tab.is_visible("Print 6 pages")
    and not bench.tab.screen().lower_ascii().contains("backstitch")
}
