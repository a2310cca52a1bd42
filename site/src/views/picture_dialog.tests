import codec
import test_tabs { css, open_tab }
import ../steps { Bench }

with test_tabs

// A PNG of two pixels, red and then navy.
const flag = "iVBORw0KGgoAAAANSUhEUgAAAAIAAAABCAIAAAB7QOjdAAAA"
  + "D0lEQVR4nGM4rm2tal0MAAfMAgE/Uh2JAAAAAElFTkSuQmCC"

test "a picture becomes a chart, after a file that isn't one is refused" {
  bench = Bench { tab: open_tab("/"), columns: 20, rows: 10 }
  bench.tab.add_file("notes.png", "image/png", "not a picture".bytes)
  bench.tab.add_file("flag.png", "image/png", codec.from_base64(flag) else [])
  bench.tab.click("New")
  bench.tab.click("From a picture…")
  bench.tab.drop_files(css(".picture"), ["notes.png"])
  expect bench.tab.is_visible("That file couldn't be read as a picture.")
  expect bench.tab.is_disabled("Start")
  bench.tab.type(css("dialog input[type=file]"), "flag.png")
  bench.tab.type("Longer side", "20")
  bench.tab.click("Start")
  expect bench.text(".color-key .choice") == "321 Red 100 | 336 Navy Blue 100"
  expect bench.read(9, 0) == "321 Red, full cross"
}
