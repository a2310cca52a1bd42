import codec
import test_tabs { css, open_tab }
import ../steps { Bench, open_example }

with test_tabs

// A PNG of two pixels, red and then navy.
const flag = "iVBORw0KGgoAAAANSUhEUgAAAAIAAAABCAIAAAB7QOjdAAAA"
  + "D0lEQVR4nGM4rm2tal0MAAfMAgE/Uh2JAAAAAElFTkSuQmCC"

test "a picture becomes a chart, after a file that isn't one is refused" {
  bench = Bench { ..open_example(), columns: 20, rows: 10 }
  bench.tab.add_file("notes.png", "image/png", "not a picture".bytes)
  bench.tab.add_file("flag.png", "image/png", codec.from_base64(flag) else [])
  bench.tab.click("New")
  bench.tab.click("From a picture…")
  bench.tab.drop_files(css(".picture"), ["notes.png"])
  expect bench.tab.is_visible("That file couldn't be read as a picture.")
  expect bench.tab.is_disabled("Start")
  bench.tab.type(css("dialog input[type=file]"), "flag.png")
  bench.tab.type("Longer side", "20")
  bench.tab.click("Start")
  expect bench.text(".color-key .choice") == "321 Red 100 | 336 Navy Blue 100"
  expect bench.read(9, 0) == "321 Red, full cross"
}

// A white PNG of 700 × 700, with a square of 500 × 500 in #000000 in its middle.
const black_square = "iVBORw0KGgoAAAANSUhEUgAAArwAAAK8AQMAAAA3dP4AAAAABlBMVEX///8AAABVwtN+AAAAyElE"
  + "QVR42u3MMQEAAAgDIBvYP62G2KEHBKAKAAAAAAAAAAAe6YmIxWKxWCwWi8VisVgsFovFYrFYLBaL"
  + "xWKxWCwWi8VisVgsFovFYrFYLBaLxWKxWCwWi8VisVgsFovFYrFYLBaLxWKxWCwWi8VisVgsFovF"
  + "YrFYLBaLxWKxWCwWi8VisVgsFovFYrFYLBaLxWKxWCwWi8VisVgsFovFYrFYLBaLxWKxWCwWi8Vi"
  + "sVgsFovFYrFYLBaLxWJxFAMAAAAAAAAAwIEFDYjDPbzP+GAAAAAASUVORK5CYII="

test "a black square gets no brown rim as it shrinks" {
  tab = open_tab("/")
  tab.add_file("square.png", "image/png", codec.from_base64(black_square) else [])
  tab.click("New")
  tab.click("From a picture…")
  tab.type(css("dialog input[type=file]"), "square.png")
  tab.click("Start")
  codes = tab.texts(css(".color-key .choice b"))
  plain: List<Text> = ["310", "3799", "413", "414", "318", "415", "762", "B5200"]
  expect codes.has("310") and codes.filter(code => not plain.has(code)) == []
}

// A PNG of 10 × 1, with four pixels of #c72b3b, five of #c0ccde and one of #c4c4c4.
const red_blue_gray = "iVBORw0KGgoAAAANSUhEUgAAAAoAAAABCAIAAABol6gpAAAAFklEQVR42mM4rm0NRwfO3ENGR44c"
  + "AQD+URMTNcnNLQAAAABJRU5ErkJggg=="

test "a gray whose shade the limit drops takes the most similar color left, plain or not" {
  (most_colors, counts) = each(("3", "800 | 5 | 321 | 4 | 415 | 1"), ("2", "800 | 6 | 321 | 4"))
  bench = open_example()
  bench.tab.add_file("strip.png", "image/png", codec.from_base64(red_blue_gray) else [])
  bench.tab.click("New")
  bench.tab.click("From a picture…")
  bench.tab.type(css("dialog input[type=file]"), "strip.png")
  bench.tab.type("Longer side", "10")
  bench.tab.type("Most colors", most_colors)
  bench.tab.click("Start")
  expect bench.text(".choice b, .choice .number") == counts
}
