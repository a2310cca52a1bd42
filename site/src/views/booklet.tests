// The pattern as a whole, and its options.
import test_tabs { css, open_tab }
import ../rules/sketches { sketch }
import ../steps { open_bench }
import ./sheets { places, straddling }

with test_tabs

test "the options change the pages, and not the total" {
  bench = straddling()
  bench.tab.click("Print")
  bench.tab.type("Overlap", "None")
  expect places(bench, "#page-4 .full") == ["405 5"]
  bench.tab.type("Squares", "Small, 50 × 60 a page")
  expect bench.text(".page-key li") == "321: 5 full, 2 half"
  expect bench.text("#page-3 text") == "10 | 20 | 30 | 40"
  expect bench.tab.count(css(".tint")) == 1
  bench.tab.click("Tint the squares")
  expect bench.tab.count(css(".tint")) == 0
  bench.tab.type("Title", "For Bea")
  expect bench.text("#page-3 header") == "For Bea Columns 1–42, rows 1 Page 3 of 3"
}

test "the browser's own Print command prints the pattern, and not the editor" {
  tab = open_tab("/")
  expect tab.is_visible("Undo")
  tab.set_printing(true)
  expect tab.count(css(".chart")) == 4 and not tab.is_visible("Undo")
}

test "the pattern has the chosen hop limit, the skeins to buy, and the rows' numbers" {
  // 2,000 crosses take 26.6 m, and a skein has 8 m of six strands.
  bench = open_bench(sketch("{"R".repeat(25)} ".repeat(80)))
  bench.tab.type("Strands", "6")
  bench.tab.type("Longest hop", "7")
  bench.tab.click("Print")
  expect bench.tab.is_visible("Fasten off rather than hop more than 7 squares.")
  expect bench.text("#page-1 .summary dd").starts_with("4 skeins in 1 color | Use 6 strands,")
  expect bench.text("#page-2 tbody tr > :last-child") == "4"
  expect bench.text("#page-4 text[text-anchor=end]") == "50 | 60 | 70 | 80"
  expect bench.tab.attribute(css("#page-4 text", text: "60"), "y") == "602"
}

test "a count that's just been typed is the one that's printed" {
  bench = straddling()
  bench.tab.type("Threads per inch", "11")
  bench.tab.set_printing(true)
  expect bench.tab.is_visible("Ivory, 11 threads per inch")
}

test "the printout ends with its last sheet, even while a refused number's notice shows" {
  bench = straddling()
  bench.enter("Threads per inch", "64")
  expect bench.text("#notices").starts_with("Threads per inch:")
  bench.tab.set_printing(true)
  expect bench.tab.bounding_box(css("body")).height == bench.tab.bounding_box(css(".sheets")).height
}
