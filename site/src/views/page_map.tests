// The cover's map of the pages.
import test_tabs { BrowserTab, css, open_tab }
import ../rules/chart { Chart }
import ../rules/sketches { block }
import ../steps { open_bench }
import ./sheets { is_inside }

with test_tabs

// Each page's tile is on the map, and holds its own number and no part of another.
fn check_tiles(tab: BrowserTab) {
  (tiles, numbers) = (tab.bounding_boxes(css(".tile")), tab.bounding_boxes(css(".page-map text")))
  map = tab.bounding_box(css(".page-map"))
  expect tiles.size == tab.count(css(".chart"))
  for i, tile in tiles {
    expect is_inside(tile, map) and is_inside(numbers[i], tile)
    expect numbers.count(number => number.overlaps(tile)) == 1
  }
}

test "the map of a narrow band has its pages' numbers whole" {
  tab = open_bench(Chart(150, 5)).tab
  tab.click("Print")
  map = tab.bounding_box(css(".page-map"))
  expect tab.bounding_boxes(css(".page-map text")).count(number => is_inside(number, map)) == 4
}

test "no number on the map is cut off or meets a line or another number, whatever the chart's shape" {
  set_time_limit(2m)

  // With large squares, 181 and 161 leave a last page of one line.
  tab = open_bench(Chart(each(181, 1), each(161, 1))).tab
  tab.click("Print")
  for scale in tab.texts(css("option", showing: "a page")) {
    tab.type("Squares", scale)
    map = tab.bounding_box(css(".page-map"))
    numbers = tab.bounding_boxes(css(".page-map text"))
    expect numbers.size == tab.count(css(".chart"))
    for i, number in numbers {
      expect is_inside(number, map)
      expect not numbers[..i].any(earlier => earlier.overlaps(number))
    }

    check_tiles(tab)
  }
}

test "the example's thin pages hold their numbers on the map" {
  tab = open_tab("/")
  tab.click("Print")
  tab.type("Squares", "Small, 50 × 60 a page")
  expect tab.texts(css(".page-map text")) == ["3", "4", "5", "6"]
  check_tiles(tab)
}

test "the map of a design that's far from the corner holds its numbers" {
  // The second has the narrowest first page that there can be, and a last page of one line.
  tab = open_bench(each(block((99, 101), (118, 119)), block((40, 91), (30, 101)))).tab
  tab.click("Print")
  tab.type("Squares", "Large, 30 × 40 a page")
  check_tiles(tab)
}
