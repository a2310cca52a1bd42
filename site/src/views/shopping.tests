import test_tabs { css, open_tab, role, wait }
import ../rules/sketches { sketch }
import ../steps { bare_bench, open_bench }

with test_tabs

test "the list has each color's counts, thread and skeins, in the shop's order" {
  bench = open_bench(sketch("NNNNNNNNNN R........."))
  bench.enter("Threads per inch", "10")
  bench.enter("Spare (%)", "0")
  bench.tab.click("Half cross \\")
  bench.tab.click(css(".choice", showing: "321"))
  bench.click(9, 1)
  bench.tab.click("Shopping list")

  // Red is 9.7 + 3.6 + 4 × 40 mm, and navy is 97.2 + 32.3 + 2 × 40 mm.
  expect bench.text("tbody tr")
    == "321 Red 1 1 2 0.00 m 0.17 m 1 | 336 Navy Blue 10 0 1 0.03 m 0.21 m 1"
  expect bench.tab.texts(css(".summary dd")) == [
    "2 skeins in 2 colors", "Use 2 strands, over 1 thread",
    "7.0 × 6.2 in (17.8 × 15.7 cm)", "Ivory, 10 threads per inch",
    "1.0 × 0.2 in (2.5 × 0.5 cm)", "11 full and 1 half crosses",
  ]
}

test "more strands take more skeins, and the list can be copied" {
  // 2,000 crosses take 26.6 m, and a skein has 24 m of two strands, or 8 m of six.
  bench = open_bench(sketch("{"R".repeat(50)} ".repeat(40)))
  expect bench.text(".thread-total").ends_with("from 2 skeins")
  bench.tab.type("Strands", "6")
  bench.tab.click("Shopping list")
  expect bench.tab.name_of(css(".gauge")) == "84% used"
  bench.tab.click("Copy list")
  expect bench.tab.copied()
    == "Trial\nFabric: Ivory, 14 threads per inch, 9.6 × 8.9 in (24.3 × 22.5 cm)\nDMC 321 Red: 4 skeins\n"
}

test "a color that hasn't been stitched isn't on the list" {
  bench = bare_bench()
  bench.tab.click("Shopping list")
  expect bench.text("tbody tr") == ""
  expect bench.tab.is_visible("There's nothing to buy until you've stitched something.")
}

test "the keyboard can find out how much of a color's skeins is used" {
  tab = open_bench(sketch("{"R".repeat(50)} ".repeat(40))).tab
  tab.click("Shopping list")
  tab.press_in(css("th:last-child button"), "tab")
  wait(1s)
  expect tab.texts(role(:tooltip)) == ["56% used"]
}

test "the list and the cover say to keep the leftovers, with four or five strands and no others" {
  set_time_limit(2m)
  tab = open_tab("/")
  for strands in 1..=6 {
    tab.click("Design")
    tab.type("Strands", "{strands}")
    for screen in ["Shopping list", "Print"] {
      tab.click(screen)
      lines = tab.texts(css(".summary div:first-of-type dd"))
      expect lines[1] == "Use {strands.with_noun("strand")}, over 1 thread"
      if strands == 4 or strands == 5 {
        expect lines[0] == "9 skeins in 9 colors"
        expect lines[2..] == ["Keep the leftover strands, and put them together."]
      } else {
        expect not tab.screen().contains("leftover")
      }
    }
  }
}
