import test_tabs { css, open_tab, role, wait }
import ../rules/sketches { outline, red, sketch }
import ../steps { backstitch_bench, bare_bench, open_bench }

with test_tabs

test "the list has each color's counts, thread and skeins, in the shop's order" {
  bench = open_bench(sketch("NNNNNNNNNN R........."))
  bench.enter("Threads per inch", "10")
  bench.enter("Spare (%)", "0")
  bench.tab.click("Half cross \\")
  bench.tab.click(css(".choice", showing: "321"))
  bench.click(9, 1)
  bench.tab.click("Shopping list")

  // Red is 9.7 + 3.6 + 4 × 40 mm, and navy is 97.2 + 32.3 + 2 × 40 mm.
  expect bench.text("tbody tr")
    == "321 Red 1 1 2 0.00 m 0.17 m 1 | 336 Navy Blue 10 0 1 0.03 m 0.21 m 1"
  expect bench.tab.texts(css(".summary dd")) == [
    "2 skeins in 2 colors", "Use 2 strands, over 1 thread",
    "7.0 × 6.2 in (17.8 × 15.7 cm)", "Ivory, 10 threads per inch",
    "1.0 × 0.2 in (2.5 × 0.5 cm)", "11 full and 1 half crosses",
  ]
}

test "more strands take more skeins, and the list can be copied" {
  // 2,000 crosses take 26.6 m, and a skein has 24 m of two strands, or 8 m of six.
  bench = open_bench(sketch("{"R".repeat(50)} ".repeat(40)))
  expect bench.text(".thread-total").ends_with("from 2 skeins")
  bench.tab.type("Strands", "6")
  bench.tab.click("Shopping list")
  expect bench.tab.name_of(css(".gauge")) == "84% used"
  bench.tab.click("Copy list")
  expect bench.tab.copied()
    == "Trial\nFabric: Ivory, 14 threads per inch, 9.6 × 8.9 in (24.3 × 22.5 cm)\nDMC 321 Red: 4 skeins\n"
}

test "a color that hasn't been stitched isn't on the list" {
  bench = bare_bench()
  bench.tab.click("Shopping list")
  expect bench.text("tbody tr") == ""
  expect bench.tab.is_visible("There's nothing to buy until you've stitched something.")
}

test "the keyboard can find out how much of a color's skeins is used" {
  tab = open_bench(sketch("{"R".repeat(50)} ".repeat(40))).tab
  tab.click("Shopping list")
  tab.press_in(css("th:last-child button"), "tab")
  wait(1s)
  expect tab.texts(role(:tooltip)) == ["56% used"]
}

test "the list and the cover say to keep the leftovers, with four or five strands and no others" {
  set_time_limit(2m)
  tab = open_tab("/")
  for strands in 1..=6 {
    tab.click("Design")
    tab.type("Strands", "{strands}")
    for screen in ["Shopping list", "Print"] {
      tab.click(screen)
      lines = tab.texts(css(".summary div:first-of-type dd"))
      expect lines[1] == "Use {strands.with_noun("strand")}, over 1 thread"
      if strands == 4 or strands == 5 {
        expect lines[0] == "9 skeins in 9 colors"
        expect lines[2..] == ["Keep the leftover strands, and put them together."]
      } else {
        expect not tab.screen().contains("leftover")
      }
    }
  }
}

test "a color with only backstitch is listed with its style, bought and copied" {
  bench = backstitch_bench()
  bench.holes().drag((2, 2), (16, 2))
  bench.tab.click("Shopping list")
  expect bench.text("tbody tr")
    == "310 Black 0 0 0 0.00 m 0.00 m 1 | 310 Black Beads 14 1 0.00 m 0.18 m"
  expect bench.tab.name_of(css(".backstitch-table .line-swatch")) == "Beads line"
  expect bench.tab.is_visible("14 backstitches")
  bench.tab.click("Copy list")
  expect bench.tab.copied()?.ends_with("\nDMC 310 Black: 1 skein\n") == true
}

test "the list and the key give backstitch apart from crosses, and its strands can add a skein" {
  set_time_limit(2m)
  var chart = sketch("{"R".repeat(41)} ".repeat(41))
  outline(edit chart, red, [(0, 0), (41, 0), (41, 41), (0, 41), (0, 0)])
  bench = open_bench(chart)
  for (strands, skeins, used) in [(1, 1, 97), (2, 1, 99), (3, 2, 51)] {
    bench.tab.click("Design")
    bench.tab.type("Backstitch strands", "{strands}")
    for screen in ["Shopping list", "Print"] {
      bench.tab.click(screen)
      [crosses, backstitch] = bench.tab.texts(css("tbody tr")) else panic("expected two rows")
      expect crosses.starts_with("321 Red 1681 0 1 ") and crosses.ends_with(" 22.43 m {skeins}")
      expect backstitch == "321 Red Beads 164 1 0.00 m 1.30 m"
      expect bench.tab.name_of(css(".gauge")) == "{used}% used"
      expect bench.tab.is_visible("Backstitch with {strands.with_noun("strand")}")
    }
  }
}

test "backstitch is no company for a lone cross, and outlasts Blend all and a replacement" {
  var chart = sketch("NNN NRN NNN")
  outline(edit chart, red, [(1, 1), (2, 1), (2, 2), (1, 2), (1, 1)])
  bench = open_bench(chart)
  expect bench.text(".specks .place") == "2, 2"
  bench.tab.click("Blend all")
  bench.tab.click("Shopping list")
  expect bench.tab.texts(css("tbody tr"))[0] == "321 Red 0 0 0 0.00 m 0.00 m 1"
  expect bench.text(".backstitch-table tbody tr") == "321 Red Beads 4 1 0.00 m 0.12 m"
  for button in [
    "Design",
    "Change 321",
    "Replace with another color…",
    "336 Navy Blue",
    "Shopping list",
  ] {
    bench.tab.click(button)
  }

  expect bench.text("tbody tr")
    == "336 Navy Blue 9 0 1 0.02 m 0.19 m 1 | 336 Navy Blue Beads 4 1 0.00 m 0.12 m"
}
