import test_tabs { css }
import ../rules/chart { Chart, Stitch }
import ../rules/floss { Floss }
import ../rules/grid { Square }
import ../rules/sketches { sketch }
import ../steps { Bench, open_bench, open_example }

with test_tabs

// One red stitch is between navy and dark red, and another is out on bare cloth.
fn speckled() -> Bench { open_bench(sketch("NN/DD..... NNNDD....R")) }

test "lone stitches are listed and ringed, with the nearest shade first" {
  bench = speckled()
  expect bench.text(".specks li") == "3, 1 | 10, 2 No neighbors"
  expect bench.tab.name_of(css(".suggestions button:first-of-type"))
    == "Blend column 3, row 1 into 498"
  rings = bench.tab.attribute(css(".rings"), "d") else ""
  expect rings.split('M').list().map(ring => ring.cut('m').0) == ["", "2 0", "9 1"]
}

test "a lone stitch can be blended, kept, reviewed and unpicked" {
  bench = speckled()
  bench.tab.click("Blend column 3, row 1 into 336")
  expect bench.read(2, 0) == "336 Navy Blue, half cross /"
  bench.tab.click("Keep column 10, row 2")
  expect bench.text(".badge") == "0" and bench.read(9, 1) == "321 Red, full cross"
  bench.tab.click("Review 1 kept")
  bench.tab.click("Unpick column 10, row 2")
  expect bench.text(".color-key .choice") == "336 Navy Blue 6 | 321 Red 0 | 498 Dark Red 4"
}

test "Blend all says what it saved, and leaves a stitch that has no neighbors" {
  bench = speckled()
  bench.tab.click("Blend all")

  // Two tails of 40 mm go, with their spare, and a short hop is added.
  expect bench.tab.is_visible("Blended 1 stitch, which saves 0.09 m of thread.")
  expect bench.text(".specks li") == "10, 2 No neighbors" and bench.tab.is_disabled("Blend all")
  bench.tab.click("Undo")
  expect bench.text(".badge") == "2"
  bench.tab.press_in("Keep all", "enter")
  expect bench.text(".badge") == "0" and bench.tab.is_visible("Review 2 kept")
}

test "removing a color takes its lone stitches and its suggestions off the list" {
  bench = speckled()
  bench.tab.click("Change 498")
  bench.tab.click("Remove, and unpick its stitches")
  expect bench.tab.name_of(css(".suggestions button")) == "Blend column 3, row 1 into 336"
  bench.tab.click("Change 321")
  bench.tab.click("Remove, and unpick its stitches")
  expect bench.text(".badge") == "0"
}

// The colors that a lone stitch's row offers, from left to right.
fn offered(bench: Bench, place: Str) -> List<Text> {
  buttons = "[aria-label^='Blend {place} into']"
  List.filled_by(bench.tab.count(css(buttons)), i => {
    bench.tab.attribute(css("{buttons}:nth-of-type({i + 1})"), "data-tip") else ""
  })
}

test "Blend all takes two lone reds off the shopping list, as one step" {
  bench = open_bench(sketch("NNNN NRDN NNNN"))
  expect offered(bench, "column 2, row 2") == ["336 Navy Blue", "498 Dark Red"]
  bench.tab.click("Blend all")
  expect bench.text(".toasts").contains("Blended 2 stitches,")
  expect bench.text(".color-key .choice") == "336 Navy Blue 12 | 321 Red 0 | 498 Dark Red 0"
  bench.tab.click("Shopping list")
  expect bench.tab.is_visible("1 skein in 1 color")
  bench.tab.click("Design")
  bench.tab.click("Undo")
  expect bench.text(".color-key .choice") == "336 Navy Blue 10 | 321 Red 1 | 498 Dark Red 1"
}

test "only the top three colors are offered" {
  expect offered(open_bench(sketch("NNN DRk CCC")), "column 2, row 2")
    == ["336 Navy Blue", "712 Cream", "498 Dark Red"]
}

test "a kept stitch's color can be chosen by hand, but not by Blend all" {
  bench = open_bench(sketch("kG"))
  expect offered(bench, "column 2, row 1") == ["310 Black"]
  expect bench.tab.is_disabled("Blend all")
  bench.tab.click("Blend column 2, row 1 into 310")
  expect bench.text(".color-key .choice") == "310 Black 2 | 3799 Very Dark Pewter Gray 0"
  expect bench.tab.is_visible("Review 1 kept")
}

// A black cross in the middle of 9 × 9 in topaz, which has just been kept.
fn kept_eye() -> Bench {
  var chart = Chart(9, 9)
  for floss in [Floss.dmc_725, :dmc_310, :dmc_666] { _ = chart.add_color(floss) }
  for index in 0..81 {
    chart.put(chart.square_of(index), Stitch { floss: :dmc_725 })
  }

  chart.put(Square { x: 4, y: 4 }, Stitch { floss: :dmc_310 })
  bench = open_bench(chart)
  bench.tab.click("Keep column 5, row 5")
  bench
}

fn is_still_kept(bench: Bench) -> Bool {
  bench.text(".badge") == "0"
    and bench.tab.is_visible("Review 1 kept")
    and bench.tab.is_disabled("Blend all")
}

test "a double click with Pick up color leaves a cross kept, and isn't a step" {
  bench = kept_eye()
  bench.tab.click("Pick up color")
  for _ in 0..2 { bench.click(4, 4) }
  expect is_still_kept(bench)
  bench.tab.click("Undo")
  expect bench.text(".badge") == "1" and bench.tab.is_disabled("Undo")
}

test "a kept cross stays kept under its own color, and not under another" {
  set_time_limit(2m)
  bench = kept_eye()
  bench.choose("310")
  for button in ["Stitch", "Line", "Fill", "Half cross /"] {
    bench.tab.click(button)
    bench.click(4, 4)
    expect (button, is_still_kept(bench)) == (button, true)
  }

  bench.tab.reload()
  expect is_still_kept(bench) and bench.read(4, 4) == "310 Black, half cross /"
  bench.choose("666")
  bench.click(4, 4)
  expect bench.text(".badge") == "1" and not bench.tab.is_visible("Review 1 kept")
}

// These are the steps and the figures of README.md's example.
test "Blend all takes the example's 12 lone stitches, with 10 runs and 1.09 m of thread" {
  set_time_limit(2m)
  bench = open_example()
  figures = ".thread-total, .run-count, .badge"
  expect bench.text(figures)
    == "34.12 m from 9 skeins | That makes 147 runs to start and fasten off. | 12"
  bench.tab.click("Blend all")
  expect bench.tab.is_visible("Blended 12 stitches, which saves 1.09 m of thread.")
  expect bench.text(figures)
    == "33.03 m from 9 skeins | That makes 137 runs to start and fasten off. | 0"
  bench.tab.click("Shopping list")
  expect bench.tab.texts(css(".summary dt + dd"))[..2]
    == ["9 skeins in 9 colors", "11.5 × 10.6 in (29.2 × 27.0 cm)"]
  bench.tab.click("Print")
  expect bench.tab.is_visible("Print 6 pages")
}
