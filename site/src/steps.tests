// Steps and questions that the page tests share.
import json
import test_tabs { BrowserTab, css, open_tab }
import ./rules/chart { Chart, Side }
import ./rules/design { Design }
import ./rules/design_file { to_file }
import ./rules/floss { Floss }

pub fn cloth() -> Text { css("#cloth") }

pub type Aim = squares | holes

// A tab that shows the whole of a cloth of this size. Its steps aim at the middles of squares.
pub data Bench { tab: BrowserTab, columns: Int, rows: Int, aim: Aim = :squares }

// The same bench with its steps aimed at holes, for the backstitch tools.
pub fn Bench.holes(self) -> Bench { Bench { ..self, aim: :holes } }

// Where a square's middle or a hole is on the canvas.
pub fn Bench.place_of(self, x: Int, y: Int) -> (F64, F64) {
  inset = if @aim == :squares { 0.5 } else { 0.0 }
  frame = @tab.bounding_box(cloth())
  fitting = min((frame.width - 48.0) / F64(@columns), (frame.height - 48.0) / F64(@rows))
  scale = if fitting < 6.0 { fitting } else { min(fitting.floor(), 40.0) }
  (
    frame.width / 2.0 + (F64(x) + inset - F64(@columns) / 2.0) * scale,
    frame.height / 2.0 + (F64(y) + inset - F64(@rows) / 2.0) * scale,
  )
}

pub fn Bench.color_at(self, x: Int, y: Int) -> (Int, Int, Int) {
  (across, down) = @place_of(x, y)
  color = @tab.color_at(cloth(), across, down)
  (color.r, color.g, color.b)
}

pub fn Bench.point(self, x: Int, y: Int) {
  (across, down) = @place_of(x, y)
  @tab.point_at(cloth(), across, down)
}

pub fn Bench.click(self, x: Int, y: Int) { @drag((x, y), (x, y)) }

pub fn Bench.drag(self, from: (Int, Int), to: (Int, Int)) {
  @point(from.0, from.1)
  @tab.pointer_down()
  @point(to.0, to.1)
  @tab.pointer_up()
}

// What the page says is in a square or at a hole, when it's pointed at.
pub fn Bench.read(self, x: Int, y: Int) -> Text {
  @point(x, y)
  readout = @tab.texts(css(".readout"))[0]
  place = if @aim == :squares { "Column {x + 1}, row {y + 1}" } else { "Hole ({x}, {y})" }
  readout.strip_prefix("{place}: ") else readout
}

pub fn Bench.choose(self, code: Str) { @tab.click(css(".choice", showing: code)) }

pub fn Bench.backstitch_counts(self) -> Text { @text(".color-key .backstitches") }

// Opens the page, which shows the example unless this browser has saved a design.
pub fn open_example() -> Bench { Bench { tab: open_tab("/"), columns: 79, rows: 67 } }

// Opens the page as if this chart had been saved in it.
pub fn open_bench(chart: Chart) -> Bench {
  tab = open_tab("/")
  tab.store(:unsent, "design", json.encode(to_file(Design { title: "Trial", chart })))
  tab.reload()
  Bench { tab, columns: chart.width, rows: chart.height }
}

// Bare cloth of the sampler's size, with black thread.
pub fn bare_bench() -> Bench {
  var chart = Chart(79, 67)
  _ = chart.add_color(:dmc_310)
  open_bench(chart)
}

// Bare cloth with 310 and 321 in its key, and 310 on the Backstitch tool.
pub fn backstitch_bench(width: Side = 60, height: Side = 50) -> Bench {
  var chart = Chart(width, height)
  for floss in [Floss.dmc_310, :dmc_321] { _ = chart.add_color(floss) }
  bench = open_bench(chart)
  bench.tab.click("Backstitch")
  bench
}

pub fn Bench.enter(self, field: Str, text: Str) {
  @tab.type(field, text)
  @tab.press("enter")
}

pub fn Bench.text(self, selector: Str) -> Text { @tab.texts(css(selector)).join(" | ") }

// How many backstitches a printed path draws, which is none if there's no such path.
pub fn Bench.lines(self, selector: Str) -> Int {
  if @tab.count(css(selector)) == 0 { return 0 }
  (@tab.attribute(css(selector), "d") else "").bytes.count(letter => letter == 'M')
}
