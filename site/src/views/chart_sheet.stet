// One printed page of the symbol chart.
import ../paint/paths { half_symbol_scale, lines_in, unit }
import ../rules/chart { KeyEntry, Placed }
import ../rules/grid { Area }
import ../rules/pages { ChartPage }
import ../rules/symbols { Symbol }
import ../rules/tints { shading, tint_of }
import ../state/work
import ./swatch { PrintedSwatch }

// One color, and its stitches.
pub data Layer { entry: KeyEntry, stitches: List<Placed> }

// The room for numbers and arrows at the top and the left.
const gutter = 24

// How much of a sheet's height a full chart takes.
const chart_ems = 60.0

pub view ChartSheet(page: ChartPage, layers: [Layer]) {
  live shown = layers
    .map(layer => Layer {
      entry: layer.entry,
      stitches: layer.stitches.filter(placed => page.shown.has(placed.square)),
    })
    .filter(layer => not layer.stitches.is_empty())

  <Grid page={page} layers={@shown}/>
  <p>
    <b>"Stitches on this page. "</b>
    if not page.repeats().is_empty() {
      "The squares shaded dark gray repeat earlier pages, and aren't counted again."
    }
  </p>
  <ul class="page-key">
    for layer in @shown key layer.entry.floss {
      count = page.count(layer.stitches)
      <li>
        <PrintedSwatch entry={layer.entry}/>
        <b>"{layer.entry.floss.code}: "</b>
        if count.total() == 0 { "only shaded" } else { {count.label()} }
      </li>
    }
    if @shown.is_empty() { <li>"None"</li> }
  </ul>
}

view Grid(page: ChartPage, layers: [Layer]) {
  layout = work.design.layout
  (left, top) = (page.shown.columns.start * unit, page.shown.rows.start * unit)

  // The drawing is sized against a full page, so that squares are the same size on every page.
  width = (layout.scale.columns + layout.overlap + 1) * unit + gutter
  full_height = (layout.scale.rows + layout.overlap + 1) * unit + gutter
  height = (page.shown.rows.size() + 1) * unit + gutter

  <svg
    class="chart"
    style.height="{chart_ems * F64(height) / F64(full_height)}em"
    viewBox="{left - gutter} {top - gutter} {width} {height}"
    role="img"
    aria-label="Symbol chart"
  >
    for i, strip in page.repeats() key i {
      <Box class="shaded" fill="{shading.color()}" area={strip}/>
    }
    for layer in layers key layer.entry.floss {
      if layout.is_in_color {
        <path
          class="tint"
          fill="{tint_of(layer.entry.floss).color()}"
          d={paths.patches(layer.stitches.filter(placed => page.own.has(placed.square)))}
        />
      }
      <Marks symbol={layer.entry.symbol} stitches={layer.stitches}/>
    }
    <path class="fine" d={paths.grid_lines(page.shown, 1)}/>
    <path class="heavy" d={paths.grid_lines(page.shown, 10)}/>
    <Box class="border" area={page.own}/>
    <Rulers shown={page.shown}/>
  </svg>
}

pub view Marks(symbol: Symbol, stitches: [Placed]) {
  <path class="symbol full" class.solid={symbol.is_solid} d={paths.full_symbols(stitches, symbol)}/>
  <path
    class="symbol half"
    class.solid={symbol.is_solid}
    transform="scale({half_symbol_scale})"
    d={paths.half_symbols(stitches, symbol)}
  />
  <path class="symbol solid corners" d={paths.corner_marks(stitches)}/>
}

// The numbers at every tenth line, and the arrows that point to the middle of the design.
view Rulers(shown: Area) {
  (left, top) = (shown.columns.start * unit, shown.rows.start * unit)
  (middle_x, middle_y) = (work.chart.width * unit / 2, work.chart.height * unit / 2)

  for x in lines_in(shown.columns, 10) {
    if x > 0 {
      <text x={x * unit} y={top - 8} text-anchor="middle">"{x}"</text>
    }
  }
  for y in lines_in(shown.rows, 10) {
    if y > 0 {
      <text x={left - 8} y={y * unit + 2} text-anchor="end">"{y}"</text>
    }
  }
  if left <= middle_x <= shown.columns.end * unit {
    <path class="middle" d="M{middle_x} {top - 1}l-3.5-5h7z"/>
  }
  if top <= middle_y <= shown.rows.end * unit {
    <path class="middle" d="M{left - 1} {middle_y}l-5-3.5v7z"/>
  }
}

pub view Box(area: Area, ...rect) {
  <rect
    x={area.columns.start * unit}
    y={area.rows.start * unit}
    width={area.columns.size() * unit}
    height={area.rows.size() * unit}
    ...
  />
}
