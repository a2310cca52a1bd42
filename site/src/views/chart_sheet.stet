// One printed page of the symbol chart.
import ../paint/lines { Setting }
import ../paint/paths { half_symbol_scale, lines_in, middle_of, unit }
import ../rules/chart { Chart, KeyEntry, Placed }
import ../rules/counts { backstitches_text }
import ../rules/grid { Area }
import ../rules/line_styles { LineStyle }
import ../rules/links { Link }
import ../rules/pages { ChartPage }
import ../rules/symbols { Symbol }
import ../rules/tints { shading, tint_of }
import ../state/work
import ./backstitch_lines { Batch, Lines }
import ./swatch { LineSwatch, PrintedSwatch }

// One color, with its crosses and its backstitch.
pub data Layer { entry: KeyEntry, stitches: List<Placed>, style: LineStyle?, links: List<Link> }

// The room for numbers and arrows at the top and the left.
const gutter = 24

// How much of a sheet's height a full chart takes.
const chart_ems = 60.0

pub view ChartSheet(page: ChartPage, layers: [Layer]) {
  live shown = layers
    .map(layer => Layer {
      entry: layer.entry,
      stitches: layer.stitches.filter(placed => page.shown.has(placed.square)),
      style: layer.style,
      links: layer.links.filter(link => page.shown.has(link.square_in(page.whole))),
    })
    .filter(layer => not layer.stitches.is_empty() or not layer.links.is_empty())
  live has_backstitch = @shown.any(layer => not layer.links.is_empty())

  <Grid page={page} layers={@shown}/>
  <p>
    <b>"Stitches on this page. "</b>
    if not page.repeats().is_empty() {
      if @has_backstitch { "The squares and backstitches " } else { "The squares " }
      "shaded dark gray repeat earlier pages, and aren't counted again."
    }
  </p>
  <ul class="page-key" class.compact={@has_backstitch}>
    for layer in @shown key layer.entry.floss {
      if layer.stitches.is_empty() { continue }
      count = page.count(layer.stitches)
      <li>
        <PrintedSwatch entry={layer.entry}/>
        <b>"{layer.entry.floss.code}: "</b>
        if count.total() == 0 { "only shaded" } else { {count.label()} }
      </li>
    }
    if @shown.is_empty() { <li>"None"</li> }
  </ul>
  if @has_backstitch { <LineKey page={page} layers={@shown}/> }
}

view LineKey(page: ChartPage, layers: [Layer]) {
  <ul class="line-key">
    for layer in layers key layer.entry.floss {
      if layer.links.is_empty() { continue }
      style = layer.style else continue
      count = page.count_backstitches(layer.links)
      <li>
        <LineSwatch style={style}/>
        <b>"{layer.entry.floss.code}: "</b>
        if count == 0 { "backstitch only shaded" } else { {backstitches_text(count)} }
      </li>
    }
  </ul>
}

fn batches(page: ChartPage, layers: [Layer], chart: Chart) -> List<(Batch, List<Link>)> {
  var found = List<(Batch, List<Link>)>()
  for layer in layers {
    style = layer.style else continue
    grouped = layer.links.group_by(link => Batch {
      style,
      heading: link.heading,
      setting: setting_of(link, page, chart),
      is_repeated: not page.own.has(link.square_in(page.whole)),
    })

    found += grouped.into_list()
  }

  found
}

fn setting_of(link: Link, page: ChartPage, chart: Chart) -> Setting {
  if not link.is_diagonal() { return :side }
  if chart.at(link.square_in(page.whole)) is none { :bare } else { :crossed }
}

view Grid(page: ChartPage, layers: [Layer]) {
  live drawn = batches(page, layers, work.chart)
  live sides = @drawn.filter(((batch, _)) => batch.setting == :side)
  live repeated_sides =
    @sides.filter(((batch, _)) => batch.is_repeated).flat_map(((_, links)) => links)

  layout = work.design.layout
  (left, top) = (page.shown.columns.start * unit, page.shown.rows.start * unit)

  // The drawing is sized against a full page, so that squares are the same size on every page.
  width = (layout.scale.columns + layout.overlap + 1) * unit + gutter
  full_height = (layout.scale.rows + layout.overlap + 1) * unit + gutter
  height = (page.shown.rows.size() + 1) * unit + gutter

  <svg
    class="chart"
    style.height="{chart_ems * F64(height) / F64(full_height)}em"
    viewBox="{left - gutter} {top - gutter} {width} {height}"
    role="img"
    aria-label="Symbol chart"
  >
    for i, strip in page.repeats() key i {
      <Box class="shaded" fill="{shading.color()}" area={strip}/>
    }
    for layer in layers key layer.entry.floss {
      if layout.is_in_color {
        <path
          class="tint"
          fill="{tint_of(layer.entry.floss).color()}"
          d={paths.patches(layer.stitches.filter(placed => page.own.has(placed.square)))}
        />
      }
    }
    // The shading spreads round a repeated backstitch, which may be on the very edge of its strip.
    if not @repeated_sides.is_empty() {
      <path
        class="spread"
        stroke="{shading.color()}"
        d={paths.backstitch_threads(@repeated_sides)}
      />
    }
    <path class="fine" d={paths.grid_lines(page.shown, 1)}/>
    <path class="heavy" d={paths.grid_lines(page.shown, 10)}/>
    <Box class="border" area={page.own}/>
    <Lines batches={@sides}/>
    for layer in layers key layer.entry.floss { <Crosses layer={layer}/> }
    <Lines batches={@drawn.filter(((batch, _)) => batch.setting != :side)}/>
    <Rulers shown={page.shown} whole={page.whole}/>
  </svg>
}

view Crosses(layer: Layer) {
  backstitching = work.chart.backstitching
  crossed = layer.stitches.filter(placed => backstitching.lies_across(placed.square))

  if crossed.size < layer.stitches.size {
    <Marks
      symbol={layer.entry.symbol}
      stitches={layer.stitches.filter(placed => not backstitching.lies_across(placed.square))}
    />
  }
  if not crossed.is_empty() {
    <CrossedMarks symbol={layer.entry.symbol} stitches={crossed}/>
  }
}

// The marks of crosses that have a backstitch across them.
pub view CrossedMarks(symbol: Symbol, stitches: [Placed]) {
  <path
    class="symbol crossed"
    class.solid={symbol.is_solid}
    transform="scale({half_symbol_scale})"
    d={paths.small_symbols(stitches, symbol)}
  />
  <path class="symbol solid wide-corners" d={paths.wide_corner_marks(stitches)}/>
}

pub view Marks(symbol: Symbol, stitches: [Placed]) {
  <path class="symbol full" class.solid={symbol.is_solid} d={paths.full_symbols(stitches, symbol)}/>
  <path
    class="symbol half"
    class.solid={symbol.is_solid}
    transform="scale({half_symbol_scale})"
    d={paths.half_symbols(stitches, symbol)}
  />
  <path class="symbol solid corners" d={paths.corner_marks(stitches)}/>
}

// The numbers at every tenth line, and the arrows that point to the middle of the design.
view Rulers(shown: Area, whole: Area) {
  (left, top) = (shown.columns.start * unit, shown.rows.start * unit)
  (middle_x, middle_y) = (middle_of(whole.columns), middle_of(whole.rows))

  for x in lines_in(shown.columns, 10) {
    if x > 0 {
      <text x={x * unit} y={top - 8} text-anchor="middle">"{x}"</text>
    }
  }
  for y in lines_in(shown.rows, 10) {
    if y > 0 {
      <text x={left - 8} y={y * unit + 2} text-anchor="end">"{y}"</text>
    }
  }
  if left <= middle_x <= shown.columns.end * unit {
    <path class="middle" d="M{middle_x} {top - 1}l-3.5-5h7z"/>
  }
  if top <= middle_y <= shown.rows.end * unit {
    <path class="middle" d="M{left - 1} {middle_y}l-5-3.5v7z"/>
  }
}

pub view Box(area: Area, ...rect) {
  <rect
    x={area.columns.start * unit}
    y={area.rows.start * unit}
    width={area.columns.size() * unit}
    height={area.rows.size() * unit}
    ...
  />
}
