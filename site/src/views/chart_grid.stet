// The squares of one printed page, and all that's drawn on them.
import ../paint/paths { unit }
import ../rules/layers { Layer }
import ../rules/pages { ChartPage }
import ../rules/tints { shading, tint_of }
import ../state/work
import ./backstitch_lines { Lines, batches_of }
import ./marks { Box, Marks }
import ./rulers { Rulers, gutter }

// How much of a sheet's height a full chart takes.
const chart_ems = 60.0

pub view ChartGrid(page: ChartPage, layers: [Layer]) {
  live drawn = batches_of(page, layers, work.chart)
  live sides = @drawn.filter(((batch, _)) => batch.ground == :side)
  live repeated_sides =
    @sides.filter(((batch, _)) => batch.is_repeated).flat_map(((_, links)) => links)

  layout = work.design.layout
  (left, top) = (page.shown.columns.start * unit, page.shown.rows.start * unit)

  // The drawing is sized against a full page, so that squares are the same size on every page.
  width = (layout.scale.columns + layout.overlap + 1) * unit + gutter
  full_height = (layout.scale.rows + layout.overlap + 1) * unit + gutter
  height = (page.shown.rows.size() + 1) * unit + gutter

  <svg
    class="chart"
    style.height="{chart_ems * F64(height) / F64(full_height)}em"
    viewBox="{left - gutter} {top - gutter} {width} {height}"
    role="img"
    aria-label="Symbol chart"
  >
    for i, strip in page.repeats() key i {
      <Box class="shaded" fill="{shading.color()}" area={strip}/>
    }
    for layer in layers key layer.entry.floss {
      if layout.is_in_color {
        <path
          class="tint"
          fill="{tint_of(layer.entry.floss).color()}"
          d={paths.patches(layer.stitches.filter(placed => page.own.has(placed.square)))}
        />
      }
    }
    // The shading spreads round a repeated backstitch, which may be on the very edge of its strip.
    if not @repeated_sides.is_empty() {
      <path
        class="spread"
        stroke="{shading.color()}"
        d={paths.backstitch_threads(@repeated_sides)}
      />
    }
    <path class="fine" d={paths.grid_lines(page.shown, 1)}/>
    <path class="heavy" d={paths.grid_lines(page.shown, 10)}/>
    <Box class="border" area={page.own}/>
    <Lines batches={@sides}/>
    for layer in layers key layer.entry.floss { <Crosses layer={layer}/> }
    <Lines batches={@drawn.filter(((batch, _)) => batch.ground != :side)}/>
    <Rulers shown={page.shown} whole={page.whole}/>
  </svg>
}

view Crosses(layer: Layer) {
  (clear, crossed) = layer.split_by(work.chart.backstitching)

  if not clear.is_empty() {
    <Marks symbol={layer.entry.symbol} stitches={clear} is_crossed={false}/>
  }
  if not crossed.is_empty() {
    <Marks symbol={layer.entry.symbol} stitches={crossed} is_crossed={true}/>
  }
}
