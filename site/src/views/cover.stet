// The pattern's first page: the finished piece, what it needs, and how to read the chart.
import ../paint/paths { middle_of, unit }
import ../paint/sprites { ink_on }
import ../rules/chart { Kind, Placed, Stitch }
import ../rules/grid { Area, Band, Square }
import ../rules/layers { Layer }
import ../rules/line_styles { LineStyle }
import ../rules/links { diagonals_of }
import ../rules/pages { ChartPage }
import ../rules/tints { Ink, paper, shading }
import ../state/work
import ./backstitch_lines { Batch, Lines }
import ./marks { Box, Marks }
import ./shopping { Summary }
import ./swatch { LineSwatch }

pub view Cover(layers: [Layer], pages: [ChartPage], first_number: Int) {
  <h2>{work.design.shown_title()}</h2>
  <Finished layers={layers}/>
  <Summary/>
  <div class="guides">
    <section>
      <h3>"Reading the chart"</h3>
      <Legend layers={layers}/>
    </section>
    <section>
      <h3>"How the pages fit together"</h3>
      <PageMap pages={pages} first_number={first_number}/>
    </section>
  </div>
}

view Finished(layers: [Layer]) {
  (columns, rows) = (work.stitched.columns, work.stitched.rows)
  (width, height) = ((columns.size() + 4) * unit, (rows.size() + 4) * unit)

  <svg class="finished" viewBox="0 0 {width} {height}" role="img" aria-label="The finished piece">
    <rect width={width} height={height} fill="{work.fabric.cloth.color}"/>
    <g transform="translate({(2 - columns.start) * unit} {(2 - rows.start) * unit})">
      for layer in layers key layer.entry.floss {
        <path stroke="{layer.entry.floss.color()}" d={paths.threads(layer.stitches)}/>
      }
      for layer in layers key layer.entry.floss {
        if layer.links.is_empty() { continue }
        (color, threads) = (layer.entry.floss.color(), paths.backstitch_threads(layer.links))

        // The edging shows up backstitch that's on crosses of its own color.
        <path class="edging" stroke="{ink_on(color)}" d={threads}/>
        <path class="backstitch" stroke="{color}" d={threads}/>
      }
    </g>
  </svg>
}

view Legend(layers: [Layer]) {
  <ul>
    for kind in Kind.all {
      <li><Sample kind={kind} fill={paper}/>{kind.title}</li>
    }
    if layers.filter_map(layer => layer.style).first() is some(style) {
      <BackstitchLegend layers={layers} example={style}/>
    }
    <li><Sample kind={:full} fill={shading}/>"Repeated from another page. Stitch it once."</li>
    <li>"The arrows at the edges point to the middle."</li>
    <li>"Fasten off rather than hop more than {work.fabric.hop_limit} squares."</li>
  </ul>
}

view BackstitchLegend(layers: [Layer], example: LineStyle) {
  <li class="styles">
    "Backstitch:"
    for layer in layers key layer.entry.floss {
      style = layer.style else continue
      <span><LineSwatch style={style}/><b>" {layer.entry.floss.code}"</b></span>
    }
  </li>
  <li>
    <Sample kind={:full} crossed_by={example}/>"Backstitch over a full cross,"
    <Sample kind={:falling} crossed_by={example}/>"and along a half cross"
  </li>
}

// One square of a chart, which may have a backstitch across it.
view Sample(kind: Kind, fill: Ink? = none, crossed_by: LineStyle? = none) {
  placed = Placed { square: Square { x: 0, y: 0 }, stitch: Stitch { floss: :dmc_310, kind } }
  is_crossed = crossed_by is not none

  <svg class="sample" viewBox="0 0 {unit} {unit}" aria-hidden="true">
    if fill is some(ink) { <rect width={unit} height={unit} fill="{ink.color()}"/> }
    <Marks
      symbol={if is_crossed { :plus } else { :ring }}
      stitches={[placed]}
      is_crossed={is_crossed}
    />
    if crossed_by is some(style) {
      link = diagonals_of(placed.square)[0]
      <Lines batches={[(Batch { style, heading: link.heading, ground: :cross }, [link])]}/>
    }
  </svg>
}

// A page's number needs this many squares of the map each way. Only the last page across or down
// can have fewer, so its tile can grow without covering another.
const number_room = 20

fn with_room(band: Band) -> Band {
  Band { ..band, end: max(band.end, band.start + number_room) }
}

view PageMap(pages: [ChartPage], first_number: Int) {
  (columns, rows) = (work.stitched.columns, work.stitched.rows)
  (left, top) = (columns.start * unit, rows.start * unit)
  (width, height) = ((columns.size() + number_room) * unit, (rows.size() + number_room) * unit)

  // The margin has room for the tile of a page that's only a sliver.
  <svg
    class="page-map"
    viewBox="{left - 10} {top - 10} {width + 10} {height + 10}"
    preserveAspectRatio="xMinYMin"
    role="img"
    aria-label="Map of the pages"
  >
    for i, page in pages key i {
      tile = Area { columns: with_room(page.own.columns), rows: with_room(page.own.rows) }
      <Box class="tile" area={tile}/>
      <text x={middle_of(tile.columns)} y={middle_of(tile.rows)}>"{first_number + i}"</text>
    }
  </svg>
}
