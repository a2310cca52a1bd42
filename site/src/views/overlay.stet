// The marks that lie over the cloth. They're apart from the canvas, so that moving the pointer
// doesn't repaint the stitches.
import ../paint/paths { unit }
import ../rules/grid { Square }
import ../rules/motifs { Motif }
import ../state/camera
import ../state/gesture
import ../state/selection
import ../state/tidying
import ../state/tools
import ../state/work

live rings = tidying.lone.map(speck => ring_around(speck.square)).join("")

fn ring_around(square: Square) -> Text {
  "M{square.x} {square.y}m-.4 .5a.9 .9 0 1 0 1.8 0a.9 .9 0 1 0-1.8 0"
}

pub view Overlay() {
  place = camera.placement

  <svg aria-hidden="true">
    <g transform="translate({place.x} {place.y}) scale({place.scale})">
      if tidying.shows_rings { <path class="rings" d={@rings}/> }
      if tidying.spotlit is some(square) {
        <circle
          class="spotlight"
          cx={F64(square.x) + 0.5}
          cy={F64(square.y) + 0.5}
          r={0.8 + 12.0 / place.scale}
        />
      }
      if tools.tool.shape is not none or tools.tool.is_for_backstitch() { <MirrorLines/> }
      if gesture.line is some(stroke) {
        <path
          class="dashed"
          d="M{stroke.from.x} {stroke.from.y}L{stroke.end().x} {stroke.end().y}"
        />
      }
      if gesture.outlined is some(area) {
        <rect
          class="dashed"
          x={area.columns.start}
          y={area.rows.start}
          width={area.columns.size()}
          height={area.rows.size()}
        />
      }
      if gesture.cursor is some(middle) and selection.held is some(motif) {
        <Ghost motif={motif} middle={middle}/>
      } else if gesture.cursor is some(square) and work.chart.has_square(square) {
        <rect x={square.x} y={square.y} width="1" height="1"/>
      } else if gesture.hole is some(hole)
          and hole.is_on_grid(work.chart.width, work.chart.height) {
        <circle cx={hole.x} cy={hole.y} r={0.15 + 3.0 / place.scale}/>
      }
    </g>
  </svg>
}

view MirrorLines() {
  (width, height) = (F64(work.chart.width), F64(work.chart.height))

  if tools.mirror.is_left_right { <path class="dashed" d="M{width / 2.0} 0V{height}"/> }
  if tools.mirror.is_top_bottom { <path class="dashed" d="M0 {height / 2.0}H{width}"/> }
}

// Where a motif would be stamped.
view Ghost(motif: Motif, middle: Square) {
  <g class="ghost-motif" transform="scale({1.0 / F64(unit)})">
    for floss, stitches in motif.crosses_centered_on(middle)
        .group_by(placed => placed.stitch.floss) {
      <path fill="{floss.color()}" d={paths.patches(stitches)}/>
    }
    for floss, backstitches in motif.backstitches_centered_on(middle).group_by(it => it.floss) {
      <path
        class="backstitch"
        stroke="{floss.color()}"
        d={paths.backstitch_threads(backstitches.map(it => it.link))}
      />
    }
  </g>
}
