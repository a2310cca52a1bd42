// The marks that lie over the cloth. They're apart from the canvas, so that moving the pointer
// doesn't repaint the stitches.
import ../rules/grid { Square }
import ../state/camera
import ../state/gesture
import ../state/tidying
import ../state/work

live rings = tidying.lone.map(speck => ring_around(speck.square)).join("")

fn ring_around(square: Square) -> Text {
  "M{square.x} {square.y}m-.4 .5a.9 .9 0 1 0 1.8 0a.9 .9 0 1 0-1.8 0"
}

pub view Overlay() {
  place = camera.placement

  <svg aria-hidden="true">
    <g transform="translate({place.x} {place.y}) scale({place.scale})">
      if tidying.shows_rings { <path class="rings" d={@rings}/> }
      if tidying.spotlit is some(square) {
        <circle
          class="spotlight"
          cx={F64(square.x) + 0.5}
          cy={F64(square.y) + 0.5}
          r={0.8 + 12.0 / place.scale}
        />
      }
      if gesture.cursor is some(square) and work.chart.has_square(square) {
        <rect x={square.x} y={square.y} width="1" height="1"/>
      }
    </g>
  </svg>
}
