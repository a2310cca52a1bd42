// The marks that lie over the cloth. They're apart from the canvas, so that moving the pointer
// doesn't repaint the stitches.
import ../state/camera
import ../state/gesture
import ../state/work

pub view Overlay() {
  place = camera.placement

  <svg aria-hidden="true">
    <g transform="translate({place.x} {place.y}) scale({place.scale})">
      if gesture.cursor is some(square) and work.design.chart.has_square(square) {
        <rect x={square.x} y={square.y} width="1" height="1"/>
      }
    </g>
  </svg>
}
