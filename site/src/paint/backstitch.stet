// Paints backstitch over the crosses. All lengths here are in the canvas's own pixels.
import browser
import extra/gestures { Placement }
import ../rules/chart { Chart }
import ../rules/grid { Area }
import ../rules/needle { Span }
import ./cloth { smallest_sprite, visible }
import ./travel { stroke_thread, trace_span }

pub fn paint_backstitch(pen: CanvasRenderingContext2D, chart: Chart, place: Placement) {
  in_view = Area {
    columns: visible(place.x, pen.canvas.width, chart.width, place.scale),
    rows: visible(place.y, pen.canvas.height, chart.height, place.scale),
  }

  for floss, _ in chart.backstitching.styles {
    threads = Path2D()
    for link in chart.backstitching.links_of(floss) {
      if link.is_within(in_view) {
        trace_span(threads, Span { from: link.start, to: link.end() }, place)
      }
    }

    if place.scale >= smallest_sprite {
      stroke_thread(pen, threads, floss.color(), place.scale * 0.2)
    } else {
      // A hairline is much quicker to draw, and an edging would hide squares this small.
      pen.line_width = 1
      pen.stroke_style = "{floss.color()}"
      pen.stroke(threads)
    }
  }
}
