// Paints backstitch over the crosses. All lengths here are in the canvas's own pixels.
import browser
import extra/gestures { Placement }
import ../rules/backstitch { Backstitching }
import ./travel { stroke_thread, trace_span }
import ../rules/needle { Span }

pub fn paint_backstitch(
  pen: CanvasRenderingContext2D,
  backstitching: Backstitching,
  place: Placement,
) {
  for floss, _ in backstitching.styles {
    threads = Path2D()
    for link in backstitching.links_of(floss) {
      trace_span(threads, Span { from: link.start, to: link.end() }, place)
    }

    stroke_thread(pen, threads, floss.color(), max(place.scale * 0.2, 1.0))
  }
}
