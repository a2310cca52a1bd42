// Paints the thread that lies behind the cloth, as if the cloth were sheer.
import browser
import colors { Color }
import math { tau }
import extra/gestures { Placement }
import ../rules/grid { Hole }
import ../rules/needle { Span, Worked }
import ../rules/runs { Run }
import ../rules/thread { Estimate }
import ./sprites { ink_on }

pub fn paint_travel(pen: CanvasRenderingContext2D, estimate: Estimate, place: Placement) {
  (threads, starts) = (Path2D(), Path2D())
  for run in estimate.crosses.runs { trace_run(threads, starts, run, place) }
  for run in estimate.backstitch.runs { trace_run(threads, starts, run, place) }

  color = estimate.entry.floss.color()
  stroke_thread(pen, threads, color, max(place.scale * 0.16, 1.0))
  pen.fill_style = "{ink_on(color)}"
  pen.fill(starts)
  pen.stroke(starts)
}

fn trace_run<S: Worked>(threads: Path2D, starts: Path2D, run: Run<S>, place: Placement) {
  trace_dot(starts, run.steps[0].entry(), place)
  for step in run.steps {
    if step.behind() is some(span) { trace_span(threads, span, place) }
  }

  for span in run.hops() {
    if span.from != span.to { trace_span(threads, span, place) }
  }
}

pub fn stroke_thread(pen: CanvasRenderingContext2D, threads: Path2D, color: Color, thickness: F64) {
  pen.line_cap = :round

  // The edging shows up thread that's the color of the cloth.
  for (width, shade) in [(thickness + 1.5, ink_on(color).with_alpha(110)), (thickness, color)] {
    pen.line_width = width
    pen.stroke_style = "{shade}"
    pen.stroke(threads)
  }
}

fn trace_dot(path: Path2D, hole: Hole, place: Placement) {
  (x, y) = position(hole, place)
  radius = max(place.scale * 0.3, 2.0)
  path.move_to(x + radius, y)
  path.arc(x, y, radius, 0, tau)
}

pub fn trace_span(path: Path2D, span: Span, place: Placement) {
  (from, to) = (position(span.from, place), position(span.to, place))
  path.move_to(from.0, from.1)
  path.line_to(to.0, to.1)
}

fn position(hole: Hole, place: Placement) -> (F64, F64) {
  (place.x + F64(hole.x) * place.scale, place.y + F64(hole.y) * place.scale)
}
