// The cloth, in a frame where it can be panned and zoomed.
import browser
import extra/gestures { Placement }
import extra/zoomable/buttons
import ../paint/backstitch { paint_backstitch }
import ../paint/cloth { paint_cloth, paint_stitches, paint_tens, smallest_sprite }
import ../paint/sprites { Look }
import ../paint/travel { paint_travel }
import ../rules/grid { Hole }
import ../rules/links { links_at }
import ../rules/thread { Estimate }
import ../state/camera { Frame }
import ../state/gesture
import ../state/input
import ../state/tools
import ../state/work
import ./overlay { Overlay }

var look = Look.stitches

// The color whose travel is drawn.
live traced: Estimate? = if @look == :travel {
  work.estimates.first_where(it => tools.floss == it.entry.floss)
} else {
  none
}

pub view Stage() {
  task repaint {
    restart on gesture.preview, work.fabric.cloth, camera.placement, camera.frame, @look, @traced

    await next_draw()
    paint(document.element("canvas#cloth"))
  }

  <section class="stage" aria-label="Workspace">
    <div class="frame">
      <canvas
        id="cloth"
        role="application"
        tabindex="0"
        aria-label="Cloth. The arrow keys move from square to square, or from hole to hole for backstitch, and Space uses the tool."
        class.panning={tools.tool == :hand}
        on.pointerdown={input.press(event)}
        on.pointermove={input.move(event)}
        on.pointerup={input.lift(event)}
        on.pointercancel={input.cancel(event)}
        on.pointerleave={gesture.leave()}
        on.keydown={input.key_down(event)}
        on.keyup={input.key_up(event)}
        on.blur={gesture.cancel()}
        on.mount={
          input.start_afresh()
          watch_size(element)
        }
        on.wheel.prevent={camera.follow(gestures.wheel(event))}
      ></canvas>
      <Overlay/>
      <buttons.Buttons
        can_zoom_in={camera.can_zoom_in}
        can_zoom_out={camera.can_zoom_out}
        on.zoom={camera.zoom_by(value)}
      />
    </div>
    <footer>
      <div class="segmented" role="group" aria-label="Show">
        for choice in Look.all {
          <button aria-pressed={choice == @look} on.click={@look = choice}>{choice.title}</button>
        }
      </div>
      if @look == :travel {
        <TravelCaption/>
      } else {
        <p class="readout muted" aria-live="polite">{readout()}</p>
      }
    </footer>
  </section>
}

view TravelCaption() {
  <p class="caption muted">
    if @traced is some(estimate) {
      <b>
        "{estimate.entry.floss.label()}: {estimate.run_count().with_noun("run")}, "
        "longest hop {estimate.longest_hop().to_fixed(1)} squares"
      </b>
      "Lines are thread behind the cloth, and a dot starts each run."
    } else {
      "Choose a color that has stitches, to see its thread behind the cloth."
    }
  </p>
}

// What's under the cursor, or else how to use the tool.
fn readout() -> Text {
  if gesture.hole is some(hole) { return hole_readout(hole) }
  square = gesture.cursor else return hint()
  if not work.chart.has_square(square) { return hint() }
  stitch = work.chart.at(square) else return "{square.label()}: bare cloth"
  "{square.label()}: {stitch.floss.label()}, {stitch.kind.title.lower_ascii()}"
}

fn hole_readout(hole: Hole) -> Text {
  if not hole.is_on_grid(work.chart.width, work.chart.height) { return hint() }
  var names = List<Text>()
  for link in links_at(hole) {
    if work.chart.backstitching.stitches.get(link) is some(floss) {
      _ = names.push_unique(floss.label())
    }
  }

  found = if names.is_empty() { "no backstitch" } else { "backstitch in {names.join(", ")}" }
  "Hole ({hole.x}, {hole.y}): {found}"
}

fn hint() -> Str {
  is_too_small = camera.placement.scale * camera.frame.pixel_ratio < smallest_sprite
  if @look == :symbols and is_too_small { "Zoom in to see the symbols." } else { tools.tool.hint }
}

fn watch_size(canvas: HTMLCanvasElement) { ResizeObserver(_ => measure(canvas)).observe(canvas) }

fn measure(canvas: HTMLCanvasElement) {
  (width, height) = (F64(canvas.client_width), F64(canvas.client_height))
  camera.set_frame(Frame { width, height, pixel_ratio: window.device_pixel_ratio })
}

fn paint(canvas: HTMLCanvasElement) {
  (ratio, shown) = (camera.frame.pixel_ratio, camera.placement)
  canvas.width = camera.frame.width * ratio
  canvas.height = camera.frame.height * ratio
  pen = canvas.get_context("2d") else return
  place = Placement { x: shown.x * ratio, y: shown.y * ratio, scale: shown.scale * ratio }
  chart = gesture.preview
  color = work.fabric.cloth.color
  paint_cloth(pen, chart, color, place)
  opacity = if @look == :travel { 0.18 } else { 1.0 }
  pen.global_alpha = opacity
  paint_stitches(pen, chart, @look, place)
  pen.global_alpha = 1
  paint_tens(pen, chart, color, place)
  pen.global_alpha = opacity
  paint_backstitch(pen, chart, place)
  pen.global_alpha = 1
  if @traced is some(estimate) { paint_travel(pen, estimate, place) }
}
