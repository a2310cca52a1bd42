// The cloth, in a frame where it can be panned and zoomed.
import browser
import extra/gestures { Placement }
import extra/zoomable/buttons
import ../paint/cloth { paint_cloth, paint_stitches, paint_tens }
import ../paint/sprites { Look }
import ../state/camera { Frame }
import ../state/gesture
import ../state/input
import ../state/tools
import ../state/work
import ./overlay { Overlay }

var look = Look.stitches

pub view Stage() {
  task repaint {
    restart on gesture.preview, work.design.fabric, camera.placement, camera.frame, @look

    await next_draw()
    paint(document.element("canvas#cloth"))
  }

  <section class="stage" aria-label="Workspace">
    <div class="frame">
      <canvas
        id="cloth"
        role="application"
        tabindex="0"
        aria-label="Cloth. The arrow keys move from square to square, and Space uses the tool."
        class.panning={tools.tool == :hand}
        on.pointerdown={input.press(event)}
        on.pointermove={input.move(event)}
        on.pointerup={input.lift(event)}
        on.pointercancel={input.cancel(event)}
        on.pointerleave={gesture.leave()}
        on.keydown={input.key_down(event)}
        on.keyup={input.key_up(event)}
        on.blur={gesture.cancel()}
        on.mount={watch_size(element)}
        on.wheel.prevent={camera.follow(gestures.wheel(event))}
      ></canvas>
      <Overlay/>
      <buttons.Buttons
        can_zoom_in={camera.can_zoom_in}
        can_zoom_out={camera.can_zoom_out}
        on.zoom={camera.zoom_by(value)}
      />
    </div>
    <footer>
      <div class="segmented" role="group" aria-label="Show">
        for choice in Look.all {
          <button aria-pressed={choice == @look} on.click={@look = choice}>{choice.title}</button>
        }
      </div>
      <p class="readout muted" aria-live="polite">{readout()}</p>
    </footer>
  </section>
}

// What's under the cursor, or else how to use the tool.
fn readout() -> Text {
  square = gesture.cursor else return tools.tool.hint
  if not work.design.chart.has_square(square) { return tools.tool.hint }
  stitch = work.design.chart.at(square) else return "{square.label()}: bare cloth"
  "{square.label()}: {stitch.floss.label()}, {stitch.kind.title.lower_ascii()}"
}

fn watch_size(canvas: HTMLCanvasElement) { ResizeObserver(_ => measure(canvas)).observe(canvas) }

fn measure(canvas: HTMLCanvasElement) {
  (width, height) = (F64(canvas.client_width), F64(canvas.client_height))
  camera.set_frame(Frame { width, height, pixel_ratio: window.device_pixel_ratio })
}

fn paint(canvas: HTMLCanvasElement) {
  (ratio, shown) = (camera.frame.pixel_ratio, camera.placement)
  canvas.width = camera.frame.width * ratio
  canvas.height = camera.frame.height * ratio
  pen = canvas.get_context("2d") else return
  place = Placement { x: shown.x * ratio, y: shown.y * ratio, scale: shown.scale * ratio }
  chart = gesture.preview
  color = work.design.fabric.cloth.color
  paint_cloth(pen, chart, color, place)
  paint_stitches(pen, chart, @look, place)
  paint_tens(pen, chart, color, place)
}
