// The cloth, in a frame where it can be panned and zoomed.
import browser
import extra/gestures { Placement }
import extra/zoomable/buttons
import ../paint/cloth { paint_cloth, paint_stitches, paint_tens }
import ../paint/sprites { Look }
import ../state/camera { Frame }
import ../state/work

var look = Look.stitches

pub view Stage() {
  task repaint {
    restart on work.design.chart, work.design.fabric, camera.placement, camera.frame, @look

    await next_draw()
    paint(document.element("canvas#cloth"))
  }

  <section class="stage" aria-label="Workspace">
    <div class="frame">
      <canvas
        id="cloth"
        role="img"
        aria-label="Cloth"
        on.mount={watch_size(element)}
        on.wheel.prevent={camera.follow(gestures.wheel(event))}
      ></canvas>
      <buttons.Buttons
        can_zoom_in={camera.can_zoom_in}
        can_zoom_out={camera.can_zoom_out}
        on.zoom={camera.zoom_by(value)}
      />
    </div>
    <footer>
      <div class="segmented" role="group" aria-label="Show">
        for choice in Look.all {
          <button aria-pressed={choice == @look} on.click={@look = choice}>{choice.title}</button>
        }
      </div>
    </footer>
  </section>
}

fn watch_size(canvas: HTMLCanvasElement) { ResizeObserver(_ => measure(canvas)).observe(canvas) }

fn measure(canvas: HTMLCanvasElement) {
  (width, height) = (F64(canvas.client_width), F64(canvas.client_height))
  camera.set_frame(Frame { width, height, pixel_ratio: window.device_pixel_ratio })
}

fn paint(canvas: HTMLCanvasElement) {
  (ratio, shown) = (camera.frame.pixel_ratio, camera.placement)
  canvas.width = camera.frame.width * ratio
  canvas.height = camera.frame.height * ratio
  pen = canvas.get_context("2d") else return
  place = Placement { x: shown.x * ratio, y: shown.y * ratio, scale: shown.scale * ratio }
  chart = work.design.chart
  color = work.design.fabric.cloth.color
  paint_cloth(pen, chart, color, place)
  paint_stitches(pen, chart, @look, place)
  paint_tens(pen, chart, color, place)
}
