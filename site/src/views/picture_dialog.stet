// Starts a design from a picture on this device.
import browser
import icons { Icon }
import uploads { DropZone, FileButton }
import widgets/dialog { Dialog }
import ../paint/paths { unit }
import ../rules/chart { Chart, Side }
import ../rules/design { Design }
import ../rules/picture { ColorLimit, Picture }
import ../state/work
import ./sizing { ReplacementNote }

pub view PictureDialog(on.start: Design, on.close) {
  var title = ""
  var bitmap: ImageBitmap? = none
  var is_unreadable = false
  var longer_side: Side = 70
  var most_colors: ColorLimit = 12
  var leaves_white_bare = false
  var shrunk: Picture? = none
  live converted = @shrunk?.chart(@most_colors, @leaves_white_bare)

  action choose(file: File) {
    restart if running

    @bitmap = await decode(file)
    @is_unreadable = @bitmap is none
    @title = Files.name(file).cut_last('.').0.first_bytes(60)
  }

  task resample {
    restart on @bitmap, @longer_side

    @shrunk = if @bitmap is some(image) { shrink(image, @longer_side) } else { none }
  }

  <Dialog aria-label="Start from a picture" on.close={on.close()}>
    <h2>"Start from a picture"</h2>
    <form
      on.submit={
        if @converted is some(chart) { on.start(Design { ..work.design, title: @title, chart }) }
      }
    >
      <ReplacementNote/>
      <DropZone class="picture" on.files={if value.first() is some(file) { choose(file) }}>
        if @converted is some(chart) { <Preview chart={chart}/> }
        if @is_unreadable {
          <p class="danger" role="alert">"That file couldn't be read as a picture."</p>
        }
        <FileButton accept="image/*" multiple={false} on.files={for file in value { choose(file) }}>
          <Icon name={icons.image}/>"Choose a picture"
        </FileButton>
      </DropZone>
      <div class="fields">
        <label>
          "{@longer_side} squares long"
          <input
            type="range"
            aria-label="Longer side"
            min="10"
            max="200"
            value={edit @longer_side}
          />
        </label>
        <label>
          "Up to {@most_colors} colors"
          <input type="range" aria-label="Most colors" min="2" max="40" value={edit @most_colors}/>
        </label>
      </div>
      <label>
        <input type="checkbox" checked={edit @leaves_white_bare}/>"Leave white as bare cloth"
      </label>
      <footer>
        <button type="button" on.click={on.close()}>"Cancel"</button>
        <button class="primary" disabled={@converted is none}>"Start"</button>
      </footer>
    </form>
  </Dialog>
}

view Preview(chart: Chart) {
  (width, height) = (chart.width * unit, chart.height * unit)

  <svg
    class="preview"
    viewBox="0 0 {width} {height}"
    role="img"
    aria-label="{chart.width} × {chart.height} squares in {chart.key.size.with_noun("color")}"
  >
    <rect width={width} height={height} fill="{work.fabric.cloth.color}"/>
    for entry in chart.key key entry.floss {
      <path fill="{entry.floss.color()}" d={paths.patches(chart.stitches_of(entry.floss))}/>
    }
  </svg>
}

fn decode(file: File) -> ImageBitmap? {
  bitmap = await window.create_image_bitmap(file) catch _ { return none }
  bitmap
}

fn shrink(bitmap: ImageBitmap, longer_side: Side) -> Picture? {
  scale = F64(longer_side) / F64(max(bitmap.width, bitmap.height))
  width = (F64(bitmap.width) * scale).round().to_int_clamped(1, longer_side)
  height = (F64(bitmap.height) * scale).round().to_int_clamped(1, longer_side)
  pen = try OffscreenCanvas(width, height).get_context("2d")

  // A photo is averaged as it shrinks, but pixel art stays sharp as it grows.
  pen.image_smoothing_enabled = scale < 1.0
  pen.image_smoothing_quality = :high
  pen.draw_image(bitmap, 0, 0, width, height)
  Picture { width, height, bytes: pen.get_image_data(0, 0, width, height).data.list() }
}
