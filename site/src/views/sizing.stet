// The dialogs for starting a design and for resizing one.
import widgets/dialog { Dialog }
import ../rules/chart { Chart, Side }
import ../rules/counts { stitches_text }
import ../rules/design { Design }
import ../state/work

pub view NewDialog(on.start: Design, on.close) {
  var title = ""
  var width: Side? = 60
  var height: Side? = 50

  fn start() {
    (some(columns), some(rows)) = (@width, @height) else return
    on.start(Design { ..work.design, title: @title, chart: design.starter_chart(columns, rows) })
  }

  <Dialog aria-label="New design" on.close={on.close()}>
    <h2>"New design"</h2>
    <form on.submit={start()}>
      <ReplacementNote/>
      <label>
        "Title" <input maxlength="60" placeholder="Untitled sampler" value={edit @title}/>
      </label>
      <SizeFields width={edit @width} height={edit @height}/>
      <footer>
        <button type="button" on.click={on.close()}>"Cancel"</button>
        <button class="primary" disabled={@width is none or @height is none}>"Start"</button>
      </footer>
    </form>
  </Dialog>
}

pub view ReplacementNote() {
  <p class="muted">
    "This takes the place of “{work.design.shown_title()}”. To keep that, save it as a file first."
  </p>
}

pub view ResizeDialog(on.close) {
  var width: Side? = work.chart.width
  var height: Side? = work.chart.height
  var is_centered = true
  live resized = if @width is some(columns) and @height is some(rows) {
    some(work.chart.resized(columns, rows, @is_centered))
  } else {
    none
  }

  fn resize() {
    chart = @resized else return
    work.change(changed => changed.chart = chart)
    on.close()
  }

  <Dialog aria-label="Resize the grid" on.close={on.close()}>
    <h2>"Resize the grid"</h2>
    <form on.submit={resize()}>
      <SizeFields width={edit @width} height={edit @height}/>
      <label><input type="checkbox" checked={edit @is_centered}/>"Keep the design centered"</label>
      if @resized is some(chart) { <LossWarning resized={chart}/> }
      <footer>
        <button type="button" on.click={on.close()}>"Cancel"</button>
        <button class="primary" disabled={@resized is none}>"Apply"</button>
      </footer>
    </form>
  </Dialog>
}

view LossWarning(resized: Chart) {
  crosses = work.chart.cross_count() - resized.cross_count()
  backstitches = work.chart.backstitching.stitches.size - resized.backstitching.stitches.size

  if crosses + backstitches > 0 {
    <p class="alert warning" role="status">
      "This cuts off {stitches_text(crosses, backstitches)}."
    </p>
  }
}

view SizeFields(edit width: Side?, edit height: Side?) {
  <div class="fields">
    <label>"Squares across" <input type="number" min="1" max="200" value={edit @width}/></label>
    <label>"Squares down" <input type="number" min="1" max="200" value={edit @height}/></label>
  </div>
  if @width is some(columns) and @height is some(rows) {
    <p class="muted">"That's {work.fabric.size_text(columns, rows)} on your fabric."</p>
  } else {
    <p class="danger">"Each side can be 1 to 200 squares."</p>
  }
}
