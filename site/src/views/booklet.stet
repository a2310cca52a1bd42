// The pattern as it's printed, and the choices about how.
import icons { Icon }
import ../rules/layers { Layer }
import ../rules/pages { Scale, paginate }
import ../state/work
import ./chart_sheet { ChartSheet }
import ./cover { Cover }
import ./floss_table { FlossTable }

// The cover and the key come before the chart.
const first_chart_page = 3

live layout = work.design.layout
live chart_pages = paginate(work.stitched, @layout)
live page_count = first_chart_page - 1 + @chart_pages.size

live layers = work.estimates.map(it => Layer.of(work.chart, it.entry))

pub view Booklet() {
  (width, height) = work.stitched.size()

  <div class="printing">
    <Options/>
    <div class="sheets">
      <Sheet number={1} subject="{width} × {height} squares">
        <Cover layers={@layers} pages={@chart_pages} first_number={first_chart_page}/>
      </Sheet>
      <Sheet number={2} subject="Key and shopping list">
        <FlossTable is_for_paper={true}/>
      </Sheet>
      for i, page in @chart_pages key i {
        <Sheet
          number={first_chart_page + i}
          subject="Columns {page.own.columns.label()}, rows {page.own.rows.label()}"
        >
          <ChartSheet page={page} layers={@layers}/>
        </Sheet>
      }
    </div>
  </div>
}

view Sheet(number: Int, subject: Str, children: view()) {
  <article class="sheet light" id="page-{number}" aria-label="Page {number}">
    <div class="contents">
      <header>
        <b>{work.design.shown_title()}</b>
        <span class="subject">{subject}</span>
        <span>"Page {number} of {@page_count}"</span>
      </header>
      children()
    </div>
  </article>
}

view Options() {
  <section class="panel" aria-label="Print options">
    <h2>"Your pattern"</h2>
    <label>
      "Title"
      <input
        maxlength="60"
        value={work.design.title}
        on.input={work.adjust(:title, design => design.title = value)}
      />
    </label>
    <label>
      "Squares"
      <select value={@layout.scale} on.change={work.change(design => design.layout.scale = value)}>
        for scale in Scale.all {
          <option value={scale.name}>"{scale.title}, {scale.columns} × {scale.rows} a page"</option>
        }
      </select>
    </label>
    <label>
      "Overlap"
      <select
        aria-label="Overlap"
        value={@layout.overlap}
        on.change={work.change(design => design.layout.overlap = value)}
      >
        <option value="0">"None"</option>
        for squares in 1..=5 {
          <option value="{squares}">{squares.with_noun("square")}</option>
        }
      </select>
      <small>
        "Repeated squares are shaded, and only counted on the page that they come from."
      </small>
    </label>
    <label>
      <input
        type="checkbox"
        role="switch"
        checked={@layout.is_in_color}
        on.change={work.change(design => design.layout.is_in_color = checked)}
      />
      "Tint the squares"
    </label>
    <button class="primary" on.click={Window.print()}>
      <Icon name={icons.printer}/>"Print {@page_count} pages"
    </button>
    <small class="muted">
      "They fit A4 or Letter paper. For a file, choose Save as PDF as the printer."
    </small>
  </section>
}
