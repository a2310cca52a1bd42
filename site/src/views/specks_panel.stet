// The list of lone stitches, each with the colors that it could blend into.
import icons { Icon }
import ../rules/chart { Placed }
import ../rules/specks
import ../state/tidying
import ../state/work
import ./swatch { Swatch }

const most_suggestions = 3

pub view SpecksPanel() {
  <section class="panel" aria-label="Lone stitches" tabindex="-1">
    <header>
      <h2>"Lone stitches " <span class="badge">{tidying.lone.size.with_commas()}</span></h2>
      <button class="small" disabled={not tidying.can_blend} on.click={tidying.blend_all()}>
        <Icon name={icons.sparkles}/>"Blend all"
      </button>
    </header>
    if tidying.lone.is_empty() {
      <p class="muted">
        "Nothing to tidy. A stitch that touches none of its own color will show up here."
      </p>
    } else {
      <p class="muted">
        "These touch no stitch of their own color. Choose a neighbor's color to blend one in."
      </p>
      <ul class="specks" tabindex="-1">
        for speck in tidying.lone key (speck.square.x, speck.square.y) row_height 34 {
          <SpeckRow speck={speck}/>
        }
      </ul>
    }
    <footer>
      <label>
        <input
          type="checkbox"
          checked={tidying.shows_rings}
          on.change={tidying.show_rings(checked)}
        />
        "Ring them"
      </label>
      if tidying.kept_count > 0 {
        <button
          class="link"
          on.click={work.change(design => specks.forget_kept(edit design.chart))}
        >
          "Review {tidying.kept_count} kept"
        </button>
      }
      if not tidying.lone.is_empty() {
        <button class="link" on.click={work.change(design => specks.keep_all(edit design.chart))}>
          "Keep all"
        </button>
      }
    </footer>
  </section>
}

view SpeckRow(speck: Placed) {
  square = speck.square
  place = square.label().lower_ascii()

  <li on.pointerenter={tidying.point_at(square)} on.pointerleave={tidying.point_at(none)}>
    <button
      class="plain place"
      aria-label="Find {speck.stitch.floss.code} at {place}"
      data-tip={square.label()}
      on.click={tidying.go_to(square)}
      on.blur={tidying.point_at(none)}
    >
      <Swatch entry={work.chart.entry_for(speck.stitch.floss)}/>
      "{square.x + 1}, {square.y + 1}"
    </button>
    <Suggestions speck={speck} place={place}/>
    <button
      class="ghost icon small"
      aria-label="Keep {place}"
      data-tip="Keep it"
      on.click={work.change(design => specks.keep(edit design.chart, square))}
    >
      <Icon name={icons.check}/>
    </button>
    <button
      class="ghost icon small"
      aria-label="Unpick {place}"
      data-tip="Unpick it"
      on.click={work.change(design => design.chart.put(square, none))}
    >
      <Icon name={icons.eraser}/>
    </button>
  </li>
}

view Suggestions(speck: Placed, place: Str) {
  live offered = specks.suggestions(work.chart, speck.square)

  <span class="suggestions muted">
    if @offered.is_empty() {
      <small>"No neighbors"</small>
    } else {
      <Icon name={icons.arrow_right}/>
    }
    for floss in @offered.first_items(most_suggestions) {
      <button
        class="plain"
        aria-label="Blend {place} into {floss.code}"
        data-tip={floss.label()}
        on.click={work.change(design => specks.recolor(edit design.chart, speck.square, floss))}
      >
        <Swatch entry={work.chart.entry_for(floss)}/>
      </button>
    }
  </span>
}
