// The chart's colors, each with its symbol and its count.
import icons { Icon }
import widgets/menus { Menu, MenuItem }
import widgets/toasts
import ../rules/chart { KeyEntry }
import ../rules/counts { backstitches_text, count_of, stitches_text }
import ../rules/floss { Floss }
import ../rules/symbols { Symbol }
import ../state/tools
import ../state/work
import ./floss_picker { FlossPicker }
import ./swatch { LineSwatch, Swatch }

type Purpose = add | replace(Floss)

pub view ColorKey() {
  var picking: Purpose? = none

  fn pick(floss: Floss) {
    match @picking.take() else return {
      :add => work.change(design => _ = design.chart.add_color(floss))
      :replace(replaced) => work.change(design => design.chart.replace_color(replaced, floss))
    }

    if work.chart.has_color(floss) { return tools.choose_floss(floss) }
    toasts.show("All {Symbol.all.size} symbols are in use. Remove a color first.", kind: :warning)
  }

  <section class="panel" aria-label="Colors">
    <header>
      <h2>"Colors"</h2>
      <button class="small" on.click={@picking = :add}><Icon name={icons.plus}/>"Add color"</button>
    </header>
    if work.chart.key.is_empty() { <p class="muted">"Add a color to start stitching."</p> }
    <ul class="color-key" tabindex="-1">
      for entry in work.chart.key key entry.floss {
        <ColorRow entry={entry} on.replace={@picking = :replace(entry.floss)}/>
      }
    </ul>
    if @picking is some(purpose) {
      <FlossPicker
        title={if purpose is :replace(floss) { "Replace {floss.label()}" } else { "Add a color" }}
        on.pick={pick(value)}
        on.close={@picking = none}
      />
    }
  </section>
}

view ColorRow(entry: KeyEntry, on.replace) {
  live count = count_of(work.chart, entry.floss).total()
  live backstitches = work.chart.backstitching.links_of(entry.floss).size

  fn remove() {
    if @count + @backstitches > 0 {
      toasts.show("Unpicked {stitches_text(@count, @backstitches)} of {entry.floss.label()}.")
    }

    work.change(design => design.chart.remove_color(entry.floss))
  }

  <li>
    <button
      class="plain choice"
      aria-pressed={tools.floss == entry.floss}
      on.click={tools.choose_floss(entry.floss)}
    >
      <Swatch entry={entry}/>
      <span class="name"><b>{entry.floss.code}</b>" {entry.floss.title}"</span>
      if work.chart.backstitching.styles.get(entry.floss) is some(style) {
        <small class="backstitches muted">
          <LineSwatch style={style}/>{backstitches_text(@backstitches)}
        </small>
      }
      <span class="number muted">{@count.with_commas()}</span>
    </button>
    <Menu class="ghost icon small" aria-label="Change {entry.floss.code}">
      view label() { <Icon name={icons.ellipsis_vertical}/> }
      <MenuItem on.click={on.replace()}>"Replace with another color…"</MenuItem>
      <MenuItem on.click={remove()}>"Remove, and unpick its stitches"</MenuItem>
    </Menu>
  </li>
}
