// A shade card to choose a floss from, by eye or by name.
import text_search
import widgets/combobox { Combobox }
import widgets/dialog { Dialog }
import ../paint/sprites { ink_on }
import ../rules/floss { Floss }
import ../state/work

pub view FlossPicker(title: Str, on.pick: Floss, on.close) {
  var query = ""

  // An exact number comes first, so that Enter takes 368 and not 3687.
  live matches = Floss.all
    .filter(floss => text_search.contains("DMC {floss.label()}", @query.trim()))
    .sorted_by(floss => not @query.words().list().has(floss.code))

  <Dialog class="shade-card" aria-label={title} on.close={on.close()}>
    <h2>{title}</h2>
    <Combobox
      aria-label="Search by DMC number or name"
      placeholder="Search by DMC number or name"
      text={@query}
      options={@matches}
      mode={:auto_highlight}
      no_options="No floss on this card matches."
      on.input={@query = value}
      on.pick={on.pick(value)}
    >
      view row(floss) {
        <span class="dab" style.background-color="{floss.color()}"></span>{floss.label()}
      }
    </Combobox>
    <div class="shades">
      for floss in Floss.all {
        <button
          class="plain"
          aria-label={floss.label()}
          data-tip={floss.title}
          style.background-color="{floss.color()}"
          style.color="{ink_on(floss.color())}"
          on.click={on.pick(floss)}
        >
          if work.chart.has_color(floss) { "✓ " }
          {floss.code}
        </button>
      }
    </div>
    <footer>
      <small class="muted">
        "Screens only approximate the dyes, so check a shade in the shop."
      </small>
      <button on.click={on.close()}>"Cancel"</button>
    </footer>
  </Dialog>
}
