// The controls that only one tool needs.
import ../rules/lettering
import ../state/selection
import ../state/tools
import ../state/work

pub view ToolOptions() {
  if tools.tool == :letters { <LetteringOptions/> }
  if tools.tool == :select { <SelectionOptions/> }
}

view LetteringOptions() {
  live missing = lettering.missing_from(tools.words)

  <input
    aria-label="Words"
    placeholder="Words to stitch"
    maxlength="60"
    value={tools.words}
    on.input={tools.set_words(value)}
  />
  <small class="muted lettering-note">
    if selection.held is some(motif) {
      "This takes {motif.width} of the {work.chart.width} squares across."
    }
    if not @missing.is_empty() { " The alphabet has no {@missing.join(" or ")}." }
  </small>
}

view SelectionOptions() {
  <div class="row" style.gap="0.375rem" tabindex="-1">
    if selection.held is none {
      <button class="small" disabled={selection.area is none} on.click={selection.copy_area()}>
        "Copy"
      </button>
      <button class="small" disabled={selection.area is none} on.click={selection.cut_area()}>
        "Cut"
      </button>
      <button class="small" disabled={selection.area is none} on.click={selection.clear_area()}>
        "Clear"
      </button>
    } else {
      <button class="small" on.click={selection.flip()}>"Flip"</button>
      <button class="small" on.click={selection.drop()}>"Done"</button>
      <small class="muted">"Click to place it."</small>
    }
  </div>
}
