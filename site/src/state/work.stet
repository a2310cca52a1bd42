// The design that's open, and its history. Each change is saved in the browser at once.
import storage
import extra/undo { History }
import ../rules/design { Design }
import ../rules/design_file { to_file }
import ../rules/sampler { sampler }
import ../rules/stitched { stitched_area }
import ../rules/thread { estimate_all, usage_of_all }

// The settings that change bit by bit, as they're typed or slid.
pub type Setting = title | hop_limit | threads_per_inch | spare_percent

data Adjustment { setting: Setting, before: Design }

live saved = storage.slot(
  "design",
  to_file(sampler()),
  from_text: design_file.parse,
  area: :unsent,
  on.outside_change: take_saved(),
)

pub live is_unreadable = @saved.is_unreadable
pub live is_in_browser = @saved.found is not none and not @is_unreadable

pub var design = saved_design()
var history = History<Design>.new(max_steps: 100)

// The latest step stays out of the history while it's being adjusted, since recording it would end
// Redo for good, and it may yet come to nothing.
var open_step: Adjustment? = none

pub live is_example = @design == sampler()
pub live chart = @design.chart
pub live stitched = stitched_area(@chart)
pub live has_backstitch = not @chart.backstitching.stitches.is_empty()
pub live fabric = @design.fabric
pub live estimates = estimate_all(@chart, @fabric)
pub live usage = usage_of_all(@estimates)

pub live can_undo = @open_step is not none or @history.can_undo()
pub live can_redo = @open_step is none and @history.can_redo()

fn saved_design() -> Design {
  @saved.value.design() else panic("`parse` let a damaged file through")
}

fn take_saved() {
  // If the browser's data has been cleared, the open design is the only copy.
  if not @is_in_browser { return }

  // Undo would erase the other tab's work, so the history goes.
  @design = saved_design()
  @history.clear()
  @open_step = none
}

fn save() { @saved.set(to_file(@design)) }

fn close_step() {
  if @open_step.take() is some(step) { @history.record(step.before) }
}

// Makes a change that Undo takes back as one step.
pub fn change(make_change: fn(edit Design)) {
  var changed = @design
  make_change(edit changed)
  if changed == @design { return }
  close_step()
  @history.record(replace(edit @design, changed))
  save()
}

// Like `change`, but several adjustments in a row to one setting are a single step, or none at all
// if they end where they began.
pub fn adjust(setting: Setting, make_change: fn(edit Design)) {
  var changed = @design
  make_change(edit changed)
  if changed == @design { return }
  if @open_step?.setting != setting {
    close_step()
    @open_step = Adjustment { setting, before: @design }
  } else if @open_step?.before == changed {
    @open_step = none
  }

  @design = changed
  save()
}

pub fn undo() {
  close_step()
  @history.undo(edit @design)
  save()
}

pub fn redo() {
  close_step()
  @history.redo(edit @design)
  save()
}
