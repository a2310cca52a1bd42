// The design that's open, and its history.
import extra/undo { History }
import ../rules/design { Design }
import ../rules/sampler { sampler }
import ../rules/thread { estimate_all }

// The settings that change bit by bit, as they're typed or slid.
pub type Setting = title | hop_limit

pub var design = sampler()
var history = History<Design>.new(max_steps: 100)
var last_adjusted: Setting? = none

live chart = @design.chart
live fabric = @design.fabric
pub live estimates = estimate_all(@chart, @fabric)

pub live can_undo = @history.can_undo()
pub live can_redo = @history.can_redo()

// Makes a change that Undo takes back as one step.
pub fn change(make_change: fn(edit Design)) {
  var changed = @design
  make_change(edit changed)
  if changed == @design { return }
  @history.record(replace(edit @design, changed))
  @last_adjusted = none
}

// Like `change`, but several adjustments in a row to one setting are a single step.
pub fn adjust(setting: Setting, make_change: fn(edit Design)) {
  var changed = @design
  make_change(edit changed)
  before = replace(edit @design, changed)
  if @last_adjusted != setting { @history.record(before) }
  @last_adjusted = setting
}

pub fn undo() {
  @history.undo(edit @design)
  @last_adjusted = none
}

pub fn redo() {
  @history.redo(edit @design)
  @last_adjusted = none
}
