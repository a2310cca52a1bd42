// The design that's open, and its history.
import extra/undo { History }
import ../rules/design { Design }
import ../rules/sampler { sampler }

pub var design = sampler()
var history = History<Design>.new(max_steps: 100)

pub live can_undo = @history.can_undo()
pub live can_redo = @history.can_redo()

// Makes a change that Undo takes back as one step.
pub fn change(make_change: fn(edit Design)) {
  var changed = @design
  make_change(edit changed)
  if changed != @design { @history.record(replace(edit @design, changed)) }
}

pub fn undo() { @history.undo(edit @design) }

pub fn redo() { @history.redo(edit @design) }
