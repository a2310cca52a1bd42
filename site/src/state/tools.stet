// The tool, the stitch and the color that are in hand.
import ../rules/chart { Kind, Stitch }
import ../rules/floss { Floss }
import ../rules/strokes { Mirror, Shape }
import ./work

pub table Tool      | title: Str          | shortcut: Str | shape: Shape? | hint: Str {
  brush             | "Stitch"            | "b"           | :freehand     | "Click or drag on the cloth to stitch."
  eraser            | "Unpick"            | "e"           | :freehand     | "Click or drag to take stitches out."
  fill              | "Fill"              | "f"           | :flood        | "Click a patch of color or bare cloth to fill it."
  picker            | "Pick up color"     | "i"           | none          | "Click a stitch to use its color."
  hand              | "Pan"               | "h"           | none          | "Zoom in, and drag to move around."
  line              | "Line"              | "l"           | :line         | "Drag from one end to the other."
  box               | "Box"               | "r"           | :box          | "Drag from corner to corner."
  oval              | "Oval"              | "o"           | :oval         | "Drag from corner to corner."
  letters           | "Letters"           | "t"           | none          | "Type some words, and click where they should go."
  select            | "Copy or move"      | "s"           | none          | "Drag a box round a motif to copy, move or clear it."
  backstitch        | "Backstitch"        | "k"           | none          | "Drag from hole to hole to lay a line of backstitch."
  backstitch_eraser | "Unpick backstitch" | "u"           | none          | "Drag from hole to hole to take backstitch out."
}

pub fn Tool.is_for_backstitch(self) -> Bool { self is :backstitch | :backstitch_eraser }

pub var tool = Tool.brush
pub var kind = Kind.full
pub var mirror = Mirror {}
pub var words = "Abc"
var chosen_floss = Floss.dmc_347

// The chosen color can leave the key, as after an Undo. The key's first one then stands in.
pub live floss: Floss? = if work.chart.has_color(@chosen_floss) {
  @chosen_floss
} else {
  work.chart.key.first()?.floss
}

pub live stitch: Stitch? = if @floss is some(color) {
  Stitch { floss: color, kind: @kind }
} else {
  none
}

pub fn choose_tool(chosen: Tool) { @tool = chosen }

pub fn choose_kind(chosen: Kind) {
  @kind = chosen
  if @tool.is_for_backstitch() { @tool = :brush }
  take_up_needle()
}

pub fn choose_floss(chosen: Floss) {
  @chosen_floss = chosen
  take_up_needle()
}

// Someone who has just chosen a color or a stitch means to stitch with it.
fn take_up_needle() {
  if @tool is :eraser | :picker { @tool = :brush }
  if @tool == :backstitch_eraser { @tool = :backstitch }
}

pub fn set_mirror(chosen: Mirror) { @mirror = chosen }

pub fn set_words(typed: Str) { @words = typed }
