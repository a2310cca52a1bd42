// The numbers at every tenth line of a printed chart, and the arrows that point to the design's
// middle.
import ../paint/paths { lines_in, middle_of, unit }
import ../rules/grid { Area }

// The room that they take, at the top and the left.
pub const gutter = 24

pub view Rulers(shown: Area, whole: Area) {
  (left, top) = (shown.columns.start * unit, shown.rows.start * unit)
  (middle_x, middle_y) = (middle_of(whole.columns), middle_of(whole.rows))

  for x in lines_in(shown.columns, 10) {
    if x > 0 {
      <text x={x * unit} y={top - 8} text-anchor="middle">"{x}"</text>
    }
  }
  for y in lines_in(shown.rows, 10) {
    if y > 0 {
      <text x={left - 8} y={y * unit + 2} text-anchor="end">"{y}"</text>
    }
  }
  if left <= middle_x <= shown.columns.end * unit {
    <path class="middle" d="M{middle_x} {top - 1}l-3.5-5h7z"/>
  }
  if top <= middle_y <= shown.rows.end * unit {
    <path class="middle" d="M{left - 1} {middle_y}l-5-3.5v7z"/>
  }
}
