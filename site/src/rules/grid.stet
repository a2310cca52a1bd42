// Places on the cloth. Columns and rows count from 0 at the top left.

// One square of the grid, which holds at most one stitch.
pub data Square { x: Int, y: Int }

pub fn Square.moved(self, across: Int, down: Int) -> Square {
  Square { x: @x + across, y: @y + down }
}

// People count from 1.
pub fn Square.label(self) -> Text { "column {@x + 1}, row {@y + 1}" }

// The columns or rows from `start` up to, but not including, `end`.
pub data Band { start: Int, end: Int }

pub fn Band.size(self) -> Int { @end - @start }

pub fn Band.has(self, line: Int) -> Bool { @start <= line < @end }

pub fn Band.label(self) -> Text {
  if @size() == 1 { "{@end}" } else { "{@start + 1}–{@end}" }
}

pub data Area { columns: Band, rows: Band }

pub fn Area.has(self, square: Square) -> Bool { @columns.has(square.x) and @rows.has(square.y) }
