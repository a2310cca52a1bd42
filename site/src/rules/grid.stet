// Places on the cloth. Columns and rows count from 0 at the top left.

// One square of the grid, which holds at most one stitch.
pub data Square { x: Int, y: Int }

pub fn Square.moved(self, across: Int, down: Int) -> Square {
  Square { x: @x + across, y: @y + down }
}

// People count from 1.
pub fn Square.label(self) -> Text { "Column {@x + 1}, row {@y + 1}" }

// A hole in the fabric. The square at (x, y) has the hole (x, y) at its top left corner.
pub data Hole { x: Int, y: Int }

pub fn Hole.moved(self, across: Int, down: Int) -> Hole { Hole { x: @x + across, y: @y + down } }

// A grid has one more line of holes each way than it has squares.
pub fn Hole.is_on_grid(self, width: Int, height: Int) -> Bool {
  0 <= @x <= width and 0 <= @y <= height
}

// The columns or rows from `start` up to, but not including, `end`.
pub data Band { start: Int, end: Int }

pub fn Band.size(self) -> Int { @end - @start }

pub fn Band.has(self, line: Int) -> Bool { @start <= line < @end }

pub fn Band.label(self) -> Text {
  if @size() == 1 { "{@end}" } else { "{@start + 1}–{@end}" }
}

pub data Area { columns: Band, rows: Band }

pub fn Area.has(self, square: Square) -> Bool { @columns.has(square.x) and @rows.has(square.y) }

// How many squares it is across, and down.
pub fn Area.size(self) -> (Int, Int) { (@columns.size(), @rows.size()) }

pub fn Area.of_grid(width: Int, height: Int) -> Area {
  Area { columns: Band { start: 0, end: width }, rows: Band { start: 0, end: height } }
}

// The rectangle that has these squares at opposite corners.
pub fn Area.between(one: Square, other: Square) -> Area {
  Area {
    columns: Band { start: min(one.x, other.x), end: max(one.x, other.x) + 1 },
    rows: Band { start: min(one.y, other.y), end: max(one.y, other.y) + 1 },
  }
}

// These are in reading order.
pub fn Area.squares(self) -> List<Square> {
  var squares = List<Square>()
  for y in @rows.start..@rows.end {
    for x in @columns.start..@columns.end { squares.push(Square { x, y }) }
  }

  squares
}
