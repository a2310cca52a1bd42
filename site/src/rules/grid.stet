// Places on the cloth. Columns and rows count from 0 at the top left.

// One square of the grid, which holds at most one stitch.
pub data Square { x: Int, y: Int }

pub fn Square.moved(self, across: Int, down: Int) -> Square {
  Square { x: @x + across, y: @y + down }
}

// People count from 1.
pub fn Square.label(self) -> Text { "column {@x + 1}, row {@y + 1}" }
