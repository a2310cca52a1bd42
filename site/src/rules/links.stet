// The places where a backstitch can lie.
import ./grid { Area, Hole, Square }

// The way from a link's start to its end. They're in the reading order of those ends.
pub table Heading | across: Int | down: Int {
  east            | 1           | 0
  southwest       | -1          | 1
  south           | 0           | 1
  southeast       | 1           | 1
}

// Two neighboring holes. It starts at the first in reading order, so each pair has only one link.
pub data Link { start: Hole, heading: Heading }

pub fn Link.between(one: Hole, other: Hole) -> Link {
  claim (result.start, result.end()) == (one, other) or (result.start, result.end()) == (other, one)

  for heading in Heading.all {
    if one.moved(heading.across, heading.down) == other { return Link { start: one, heading } }
    if other.moved(heading.across, heading.down) == one { return Link { start: other, heading } }
  }

  panic("the holes aren't neighbors")
}

pub fn Link.end(self) -> Hole {
  // The holes are neighbors, and the start is first in reading order.
  spec across = result.x - @start.x
  spec down = result.y - @start.y
  claim (down == 1 and -1 <= across <= 1) or (down == 0 and across == 1)
  claim @is_diagonal() == (across != 0 and down != 0)

  @start.moved(@heading.across, @heading.down)
}

pub fn Link.is_diagonal(self) -> Bool { @heading is :southwest | :southeast }

pub fn Link.moved(self, across: Int, down: Int) -> Link {
  Link { ..self, start: @start.moved(across, down) }
}

// The link with left and right swapped, on a grid of this width.
pub fn Link.flipped(self, width: Int) -> Link {
  end = @end()
  Link.between(Hole { ..@start, x: width - @start.x }, Hole { ..end, x: width - end.x })
}

pub fn Link.upside_down(self, height: Int) -> Link {
  end = @end()
  Link.between(Hole { ..@start, y: height - @start.y }, Hole { ..end, y: height - end.y })
}

// Whether both holes are on a grid of this many squares.
pub fn Link.fits(self, width: Int, height: Int) -> Bool {
  claim result
    == (0 <= @start.x <= width
      and 0 <= @start.x + @heading.across <= width
      and 0 <= @start.y
      and @start.y + @heading.down <= height)

  @start.is_on_grid(width, height) and @end().is_on_grid(width, height)
}

// Whether it's inside a box of squares, or on its edge.
pub fn Link.is_within(self, area: Area) -> Bool {
  @moved(-area.columns.start, -area.rows.start).fits(area.columns.size(), area.rows.size())
}

// The square that it's printed and counted with. That's the one that it crosses, or else the one to
// its left or above it, or at the edge of the area that's printed the only one inside.
pub fn Link.square_in(self, area: Area) -> Square {
  (x, y) = (@start.x, @start.y)
  match @heading {
    :east => Square { x, y: if y > area.rows.start { y - 1 } else { y } }
    :southwest | :south => Square { x: if x > area.columns.start { x - 1 } else { x }, y }
    :southeast => Square { x, y }
  }
}

pub fn diagonals_of(square: Square) -> [Link; 2] {
  corner = Hole { x: square.x, y: square.y }
  [
    Link { start: corner, heading: :southeast },
    Link { start: corner.moved(1, 0), heading: :southwest },
  ]
}

// The eight links that end at a hole, in the reading order of their other ends.
pub fn links_at(hole: Hole) -> List<Link> {
  claim every link in result { link.start == hole or link.end() == hole }

  arriving = Heading.all.reversed()
    .map(heading => Link { start: hole.moved(-heading.across, -heading.down), heading })
  arriving + Heading.all.map(heading => Link { start: hole, heading })
}
