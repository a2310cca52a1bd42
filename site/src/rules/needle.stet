// How the needle works one stitch, and how it gets from there to the next.
import ./chart { Placed }
import ./grid { Hole, Square }

// A straight piece of thread between two holes.
pub data Span { from: Hole, to: Hole }

// The length is in squares. Squaring keeps it whole, so comparisons are exact.
pub fn Span.length_squared(self) -> Int {
  claim result == gap_squared(@from, @to) and result >= 0 and (result == 0) == (@from == @to)

  (across, down) = (@to.x - @from.x, @to.y - @from.y)
  across * across + down * down
}

// A cross or a backstitch, with the direction in which it's worked.
pub trait Worked {
  entry(self) -> Hole    // Where the needle first comes up.
  exit(self) -> Hole     // Where it last goes down.
  behind(self) -> Span?  // Where the stitch itself lies behind the cloth, if it does.
}

// A cross, and the direction in which it's worked. A full cross lays its rising leg first, so that
// all the top legs slant the same way. Each of its legs can be worked from either end.
pub data Step { placed: Placed, starts_high: Bool = false, second_leg_ends_high: Bool = false }

fn Step.rising_end(self, is_high: Bool) -> Hole {
  (x, y) = (@placed.square.x, @placed.square.y)
  if is_high { Hole { x: x + 1, y } } else { Hole { x, y: y + 1 } }
}

fn Step.falling_end(self, is_high: Bool) -> Hole {
  (x, y) = (@placed.square.x, @placed.square.y)
  if is_high { Hole { x, y } } else { Hole { x: x + 1, y: y + 1 } }
}

spec fn is_corner(hole: Hole, square: Square) -> Bool {
  0 <= hole.x - square.x <= 1 and 0 <= hole.y - square.y <= 1
}

// Whether a corner is at the bottom left or the top right.
spec fn is_on_rising_leg(hole: Hole, square: Square) -> Bool {
  hole.x - square.x != hole.y - square.y
}

pub Step is Worked {
  fn entry(self) -> Hole {
    claim is_corner(result, @placed.square)
    claim is_on_rising_leg(result, @placed.square) == (@placed.stitch.kind != :falling)
    claim (result.y == @placed.square.y) == @starts_high

    match @placed.stitch.kind {
      :full | :rising => @rising_end(@starts_high)
      :falling => @falling_end(@starts_high)
    }
  }

  fn exit(self) -> Hole {
    claim is_corner(result, @placed.square)
    claim is_on_rising_leg(result, @placed.square) == (@placed.stitch.kind == :rising)
    claim if @placed.stitch.kind != :full { (result.y == @placed.square.y) != @starts_high }

    match @placed.stitch.kind {
      :full => @falling_end(@second_leg_ends_high)
      :rising => @rising_end(not @starts_high)
      :falling => @falling_end(not @starts_high)
    }
  }

  // This is the turn between a full cross's two legs.
  fn behind(self) -> Span? {
    claim if result is some(span) { span.length_squared() == 1 }

    if @placed.stitch.kind != :full { return none }
    Span { from: @rising_end(not @starts_high), to: @falling_end(not @second_leg_ends_high) }
  }
}

// The thread behind the cloth from one stitch to the next.
pub fn hop<S: Worked>(from: S, to: S) -> Span { Span { from: from.exit(), to: to.entry() } }

pub spec fn gap_squared(from: Hole, to: Hole) -> Int {
  (to.x - from.x) * (to.x - from.x) + (to.y - from.y) * (to.y - from.y)
}

// Chooses how to finish one stitch and start the next, so that the hop between them is shortest.
// The needle can't come up through the hole that it just went down, since that undoes the stitch.
pub fn join(from: Step, to: Placed) -> (Step, Step) {
  claim result.0.placed == from.placed and result.1.placed == to
  claim result.0.entry() == from.entry()
  claim result.0.exit() != result.1.entry()
  claim every second_leg_ends_high: Bool {
    every starts_high: Bool {
      down = Step { ..from, second_leg_ends_high }.exit()
      up = Step { placed: to, starts_high }.entry()
      down == up or gap_squared(result.0.exit(), result.1.entry()) <= gap_squared(down, up)
    }
  }

  low = approach(Step { ..from, second_leg_ends_high: false }, to)
  high = approach(Step { ..from, second_leg_ends_high: true }, to)
  if hop(high.0, high.1).length_squared() < hop(low.0, low.1).length_squared() { high } else { low }
}

// Starts the next stitch from its nearer end, unless the needle has just gone down there.
fn approach(from: Step, to: Placed) -> (Step, Step) {
  claim result.0 == from and result.1.placed == to and from.exit() != result.1.entry()
  claim every starts_high: Bool {
    (down, up) = (from.exit(), Step { placed: to, starts_high }.entry())
    down == up or gap_squared(down, result.1.entry()) <= gap_squared(down, up)
  }

  (low, high) = (Step { placed: to }, Step { placed: to, starts_high: true })
  (to_low, to_high) = (hop(from, low).length_squared(), hop(from, high).length_squared())
  (from, if to_low == 0 or 0 < to_high < to_low { high } else { low })
}
