import math { tau }
import ./sketches { black, outline }

fn stroke(from: (Int, Int), to: (Int, Int), mirror: Mirror = Mirror {}) -> BackstitchStroke {
  BackstitchStroke {
    floss: black,
    mirror,
    from: Hole { x: from.0, y: from.1 },
    to: Hole { x: to.0, y: to.1 },
  }
}

fn expect_lines(drag: BackstitchStroke, lines: [((Int, Int), (Int, Int))]) {
  var chart = Chart(10, 8), expected = Chart(10, 8)
  expect drag.apply(edit chart) is none
  for (from, to) in lines { outline(edit expected, black, [from, to]) }
  expect chart == expected
}

test "a drag goes the way that's nearest by angle, as far as the hole that's nearest the pointer" {
  for x in -30..=30 {
    for y in -30..=30 {
      angle = (F64(y).atan2(F64(x)) / (tau / 8.0)).round() * tau / 8.0
      (across, down) =
        (angle.cos().round().to_int_clamped(-1, 1), angle.sin().round().to_int_clamped(-1, 1))
      holes = List.filled_by(40, i => Hole { x: i * across, y: i * down }).reversed()
      expect stroke((0, 0), (x, y)).end()
        == holes.min_by(hole => (hole.x - x).pow(2) + (hole.y - y).pow(2))
    }
  }
}

test "a click lays nothing, and what's off the grid is left out" {
  expect_lines(stroke((3, 3), (3, 3)), [])
  expect_lines(stroke((-2, 8), (14, 9)), [((0, 8), (10, 8))])
  expect_lines(stroke((12, 0), (7, 5)), [((10, 2), (7, 5))])
}

test "each mirror reflects a line, and both together make four" {
  line = ((0, 1), (2, 3))
  beside = ((10, 1), (8, 3))
  below = ((0, 7), (2, 5))
  expect_lines(stroke((0, 1), (2, 3), Mirror { is_left_right: true }), [line, beside])
  expect_lines(stroke((0, 1), (2, 3), Mirror { is_top_bottom: true }), [line, below])
  both = Mirror { is_left_right: true, is_top_bottom: true }
  expect_lines(stroke((0, 1), (2, 3), both), [line, beside, below, ((10, 7), (8, 5))])
}
