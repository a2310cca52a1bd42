// The patterns that stand for backstitch colors on a chart. None is a plain line, which could pass
// for one of the grid's. Colors take them in this order.

// A line is a row of tiles, and a single one is enough to tell its style. Each is an SVG path that
// ends `tile_length` to the right of where it starts, and is drawn with a round pen of this weight.
pub table LineStyle | title: Str | weight: F64 | tile: Str {
  beads             | "Beads"    | 0.5         | "h3m-.65 0a.85 .85 0 0 0-1.7 0a.85 .85 0 0 0 1.7 0m-.45 0a.4 .4 0 0 0-.8 0a.4 .4 0 0 0 .8 0m1.1 0"
  double            | "Double"   | 0.7         | "m0-.9h3m-3 1.8h3m0-.9"
  zigzag            | "Zigzag"   | 0.8         | "l.75-1l1.5 2l.75-1"
  rings             | "Rings"    | 0.6         | "h.4a1.1 1.1 0 0 1 2.2 0a1.1 1.1 0 0 1-2.2 0m2.2 0h.4"
  barred            | "Barred"   | 0.8         | "h3m-1.5-1.1v2.2m1.5-1.1"
  arrows            | "Arrows"   | 0.8         | "m.6-1.1l1.8 1.1l-1.8 1.1m2.4-1.1"
}

pub const tile_length = 3.0
