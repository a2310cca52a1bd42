// The patterns that stand for backstitch colors on a chart. None is a plain line, which could pass
// for one of the grid's. Colors take them in this order.
pub table LineStyle | title: Str {
  beads             | "Beads"
  double            | "Double"
  zigzag            | "Zigzag"
  rings             | "Rings"
  barred            | "Barred"
  dotted            | "Dotted"
}
