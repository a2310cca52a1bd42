// What the tests of the printed sheets share.
import test_tabs { BoundingBox, css }
import ../rules/sketches { sketch }
import ../steps { Bench, open_bench }

// Columns 1 and 37 to 42 are stitched, and the first page ends after column 40.
pub fn straddling() -> Bench { open_bench(sketch("R" + ".".repeat(35) + "RR/RR`")) }

pub fn path(bench: Bench, selector: Str) -> Text { bench.tab.attribute(css(selector), "d") else "" }

// Where each of a path's marks is drawn.
pub fn places(bench: Bench, selector: Str) -> List<Text> {
  path(bench, selector).split('M').list()[1..].map(mark => "{mark.cut('m').0}")
}

pub fn is_inside(inner: BoundingBox, outer: BoundingBox) -> Bool {
  outer.x <= inner.x <= outer.x + outer.width - inner.width
    and outer.y <= inner.y <= outer.y + outer.height - inner.height
}
