import ./chart { Side }
import ./sampler { sampler }
import ./sketches { Dab, Dash, black, dabbed, dashed, outline, sketch }

fn describe(chart: Chart) -> Text {
  area = stitched_area(chart)
  "{area.columns.label()} by {area.rows.label()}"
}

test "the area is the box round the crosses, or with none the whole grid" {
  expect describe(sketch("..... ...R. ..... ./... .....")) == "2–4 by 2–4"
  expect describe(sketch("... ..n")) == "3 by 2"
  expect describe(sketch("..... .....")) == "1–5 by 1–2"
  expect describe(sampler().chart) == "2–78 by 2–66"
}

test "backstitch on the box's edge adds nothing to it, and beyond the edge does" {
  var chart = sketch("..... ..... ..R.. ..... .....")
  outline(edit chart, black, [(2, 2), (3, 2), (3, 3), (2, 3), (2, 2)])
  expect describe(chart) == "3 by 3"
  outline(edit chart, black, [(2, 3), (0, 5)])
  expect describe(chart) == "1–3 by 3–5"
}

test "a single line takes the squares to its left or above it, or at the grid's edge the only ones" {
  for (from, to, expected) in [
    ((4, 2), (4, 5), "4 by 3–5"), ((0, 2), (0, 5), "1 by 3–5"), ((9, 2), (9, 5), "9 by 3–5"),
    ((2, 4), (5, 4), "3–5 by 4"), ((2, 0), (5, 0), "3–5 by 1"), ((2, 9), (5, 9), "3–5 by 9"),
  ] {
    var chart = Chart(9, 9)
    outline(edit chart, black, [from, to])
    expect describe(chart) == expected
  }
}

type Margin = Int where 0 <= it <= 20

test "bare cloth that's added round a design, or cut away, doesn't change its size" (
  dabs: List<Dab>,
  dashes: List<Dash>,
  across: Margin,
  down: Margin,
  is_centered: Bool,
) {
  chart = dashed(dabbed(dabs), dashes)
  if chart.cross_count() + chart.backstitching.stitches.size == 0 { return }
  area = stitched_area(chart)
  for resized in [
    chart.resized(9 + across, 9 + down, is_centered),
    chart.resized(area.columns.end, area.rows.end, false),
  ] {
    expect stitched_area(resized).size() == area.size()
  }
}
