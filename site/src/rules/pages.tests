import ./sketches { block, links_along, red, sketch }

fn describe(area: Area) -> Text { "{area.columns.label()} by {area.rows.label()}" }

test "a chart that just fits has one page, with nothing repeated" {
  [page] = paginate(Area.of_grid(40, 50), Layout {}) else panic("expected one page")
  expect page.shown == page.own and page.repeats().is_empty()
}

test "pages go across and then down, and repeat what's above and to the left" {
  pages = paginate(Area.of_grid(41, 60), Layout {})
  expect pages.map(page => describe(page.own))
    == ["1–40 by 1–50", "41 by 1–50", "1–40 by 51–60", "41 by 51–60"]
  expect pages.map(page => describe(page.shown))
    == ["1–40 by 1–50", "38–41 by 1–50", "1–40 by 48–60", "38–41 by 48–60"]
  expect pages[3].repeats().map(describe) == ["38–41 by 48–50", "38–40 by 51–60"]
}

test "pages are measured off from the heavy line at or before the area, across and down" {
  for (scale, lines, across, down) in [
    (Scale.medium, (18, 95), "18–50 51–90 91–95", "18–60 61–95"),
    (:large, (18, 95), "18–40 41–70 71–95", "18–50 51–90 91–95"),
    (:small, (18, 95), "18–60 61–95", "18–70 71–95"),
    (:medium, (41, 80), "41–80", "41–80"),
    (:medium, (40, 79), "40–70 71–79", "40–79"),
  ] {
    row = paginate(stitched_area(block(lines, (8, 8))), Layout { scale })
    column = paginate(stitched_area(block((8, 8), lines)), Layout { scale })
    expect row.map(page => page.own.columns.label()).join(" ") == across
    expect column.map(page => page.own.rows.label()).join(" ") == down
  }
}

test "the overlap repeats nothing from outside the area" {
  pages = paginate(stitched_area(block((40, 79), (20, 65))), Layout {})
  expect pages.map(page => describe(page.shown))
    == ["40–70 by 20–60", "68–79 by 20–60", "40–70 by 58–65", "68–79 by 58–65"]
}

test "with no overlap, nothing is shaded" {
  expect paginate(Area.of_grid(200, 200), Layout { overlap: 0 })
    .all(page => page.repeats().is_empty())
}

test "a stitch in the overlap is counted on the earlier page only" {
  stitches = sketch(".".repeat(37) + "RR/R`").stitches_of(red)
  counts = paginate(Area.of_grid(42, 1), Layout {}).map(page => page.count(stitches))
  expect counts == [Count { full: 2, half: 1 }, Count { full: 1, half: 1 }]
}

test "a backstitch's square is the one it crosses, or is above or left of it, or is the only one" {
  for (from, to, (x, y)) in [
    ((3, 5), (4, 6), (3, 5)), ((3, 6), (4, 5), (3, 5)), ((3, 5), (4, 5), (3, 4)),
    ((3, 5), (3, 6), (2, 5)), ((3, 0), (4, 0), (3, 0)), ((0, 5), (0, 6), (0, 5)),
  ] {
    expect links_along(from, to)[0].square_in(Area.of_grid(9, 9)) == Square { x, y }
  }
}

test "a backstitch on the area's left or top edge goes with the square inside" {
  area = Area.between(Square { x: 3, y: 5 }, Square { x: 6, y: 8 })
  expect links_along((3, 6), (3, 7))[0].square_in(area) == Square { x: 3, y: 6 }
  expect links_along((4, 5), (5, 5))[0].square_in(area) == Square { x: 4, y: 5 }
}
