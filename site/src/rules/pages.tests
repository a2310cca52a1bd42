import ./sketches { links_along, red, sketch }

fn describe(area: Area) -> Text { "{area.columns.label()} by {area.rows.label()}" }

test "a chart that just fits has one page, with nothing repeated" {
  [page] = paginate(40, 50, Layout {}) else panic("expected one page")
  expect page.shown == page.own and page.repeats().is_empty()
}

test "pages go across and then down, and repeat what's above and to the left" {
  pages = paginate(41, 60, Layout {})
  expect pages.map(page => describe(page.own))
    == ["1–40 by 1–50", "41 by 1–50", "1–40 by 51–60", "41 by 51–60"]
  expect pages.map(page => describe(page.shown))
    == ["1–40 by 1–50", "38–41 by 1–50", "1–40 by 48–60", "38–41 by 48–60"]
  expect pages[3].repeats().map(describe) == ["38–41 by 48–50", "38–40 by 51–60"]
}

test "with no overlap, nothing is shaded" {
  expect paginate(200, 200, Layout { overlap: 0 }).all(page => page.repeats().is_empty())
}

test "a stitch in the overlap is counted on the earlier page only" {
  stitches = sketch(".".repeat(37) + "RR/R`").stitches_of(red)
  counts = paginate(42, 1, Layout {}).map(page => page.count(stitches))
  expect counts == [Count { full: 2, half: 1 }, Count { full: 1, half: 1 }]
}

test "a backstitch's square is the one it crosses, or is above or left of it, or is the only one" {
  for (from, to, (x, y)) in [
    ((3, 5), (4, 6), (3, 5)), ((3, 6), (4, 5), (3, 5)), ((3, 5), (4, 5), (3, 4)),
    ((3, 5), (3, 6), (2, 5)), ((3, 0), (4, 0), (3, 0)), ((0, 5), (0, 6), (0, 5)),
  ] {
    expect links_along(from, to)[0].square() == Square { x, y }
  }
}
