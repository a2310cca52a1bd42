import ./sketches { Dab, dabbed, navy, outline, red, sketch }

// A square is 2.54 mm, so a leg is 3.5921 mm, and a full cross with its turn is 9.7242 mm.
const ten_count = Fabric { threads_per_inch: 10, spare_percent: 0 }

fn usage_of(picture: Str, fabric: Fabric) -> Usage {
  estimate_all(sketch(picture), fabric)[0].crosses.usage
}

test "a cross takes two legs and a turn, and a half cross takes one leg" {
  expect usage_of("R", ten_count) == Usage { stitches: 9725, tails: 80_000 }
  expect usage_of("/", ten_count) == Usage { stitches: 3593, tails: 80_000 }
}

test "the same stitches take more thread when they're farther apart" {
  expect usage_of("RR", ten_count) == Usage { stitches: 19_449, hops: 3593, tails: 80_000 }
  expect usage_of("R....R", ten_count) == Usage { stitches: 19_449, hops: 10_160, tails: 80_000 }
  expect usage_of("R.....R", ten_count) == Usage { stitches: 19_450, tails: 160_000 }
}

test "a long run is cut into several lengths, each with two tails" {
  // A length has 370 mm between its tails. These come to 369.3 mm and 382.6 mm.
  expect usage_of("R".repeat(28), ten_count).tails == 80_000
  expect usage_of("R".repeat(29), ten_count).tails == 160_000
}

test "linen that's stitched over two takes as much as Aida of half its count" {
  linen = Fabric { ..ten_count, threads_per_inch: 20, threads_per_stitch: 2 }
  expect usage_of("R./R", linen) == usage_of("R./R", ten_count)
}

test "the spare is a share of all the rest" {
  expect usage_of("R", Fabric { ..ten_count, spare_percent: 20 }).spare == 17_945
}

test "a skein covers about 1,800 crosses on 14 count, as stitchers reckon" {
  row = "{"R".repeat(50)} "
  expect estimate_all(sketch(row.repeat(35)), Fabric {})[0].skeins == 1
  expect estimate_all(sketch(row.repeat(37)), Fabric {})[0].skeins == 2
  expect estimate_all(sketch(row.repeat(35)), Fabric { strands: 6 })[0].skeins == 3
}

test "the longest run there can be is measured on the coarsest fabric" {
  // That's 40,000 crosses of 3.828428 squares, at three squares to the inch.
  coarsest = Fabric { threads_per_inch: 6, threads_per_stitch: 2 }
  expect usage_of("{"R".repeat(200)} ".repeat(200), coarsest).stitches == 1_296_560_950
}

test "a color with no stitches isn't bought" {
  var chart = sketch("R/`")
  _ = chart.add_color(navy)
  listed = estimate_all(chart, ten_count).map(it => (it.entry.floss, it.crosses.count))
  expect listed == [(red, Count { full: 1, half: 2 })]
}

test "every stitch is listed, and no hop is over the limit" (dabs: List<Dab>, fabric: Fabric) {
  estimates = estimate_all(dabbed(dabs), fabric)
  expect estimates.sum(it => it.crosses.count.total())
    == Set.of(dabs.map(dab => (dab.x, dab.y))).size
  expect estimates.all(it => it.skeins >= 1)
  expect estimates.all(it => it.longest_hop() <= F64(fabric.hop_limit))
}

fn backstitch_figures(chart: Chart, fabric: Fabric) -> (Int, Int, Text) {
  listed = estimate_all(chart, fabric)[0].backstitch
  (listed.count, listed.runs.size, length_text(listed.usage.total()))
}

test "a backstitch takes three times its length, and none of that is a hop" {
  var chart = Chart(9, 9)
  outline(edit chart, red, [(0, 0), (1, 0), (2, 1)])
  [listed] = estimate_all(chart, ten_count) else panic("expected one color")
  expect listed.backstitch.usage == Usage { stitches: 18_397, tails: 80_000 }
  expect listed.crosses.usage == Usage {} and listed.skeins == 1
}

test "two lines are one run if the limit spans the gap, and a peak is one from its loose end" {
  var lines = Chart(60, 50), peak = Chart(60, 50)
  outline(edit lines, red, [(0, 0), (14, 0)])
  outline(edit lines, red, [(18, 0), (32, 0)])
  expect backstitch_figures(lines, Fabric {}) == (28, 1, "0.28 m")
  expect backstitch_figures(lines, Fabric { hop_limit: 3 }) == (28, 2, "0.36 m")
  for end in [(0, 10), (20, 10)] { outline(edit peak, red, [(10, 0), end]) }
  expect backstitch_figures(peak, Fabric {}) == (20, 1, "0.27 m")
  expect backstitch_figures(peak, Fabric { hop_limit: 2 }) == (20, 1, "0.27 m")
}

test "crosses and backstitch share their skeins, each with its own strands" {
  var chart = sketch("{"R".repeat(41)} ".repeat(41))
  outline(edit chart, red, [(0, 0), (41, 0), (41, 41), (0, 41), (0, 0)])
  expect length_text(estimate_all(chart, Fabric {})[0].crosses.usage.total()) == "22.43 m"
  expect backstitch_figures(chart, Fabric {}) == (164, 1, "1.30 m")
  for (backstitch_strands, skeins) in [(1, 1), (2, 1), (3, 2)] {
    expect estimate_all(chart, Fabric { backstitch_strands })[0].skeins == skeins
  }
}
