import ./sketches { Dash, dashed, outline, red }

// Each run, as the holes that its backstitches go from and to.
fn planned(chart: Chart, limit: HopLimit) -> List<List<Span>> {
  plan_backstitch(chart, red, limit)
    .map(run => run.steps.map(it => Span { from: it.entry(), to: it.exit() }))
}

fn route(lines: [List<(Int, Int)>], limit: HopLimit) -> Text {
  var chart = Chart(20, 20)
  for holes in lines { outline(edit chart, red, holes) }
  planned(chart, limit)
    .map(run => run.map(it => "{it.from.x},{it.from.y}>{it.to.x},{it.to.y}").join(" "))
    .join(" | ")
}

test "a run starts at the first loose end, even if other holes come before it" {
  expect route([[(2, 0), (0, 2)], [(2, 0), (4, 2)]], 2) == "0,2>1,1 1,1>2,0 2,0>3,1 3,1>4,2"
}

test "loops wait for the loose ends, and go round from their first hole" {
  expect route([[(1, 1), (1, 0), (0, 0), (0, 1), (1, 1)], [(9, 9), (9, 8)]], 2)
    == "9,8>9,9 | 0,0>1,0 1,0>1,1 1,1>0,1 0,1>0,0"
}

test "an end that an earlier run left loose counts as one" {
  expect route([[(0, 0), (5, 0)], [(1, 0), (1, 2)]], 2)
    == "0,0>1,0 1,0>2,0 2,0>3,0 3,0>4,0 4,0>5,0 | 1,0>1,1 1,1>1,2"
}

test "a hop goes as far as the limit, to the first of two equally near ends, and doesn't wrap" {
  expect route([[(3, 0), (3, 1)], [(0, 1), (0, 2)], [(6, 1), (6, 2)]], 3)
    == "3,0>3,1 0,1>0,2 | 6,1>6,2"
  expect route([[(19, 0), (20, 0)], [(0, 1), (1, 1)]], 2) == "19,0>20,0 | 0,1>1,1"
}

// README.md's route for backstitch, done the slow way. `left` has each backstitch both ways.
fn modeled(chart: Chart, limit: HopLimit) -> List<List<Span>> {
  var left = List<Span>(), runs = List<List<Span>>()
  for link, floss in chart.backstitching.stitches {
    if floss == red {
      left += [Span { from: link.start, to: link.end() }, Span { from: link.end(), to: link.start }]
    }
  }

  left.sort_by(it => (it.from.y, it.from.x, it.to.y, it.to.x))
  while not left.is_empty() {
    var next: Span? =
      left.first_where(it => left.count(other => other.from == it.from) == 1) else left[0]
    var run = List<Span>()
    while next is some(worked) {
      run.push(worked)
      left.retain(it => it != worked and it != Span { from: worked.to, to: worked.from })
      next = left
        .filter(it => gap(worked.to, it.from) <= limit * limit)
        .min_by(it => gap(worked.to, it.from))
    }

    runs.push(run)
  }

  runs
}

fn gap(from: Hole, to: Hole) -> Int { (to.x - from.x).pow(2) + (to.y - from.y).pow(2) }

test "the runs agree with a plain model" (dashes: List<Dash>, limit: HopLimit) {
  chart = dashed(Chart(8, 8), dashes)
  expect planned(chart, limit) == modeled(chart, limit)
}

type Place = Int where 0 <= it <= 16
data Corner { x: Place, y: Place, has_tail: Bool }

// Short limits on a wider grid make many runs, and boxes make some with no loose end.
test "the runs of scattered boxes agree with the model" (corners: List<Corner>, is_short: Bool) {
  var chart = Chart(18, 18)
  for corner in corners {
    (x, y) = (corner.x, corner.y)
    outline(edit chart, red, [(x, y), (x + 2, y), (x + 2, y + 1), (x, y + 1), (x, y)])
    if corner.has_tail { outline(edit chart, red, [(x + 2, y + 1), (x + 2, y + 5)]) }
  }

  limit: HopLimit = if is_short { 2 } else { 3 }
  expect planned(chart, limit) == modeled(chart, limit)
}
