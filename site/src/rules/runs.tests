import ./sketches { Dab, dabbed, navy, red, sketch }

fn sizes(picture: Str, limit: HopLimit) -> List<Int> {
  plan_runs(sketch(picture), red, limit).map(run => run.steps.size)
}

test "thread is carried past as many squares as the limit, and no more" {
  expect sizes("R...R", 3) == [2]
  expect sizes("R....R", 3) == [1, 1]
  expect sizes("R....R", 4) == [2]
  expect sizes("R . . . R . . . . R", 3) == [2, 1]
}

test "a run doesn't wrap from the end of one row to the start of the next" {
  expect sizes(".......R R.......", 2) == [1, 1]
}

test "other colors are passed behind" {
  expect sizes("RNRNR", 2) == [3]
  expect plan_runs(sketch("RRR"), navy, 2).is_empty()
}

test "a block is worked back and forth in one run" {
  [run] = plan_runs(sketch("RRR RRR"), red, 2) else panic("expected one run")
  squares = run.steps.map(step => (step.placed.square.x, step.placed.square.y))
  expect squares == [(0, 0), (1, 0), (2, 0), (2, 1), (1, 1), (0, 1)]
}

test "a row of half crosses has upright hops behind it" {
  [run] = plan_runs(sketch("///"), red, 2) else panic("expected one run")
  expect run.steps.map(step => (step.entry().x, step.entry().y)) == [(0, 1), (1, 1), (2, 1)]
  expect run.steps.map(step => (step.exit().x, step.exit().y)) == [(1, 0), (2, 0), (3, 0)]
}

test "a run only ends when nothing is left in reach" (dabs: List<Dab>, limit: HopLimit) {
  runs = plan_runs(dabbed(dabs), red, limit)
  for at, run in runs {
    for later in runs[at + 1..].flat_map(other => other.steps) {
      (from, to) = join(run.steps[run.steps.size - 1], later.placed)
      expect hop(from, to).length_squared() > limit * limit
    }
  }
}

test "the needle never comes up where it has just gone down" (dabs: List<Dab>, limit: HopLimit) {
  for run in plan_runs(dabbed(dabs), red, limit) {
    for i in 1..run.steps.size { expect run.steps[i - 1].exit() != run.steps[i].entry() }
  }
}

fn distance_squared(one: Step, other: Step) -> Int {
  (from, to) = (one.placed.square, other.placed.square)
  (to.x - from.x).pow(2) + (to.y - from.y).pow(2)
}

test "a run never passes over a nearer stitch that's in reach" (dabs: List<Dab>, limit: HopLimit) {
  steps = plan_runs(dabbed(dabs), red, limit).flat_map(run => run.steps)
  for i in 1..steps.size {
    (last, next) = (steps[i - 1], steps[i])
    for later in steps[i + 1..] {
      (from, to) = join(last, later.placed)
      expect distance_squared(last, later) >= distance_squared(last, next)
        or hop(from, to).length_squared() > limit * limit
    }
  }
}
