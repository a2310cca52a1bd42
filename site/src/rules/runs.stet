// Groups a color's stitches into runs, each of which is worked without fastening off.
import ./chart { Chart, Placed }
import ./floss { Floss }
import ./grid { Square }
import ./needle { Span, Step, Worked, gap_squared, hop, join }

// The farthest that thread is carried behind the cloth, in squares from hole to hole. It starts at
// 2 because the hop between two crosses that are side by side is a diagonal.
pub type HopLimit = Int where 2 <= it <= 12

// A color's crosses make runs of Steps, and its backstitch makes runs of Passes.
pub data Run<S> { steps: List<S> }

// From where each stitch ends to where the next begins.
pub fn Run.hops<S: Worked>(self) -> List<Span> {
  claim result.size == @steps.size - 1
  claim every i, span in result {
    span.from == @steps[i].exit() and span.to == @steps[i + 1].entry()
  }

  List.filled_by(@steps.size - 1, i => hop(@steps[i], @steps[i + 1]))
}

// Whether a run has some stitches, and no hop that's longer than the limit.
pub spec fn stays_within<S: Worked>(run: Run<S>, limit: HopLimit) -> Bool {
  not run.steps.is_empty() and every i in 1..run.steps.size {
    gap_squared(run.steps[i - 1].exit(), run.steps[i].entry()) <= limit * limit
  }
}

spec fn are_apart(run: Run<Step>, next: Run<Step>, limit: HopLimit) -> Bool {
  if run.steps.last() is some(last) and next.steps.first() is some(first) {
    gap_squared(last.exit(), first.entry()) > limit * limit
  }
}

// No run hops farther than the limit, nor ends while the next cross is in reach. None of the
// color's crosses is left out or worked twice.
pub spec fn are_its_runs(runs: [Run<Step>], floss: Floss, chart: Chart, limit: HopLimit) -> Bool {
  worked = runs.flat_map(run => run.steps).map(step => step.placed)
  (every run in runs { stays_within(run, limit) })
    and (every i in 1..runs.size { are_apart(runs[i - 1], runs[i], limit) })
    and is_permutation(worked, chart.stitches_of(floss))
}

pub fn plan_runs(chart: Chart, floss: Floss, limit: HopLimit) -> List<Run<Step>> {
  claim are_its_runs(result, floss, chart, limit)

  split(route(chart, chart.stitches_of(floss), limit), limit)
}

// Fastens off at each hop that's too long.
fn split(steps: [Step], limit: HopLimit) -> List<Run<Step>> {
  claim every run in result { stays_within(run, limit) }
  claim result.flat_map(run => run.steps) == steps
  claim every i in 1..result.size { are_apart(result[i - 1], result[i], limit) }

  var runs = List<Run<Step>>(), current = Run { steps: List<Step>() }
  for step in steps {
    if current.steps.last() is some(last) and not is_in_reach(last, step, limit) {
      runs.push(current)
      current = Run { steps: [] }
    }

    current.steps.push(step)
  }

  if not current.steps.is_empty() { runs.push(current) }
  runs
}

fn is_in_reach(from: Step, to: Step, limit: HopLimit) -> Bool {
  hop(from, to).length_squared() <= limit * limit
}

// Orders the stitches as a stitcher might: go on to the nearest one that's in reach, and when there
// is none, start again at the topmost one that's left.
fn route(chart: Chart, stitches: [Placed], limit: HopLimit) -> List<Step> {
  claim is_permutation(result.map(step => step.placed), stitches)

  offsets = offsets_to_search(limit)
  var queue = Queue(chart, stitches), steps = List<Step>(), topmost = 0
  for done in 0..stitches.size {
    invariant is_permutation(queue.stitches, stitches)
    invariant steps.map(step => step.placed) == queue.stitches[..done]

    while queue.position_of(stitches[topmost].square) is some(at) and at < done { topmost += 1 }
    nearest = if steps.last() is some(last) {
      queue.nearest(done, last, offsets, limit)
    } else {
      none
    }

    queue.bring_forward(nearest else stitches[topmost].square, done)
    go_on_to(edit steps, queue.stitches[done])
  }

  steps
}

fn go_on_to(edit steps: List<Step>, placed: Placed) {
  claim steps.map(step => step.placed) == (old steps).map(step => step.placed) + [placed]

  last = steps.pop() else return steps.push(Step { placed })
  (finished, started) = join(last, placed)
  steps.push(finished)
  steps.push(started)
}

// Where to look for the next stitch, nearest first. Ties go upward, which picks up the stitches
// that an earlier row left behind, and then along the row.
fn offsets_to_search(limit: HopLimit) -> List<(Int, Int)> {
  // Two squares' nearest holes are one square closer than the squares themselves.
  reach = limit + 1
  var offsets = List<(Int, Int)>()
  for down in -reach..=reach {
    for across in -reach..=reach { offsets.push((across, down)) }
  }

  offsets.sorted_by(((across, down)) => across * across + down * down)
}

// The stitches, with those that are done at the front, and each square's position among them.
type Queue { stitches: List<Placed>, positions: List<Int?>, width: Int }

fn Queue.new(chart: Chart, stitches: [Placed]) -> Queue {
  var positions: List<Int?> = List.filled(chart.cells.size, none)
  for at, placed in stitches {
    positions[placed.square.y * chart.width + placed.square.x] = at
  }

  Queue { stitches, positions, width: chart.width }
}

fn Queue.position_of(self, square: Square) -> Int? {
  if 0 <= square.x < @width { try @positions.get(square.y * @width + square.x) } else { none }
}

fn Queue.bring_forward(edit self, square: Square, to: Int) {
  claim is_permutation(@stitches, old @stitches) and @stitches[..to] == (old @stitches)[..to]

  from = @position_of(square) else panic("the square has no stitch of this color")
  if from < to { panic("the stitch has been worked already") }
  displaced = @stitches[to].square
  @positions[displaced.y * @width + displaced.x] = from
  @positions[square.y * @width + square.x] = to
  @stitches.swap(from, to)
}

fn Queue.nearest(self, done: Int, from: Step, offsets: [(Int, Int)], limit: HopLimit) -> Square? {
  for (across, down) in offsets {
    square = from.placed.square.moved(across, down)
    position = @position_of(square) else continue
    if position < done { continue }
    (finished, started) = join(from, @stitches[position])
    if is_in_reach(finished, started, limit) { return square }
  }

  none
}
