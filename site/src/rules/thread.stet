// How much thread each color takes, measured along the needle's path, and what to buy.
import ./backstitch_runs { Pass, are_its_runs, plan_backstitch }
import ./chart { Chart, KeyEntry, Placed }
import ./counts { Count, count_of }
import ./fabric { Fabric }
import ./floss { Floss }
import ./line_styles { LineStyle }
import ./needle { Step, Worked, gap_squared }
import ./runs { Run, are_apart, plan_runs, stays_within }

// Lengths are whole micrometers, so that they add up exactly.
const millimeter = 1000
const meter = 1000 * millimeter
const inch = 25_400

// Distances on the grid are whole millionths of a square, and are rounded up.
const side = 1_000_000
const leg = root(2)

const skein_length = 8 * meter
const strands_per_skein = 6

// Thread is cut into lengths, and each end of a length is woven in and trimmed.
const cut_length = 450 * millimeter
const tail_length = 40 * millimeter

// Where a color's thread goes. The lengths are of thread as it's in the needle, however many
// strands that has.
pub data Usage {
  stitches: Int = 0,  // The stitches themselves, on the front and behind.
  hops: Int = 0,
  tails: Int = 0,
  spare: Int = 0,
}

pub fn Usage.total(self) -> Int { @stitches + @hops + @tails + @spare }

// `count`, `runs` and `usage` are those of a color's crosses. The skeins cover its backstitch too.
pub data Estimate {
  entry: KeyEntry,
  count: Count,
  runs: List<Run<Step>>,
  usage: Usage,
  backstitch: BackstitchEstimate,
  skeins: Int,
}

// A color with no backstitch has no style.
pub data BackstitchEstimate { style: LineStyle?, count: Int, runs: List<Run<Pass>>, usage: Usage }

pub fn Estimate.length(self) -> Int { @usage.total() + @backstitch.usage.total() }

pub fn Estimate.run_count(self) -> Int { @runs.size + @backstitch.runs.size }

// One estimate for each color that has stitches, in the shop's order.
pub fn estimate_all(chart: Chart, fabric: Fabric) -> List<Estimate> {
  // Each stitched color is listed once, with the key's symbol, and no other color is.
  claim every cell in chart.cells {
    if cell is some(stitch) {
      any listed in result { listed.entry.floss == stitch.floss }
    }
  }

  claim every _, floss in chart.backstitching.colors {
    any listed in result { listed.entry.floss == floss }
  }

  claim every i, one in result {
    every j, other in result { i == j or one.entry.floss != other.entry.floss }
  }

  claim every listed in result { chart.key.has(listed.entry) }
  claim every listed in result {
    floss = listed.entry.floss
    chart.backstitching.styles.has(floss) or any cell in chart.cells { cell?.floss == floss }
  }

  claim every i in 1..result.size {
    result[i - 1].entry.floss.number() <= result[i].entry.floss.number()
  }

  claim every listed in result { has_its_count(listed, chart) }
  claim every listed in result { has_its_runs(listed, chart, fabric) }
  claim every listed in result { has_its_length(listed, fabric) }
  claim every listed in result {
    has_its_backstitch(listed.backstitch, listed.entry.floss, chart)
  }

  claim every listed in result {
    are_its_runs(listed.backstitch.runs, listed.entry.floss, chart, fabric.hop_limit)
  }

  claim every listed in result {
    is_backstitch_length(listed.backstitch.usage, listed.backstitch.runs, fabric)
  }

  claim every listed in result { has_enough_skeins(listed, fabric) }

  // Nobody comes home without a color that they need.
  claim every listed in result { listed.skeins >= 1 }

  key = chart.key.sorted_by(entry => entry.floss.number())
  key
    .map(entry => estimate(chart, entry, fabric))
    .filter(it => it.count.total() + it.backstitch.count > 0)
}

spec fn has_its_count(listed: Estimate, chart: Chart) -> Bool {
  floss = listed.entry.floss
  listed.count.full == chart.cells.count(cell => cell?.floss == floss and cell?.kind == :full)
    and listed.count.half == chart.cells.count(cell => cell?.floss == floss and cell?.kind != :full)
}

// The runs work each of the color's stitches once, and break just where a hop is over the limit.
spec fn has_its_runs(listed: Estimate, chart: Chart, fabric: Fabric) -> Bool {
  worked = listed.runs.flat_map(run => run.steps).map(step => step.placed)
  is_permutation(worked, chart.stitches_of(listed.entry.floss))
    and every run in listed.runs { stays_within(run, fabric.hop_limit) }
    and every i in 1..listed.runs.size {
      are_apart(listed.runs[i - 1], listed.runs[i], fabric.hop_limit)
    }
}

// The length is that of the listed crosses and of the runs' hops, to a micrometer for each run.
spec fn has_its_length(listed: Estimate, fabric: Fabric) -> Bool {
  (usage, runs) = (listed.usage, listed.runs.size)
  covers(usage.stitches, in_crosses(listed.count.full, listed.count.half), fabric, runs)
    and covers(usage.hops, in_hops(listed.runs), fabric, runs)
    and has_tails(usage, runs)
    and has_spare(usage, fabric)
}

// The count and the line style are the chart's.
spec fn has_its_backstitch(listed: BackstitchEstimate, floss: Floss, chart: Chart) -> Bool {
  listed.count == chart.backstitching.colors.values().count(it => it == floss)
    and listed.style == chart.backstitching.styles.get(floss)
    and (listed.count > 0) == chart.backstitching.styles.has(floss)
    and (listed.count > 0) == (listed.runs.size > 0)
}

spec fn is_backstitch_length(usage: Usage, runs: [Run<Pass>], fabric: Fabric) -> Bool {
  covers(usage.stitches, in_backstitches(runs), fabric, runs.size)
    and covers(usage.hops, in_hops(runs), fabric, runs.size)
    and has_tails(usage, runs.size)
    and has_spare(usage, fabric)
}

// At 8 meters of six strands each, the skeins are enough, and one fewer wouldn't be.
spec fn has_enough_skeins(listed: Estimate, fabric: Fabric) -> Bool {
  (crosses, lines) = (listed.usage, listed.backstitch.usage)
  needed = (crosses.stitches + crosses.hops + crosses.tails + crosses.spare) * fabric.strands
    + (lines.stitches + lines.hops + lines.tails + lines.spare) * fabric.backstitch_strands
  listed.skeins * 48_000_000 >= needed > (listed.skeins - 1) * 48_000_000
}

fn estimate(chart: Chart, entry: KeyEntry, fabric: Fabric) -> Estimate {
  claim result.entry == entry and has_its_count(result, chart)
  claim has_its_runs(result, chart, fabric)
  claim has_its_length(result, fabric)
  claim has_its_backstitch(result.backstitch, entry.floss, chart)
  claim are_its_runs(result.backstitch.runs, entry.floss, chart, fabric.hop_limit)
  claim is_backstitch_length(result.backstitch.usage, result.backstitch.runs, fabric)
  claim has_enough_skeins(result, fabric)
  claim if result.count.full + result.count.half + result.backstitch.count > 0 {
    result.skeins >= 1
  }

  runs = plan_runs(chart, entry.floss, fabric.hop_limit)
  usage = measure(runs, fabric)
  backstitch = estimate_backstitch(chart, entry.floss, fabric)
  skeins = skeins_for(in_single_strands(usage, backstitch.usage, fabric))
  count = count_of(chart, entry.floss)
  proof same_crosses(runs.flat_map(run => run.steps), chart.stitches_of(entry.floss))
  Estimate { entry, count, runs, usage, backstitch, skeins }
}

fn estimate_backstitch(chart: Chart, floss: Floss, fabric: Fabric) -> BackstitchEstimate {
  claim has_its_backstitch(result, floss, chart)
  claim are_its_runs(result.runs, floss, chart, fabric.hop_limit)
  claim is_backstitch_length(result.usage, result.runs, fabric)

  runs = plan_backstitch(chart, floss, fabric.hop_limit)
  BackstitchEstimate {
    style: chart.backstitching.styles.get(floss),
    count: chart.backstitching.links_of(floss).size,
    usage: measure_backstitch(runs, fabric),
    runs,
  }
}

fn measure(runs: [Run<Step>], fabric: Fabric) -> Usage {
  claim covers(result.stitches, in_steps(runs.flat_map(run => run.steps)), fabric, runs.size)
  claim covers(result.hops, in_hops(runs), fabric, runs.size)
  claim has_tails(result, runs.size) and has_spare(result, fabric)

  var usage = Usage {}
  for done, run in runs {
    invariant covers(usage.stitches, in_steps(runs[..done].flat_map(it => it.steps)), fabric, done)
    invariant covers(usage.hops, in_hops(runs[..done]), fabric, done)
    invariant has_tails(usage, done) and usage.spare == 0

    usage.add_run(crosses_length(run), hop_lengths(run).sum(), fabric)
  }

  usage.add_spare(fabric)
  usage
}

fn measure_backstitch(runs: [Run<Pass>], fabric: Fabric) -> Usage {
  claim is_backstitch_length(result, runs, fabric)

  var usage = Usage {}
  for done, run in runs {
    invariant covers(usage.stitches, in_backstitches(runs[..done]), fabric, done)
    invariant covers(usage.hops, in_hops(runs[..done]), fabric, done)
    invariant has_tails(usage, done) and usage.spare == 0

    usage.add_run(backstitches_length(run), hop_lengths(run).sum(), fabric)
  }

  usage.add_spare(fabric)
  usage
}

// Adds a run whose stitches and hops cover these distances on the grid.
fn Usage.add_run(edit self, stitched: Int, hopped: Int, fabric: Fabric) {
  (stitches, hops) = (micrometers(stitched, fabric), micrometers(hopped, fabric))
  @stitches += stitches
  @hops += hops
  @tails += 2 * tail_length * lengths_to_cut(stitches + hops)
}

fn Usage.add_spare(edit self, fabric: Fabric) {
  @spare = (@total() * fabric.spare_percent).ceil_div(100)
}

// Whether a length of thread spans a distance on this fabric, with at most `slack` left over.
spec fn covers(length: Int, distance: Int, fabric: Fabric, slack: Int) -> Bool {
  per_inch = fabric.threads_per_inch * 1_000_000
  length * per_inch >= distance * fabric.threads_per_stitch * 25_400 >= (length - slack) * per_inch
}

// A leg is a square's diagonal, and a full cross has two legs and a turn along one side.
spec fn in_crosses(full: Int, half: Int) -> Int { 3_828_428 * full + 1_414_214 * half }

spec fn in_steps(steps: [Step]) -> Int {
  in_crosses(
    steps.count(step => step.placed.stitch.kind == :full),
    steps.count(step => step.placed.stitch.kind != :full),
  )
}

// The order in which stitches are worked doesn't change how many there are of each kind.
proof fn same_crosses(steps: [Step], stitches: [Placed]) {
  require is_permutation(steps.map(step => step.placed), stitches)
  claim steps.count(step => step.placed.stitch.kind == :full)
    == stitches.count(placed => placed.stitch.kind == :full)
  claim steps.count(step => step.placed.stitch.kind != :full)
    == stitches.count(placed => placed.stitch.kind != :full)
}

spec fn in_hops<S: Worked>(runs: [Run<S>]) -> Int { runs.sum(run => hop_lengths(run).sum()) }

// There are two tails of 4 cm for each 37 cm that's stitched, rounded up in each run.
spec fn has_tails(usage: Usage, runs: Int) -> Bool {
  usage.tails >= 80_000 * runs
    and usage.tails * 37 >= (usage.stitches + usage.hops) * 8 >= (usage.tails - 80_000 * runs) * 37
}

spec fn has_spare(usage: Usage, fabric: Fabric) -> Bool {
  rest = usage.stitches + usage.hops + usage.tails
  usage.spare * 100 >= rest * fabric.spare_percent > (usage.spare - 1) * 100
}

fn crosses_length(run: Run<Step>) -> Int {
  claim result == in_steps(run.steps)

  run.steps.sum(step => if step.placed.stitch.kind == :full { leg + side + leg } else { leg })
}

fn hop_lengths<S: Worked>(run: Run<S>) -> List<Int> {
  // Each is the straight line from where the needle goes down to where it next comes up.
  claim result.size == run.steps.size - 1
  claim every i, length in result {
    is_root(length, gap_squared(run.steps[i].exit(), run.steps[i + 1].entry()))
  }

  run.hops().map(span => root(span.length_squared()))
}

// A backstitch takes three times a square's side, or three times its diagonal.
spec fn in_backstitches(runs: [Run<Pass>]) -> Int { runs.sum(run => in_backstitch_run(run)) }

spec fn in_backstitch_run(run: Run<Pass>) -> Int {
  run.steps.sum(pass => if pass.link.is_diagonal() { 4_242_642 } else { 3_000_000 })
}

// Each lies once on the front, and twice behind.
fn backstitches_length(run: Run<Pass>) -> Int {
  claim result == in_backstitch_run(run)

  run.steps.sum(pass => 3 * if pass.link.is_diagonal() { leg } else { side })
}

spec fn is_root(distance: Int, squared: Int) -> Bool {
  exact = squared * 1_000_000 * 1_000_000
  (distance == 0 and exact == 0)
    or (distance > 0 and distance * distance >= exact > (distance - 1) * (distance - 1))
}

// The distance whose square is this many whole squares.
fn root(squared: Int) -> Int {
  claim is_root(result, squared)

  if squared == 0 { 0 } else { (squared * side * side - 1).isqrt() + 1 }
}

// The longest hop in any run, in squares.
pub fn longest_hop(estimates: [Estimate]) -> F64 {
  var longest = 0
  for color in estimates {
    for run in color.runs {
      for length in hop_lengths(run) { longest = max(longest, length) }
    }

    for run in color.backstitch.runs {
      for length in hop_lengths(run) { longest = max(longest, length) }
    }
  }

  F64(longest) / F64(side)
}

fn micrometers(distance: Int, fabric: Fabric) -> Int {
  claim covers(result, distance, fabric, 1)

  (distance * fabric.threads_per_stitch * inch).ceil_div(fabric.threads_per_inch * side)
}

fn lengths_to_cut(stitched: Int) -> Int {
  claim result * cut_length >= stitched + result * 2 * tail_length

  stitched.ceil_div(cut_length - 2 * tail_length)
}

fn in_single_strands(crosses: Usage, backstitch: Usage, fabric: Fabric) -> Int {
  crosses.total() * fabric.strands + backstitch.total() * fabric.backstitch_strands
}

fn skeins_for(single_strand: Int) -> Int {
  // At 8 meters of six strands each, the skeins are enough, and one fewer wouldn't be.
  claim result * 48_000_000 >= single_strand > (result - 1) * 48_000_000

  single_strand.ceil_div(skein_length * strands_per_skein)
}

// How many skeins a color uses up, with the fraction.
pub fn Estimate.skeins_used(self, fabric: Fabric) -> F64 {
  F64(in_single_strands(@usage, @backstitch.usage, fabric)) / F64(skein_length * strands_per_skein)
}

pub fn length_text(length: Int) -> Text { "{(F64(length) / F64(meter)).to_fixed(2)} m" }
