// How much thread each color takes, measured along the needle's path, and what to buy.
import ./backstitch_runs { Pass, are_its_backstitch_runs, plan_backstitch }
import ./chart { Chart, KeyEntry, Placed }
import ./counts { Count, count_of }
import ./fabric { Fabric }
import ./floss { Floss }
import ./line_styles { LineStyle }
import ./needle { Step, Worked, gap_squared }
import ./runs { Run, are_its_runs, plan_runs }

// Lengths are whole micrometers, so that they add up exactly.
const millimeter = 1000
const meter = 1000 * millimeter
const inch = 25_400

// Distances on the grid are whole millionths of a square, and are rounded up.
const side = 1_000_000
const leg = root(2)

const skein_length = 8 * meter
const strands_per_skein = 6

// Thread is cut into lengths, and each end of a length is woven in and trimmed.
const cut_length = 450 * millimeter
const tail_length = 40 * millimeter

// Where a color's thread goes. The lengths are of thread as it's in the needle, however many
// strands that has.
pub data Usage {
  stitches: Int = 0,  // The stitches themselves, on the front and behind.
  hops: Int = 0,
  tails: Int = 0,
  spare: Int = 0,
}

pub fn Usage.total(self) -> Int { @stitches + @hops + @tails + @spare }

pub fn Usage.plus(self, other: Usage) -> Usage {
  Usage {
    stitches: @stitches + other.stitches,
    hops: @hops + other.hops,
    tails: @tails + other.tails,
    spare: @spare + other.spare,
  }
}

// A color's crosses, or its backstitch. Each has runs of its own, and its own number of strands.
pub data Portion<C, S> { count: C, runs: List<Run<S>>, usage: Usage }

pub type CrossPortion = Portion<Count, Step>
pub type BackstitchPortion = Portion<Int, Pass>

// Whatever isn't in one of the two portions is about the whole color, and so are the methods.
pub data Estimate {
  entry: KeyEntry,
  style: LineStyle?,  // A color with no backstitch has none.
  crosses: CrossPortion,
  backstitch: BackstitchPortion,
  skeins: Int,
}

pub fn Estimate.usage(self) -> Usage { @crosses.usage.plus(@backstitch.usage) }

pub fn Estimate.run_count(self) -> Int { @crosses.runs.size + @backstitch.runs.size }

// This is in squares.
pub fn Estimate.longest_hop(self) -> F64 {
  F64(max(longest_hop_in(@crosses.runs), longest_hop_in(@backstitch.runs))) / F64(side)
}

// How many skeins a color uses up, with the fraction.
pub fn Estimate.skeins_used(self, fabric: Fabric) -> F64 {
  single_strand = in_single_strands(@crosses.usage, @backstitch.usage, fabric)
  F64(single_strand) / F64(skein_length * strands_per_skein)
}

pub fn usage_of_all(estimates: [Estimate]) -> Usage {
  var sum = Usage {}
  for color in estimates { sum = sum.plus(color.usage()) }
  sum
}

// One estimate for each color that has stitches, in the shop's order.
pub fn estimate_all(chart: Chart, fabric: Fabric) -> List<Estimate> {
  // Each stitched color is listed once, with the key's symbol, and no other color is.
  claim every cell in chart.cells {
    if cell is some(stitch) {
      any listed in result { listed.entry.floss == stitch.floss }
    }
  }

  claim every _, floss in chart.backstitching.stitches {
    any listed in result { listed.entry.floss == floss }
  }

  claim every i, one in result {
    every j, other in result { i == j or one.entry.floss != other.entry.floss }
  }

  claim every listed in result { chart.key.has(listed.entry) }
  claim every listed in result {
    floss = listed.entry.floss
    chart.backstitching.styles.has(floss) or any cell in chart.cells { cell?.floss == floss }
  }

  claim every i in 1..result.size {
    result[i - 1].entry.floss.number() <= result[i].entry.floss.number()
  }

  claim every listed in result {
    listed.style == chart.backstitching.styles.get(listed.entry.floss)
  }

  claim every listed in result {
    has_its_crosses(listed.crosses, listed.entry.floss, chart, fabric)
  }

  claim every listed in result {
    has_its_backstitch(listed.backstitch, listed.entry.floss, chart, fabric)
  }

  claim every listed in result { has_enough_skeins(listed, fabric) }

  // Nobody comes home without a color that they need.
  claim every listed in result { listed.skeins >= 1 }

  key = chart.key.sorted_by(entry => entry.floss.number())
  key
    .map(entry => estimate(chart, entry, fabric))
    .filter(it => it.crosses.count.total() + it.backstitch.count > 0)
}

// The count is the chart's, the runs work each cross once, and the thread is that of those runs.
spec fn has_its_crosses(listed: CrossPortion, floss: Floss, chart: Chart, fabric: Fabric) -> Bool {
  (full, half) = (listed.count.full, listed.count.half)
  full == chart.cells.count(cell => cell?.floss == floss and cell?.kind == :full)
    and half == chart.cells.count(cell => cell?.floss == floss and cell?.kind != :full)
    and are_its_runs(listed.runs, floss, chart, fabric.hop_limit)
    and is_measured(listed.usage, in_crosses(full, half), listed.runs, fabric)
}

// The same goes for backstitch, which a color has just when it has a line style.
spec fn has_its_backstitch(
  listed: BackstitchPortion,
  floss: Floss,
  chart: Chart,
  fabric: Fabric,
) -> Bool {
  listed.count == chart.backstitching.stitches.values().count(it => it == floss)
    and (listed.count > 0) == chart.backstitching.styles.has(floss)
    and (listed.count > 0) == (listed.runs.size > 0)
    and are_its_backstitch_runs(listed.runs, floss, chart, fabric.hop_limit)
    and is_measured(listed.usage, in_backstitches(listed.runs), listed.runs, fabric)
}

// The thread covers the stitched distance and the runs' hops, to a micrometer for each run.
spec fn is_measured<S: Worked>(
  usage: Usage,
  stitched: Int,
  runs: [Run<S>],
  fabric: Fabric,
) -> Bool {
  covers(usage.stitches, stitched, fabric, runs.size)
    and covers(usage.hops, in_hops(runs), fabric, runs.size)
    and has_tails(usage, runs.size)
    and has_spare(usage, fabric)
}

// At 8 meters of six strands each, the skeins are enough, and one fewer wouldn't be.
spec fn has_enough_skeins(listed: Estimate, fabric: Fabric) -> Bool {
  (crosses, lines) = (listed.crosses.usage, listed.backstitch.usage)
  needed = (crosses.stitches + crosses.hops + crosses.tails + crosses.spare) * fabric.strands
    + (lines.stitches + lines.hops + lines.tails + lines.spare) * fabric.backstitch_strands
  listed.skeins * 48_000_000 >= needed > (listed.skeins - 1) * 48_000_000
}

fn estimate(chart: Chart, entry: KeyEntry, fabric: Fabric) -> Estimate {
  // These repeat `estimate_all`'s claims for one color, since the prover needs them here too.
  claim result.entry == entry and result.style == chart.backstitching.styles.get(entry.floss)
  claim has_its_crosses(result.crosses, entry.floss, chart, fabric)
  claim has_its_backstitch(result.backstitch, entry.floss, chart, fabric)
  claim has_enough_skeins(result, fabric)
  claim if result.crosses.count.full + result.crosses.count.half + result.backstitch.count > 0 {
    result.skeins >= 1
  }

  crosses = estimate_crosses(chart, entry.floss, fabric)
  backstitch = estimate_backstitch(chart, entry.floss, fabric)

  // Any stitch is in some run, whose tails take some thread.
  prove if crosses.count.full + crosses.count.half > 0 { crosses.runs.size > 0 }
  prove crosses.usage.total() >= 80_000 * crosses.runs.size
  prove backstitch.usage.total() >= 80_000 * backstitch.runs.size
  skeins = skeins_for(in_single_strands(crosses.usage, backstitch.usage, fabric))
  Estimate {
    entry,
    style: chart.backstitching.styles.get(entry.floss),
    crosses,
    backstitch,
    skeins,
  }
}

fn estimate_crosses(chart: Chart, floss: Floss, fabric: Fabric) -> CrossPortion {
  claim has_its_crosses(result, floss, chart, fabric)

  runs = plan_runs(chart, floss, fabric.hop_limit)
  usage = measure(runs, fabric)
  proof same_crosses(runs.flat_map(run => run.steps), chart.stitches_of(floss))
  Portion { count: count_of(chart, floss), runs, usage }
}

fn estimate_backstitch(chart: Chart, floss: Floss, fabric: Fabric) -> BackstitchPortion {
  claim has_its_backstitch(result, floss, chart, fabric)

  runs = plan_backstitch(chart, floss, fabric.hop_limit)
  usage = measure(runs, fabric)
  Portion { count: chart.backstitching.links_of(floss).size, runs, usage }
}

trait Measured {
  // The distance on the grid that one stitch's thread covers, on the front and behind.
  length(self) -> Int
}

Step is Measured {
  fn length(self) -> Int {
    if @placed.stitch.kind == :full { leg + side + leg } else { leg }
  }
}

Pass is Measured {
  // It lies once on the front, and twice behind.
  fn length(self) -> Int {
    3 * if @link.is_diagonal() { leg } else { side }
  }
}

spec fn in_stitches<S: Measured>(runs: [Run<S>]) -> Int {
  runs.flat_map(run => run.steps).sum(step => step.length())
}

fn measure<S: Worked + Measured>(runs: [Run<S>], fabric: Fabric) -> Usage {
  claim is_measured(result, in_stitches(runs), runs, fabric)

  var usage = Usage {}
  for done, run in runs {
    invariant covers(usage.stitches, in_stitches(runs[..done]), fabric, done)
    invariant covers(usage.hops, in_hops(runs[..done]), fabric, done)
    invariant has_tails(usage, done) and usage.spare == 0

    stitches = micrometers(run.steps.sum(step => step.length()), fabric)
    hops = micrometers(hop_lengths(run).sum(), fabric)
    usage.stitches += stitches
    usage.hops += hops
    usage.tails += 2 * tail_length * lengths_to_cut(stitches + hops)
  }

  usage.spare = (usage.total() * fabric.spare_percent).ceil_div(100)
  usage
}

// Whether a length of thread spans a distance on this fabric, with at most `slack` left over.
spec fn covers(length: Int, distance: Int, fabric: Fabric, slack: Int) -> Bool {
  per_inch = fabric.threads_per_inch * 1_000_000
  length * per_inch >= distance * fabric.threads_per_stitch * 25_400 >= (length - slack) * per_inch
}

// A leg is a square's diagonal, and a full cross has two legs and a turn along one side.
spec fn in_crosses(full: Int, half: Int) -> Int { 3_828_428 * full + 1_414_214 * half }

// The order in which stitches are worked doesn't change how many there are of each kind.
proof fn same_crosses(steps: [Step], stitches: [Placed]) {
  require is_permutation(steps.map(step => step.placed), stitches)
  claim steps.count(step => step.placed.stitch.kind == :full)
    == stitches.count(placed => placed.stitch.kind == :full)
  claim steps.count(step => step.placed.stitch.kind != :full)
    == stitches.count(placed => placed.stitch.kind != :full)
}

spec fn in_hops<S: Worked>(runs: [Run<S>]) -> Int { runs.sum(run => hop_lengths(run).sum()) }

// There are two tails of 4 cm for each 37 cm that's stitched, rounded up in each run.
spec fn has_tails(usage: Usage, runs: Int) -> Bool {
  usage.tails >= 80_000 * runs
    and usage.tails * 37 >= (usage.stitches + usage.hops) * 8 >= (usage.tails - 80_000 * runs) * 37
}

spec fn has_spare(usage: Usage, fabric: Fabric) -> Bool {
  rest = usage.stitches + usage.hops + usage.tails
  usage.spare * 100 >= rest * fabric.spare_percent > (usage.spare - 1) * 100
}

fn hop_lengths<S: Worked>(run: Run<S>) -> List<Int> {
  // Each is the straight line from where the needle goes down to where it next comes up.
  claim result.size == run.steps.size - 1
  claim every i, length in result {
    is_root(length, gap_squared(run.steps[i].exit(), run.steps[i + 1].entry()))
  }

  run.hops().map(span => root(span.length_squared()))
}

// A backstitch takes three times a square's side, or three times its diagonal.
spec fn in_backstitches(runs: [Run<Pass>]) -> Int {
  runs
    .flat_map(run => run.steps)
    .sum(pass => if pass.link.is_diagonal() { 4_242_642 } else { 3_000_000 })
}

spec fn is_root(distance: Int, squared: Int) -> Bool {
  exact = squared * 1_000_000 * 1_000_000
  (distance == 0 and exact == 0)
    or (distance > 0 and distance * distance >= exact > (distance - 1) * (distance - 1))
}

// The distance whose square is this many whole squares.
fn root(squared: Int) -> Int {
  claim is_root(result, squared)

  if squared == 0 { 0 } else { (squared * side * side - 1).isqrt() + 1 }
}

fn longest_hop_in<S: Worked>(runs: [Run<S>]) -> Int {
  var longest = 0
  for run in runs {
    for length in hop_lengths(run) { longest = max(longest, length) }
  }

  longest
}

fn micrometers(distance: Int, fabric: Fabric) -> Int {
  claim covers(result, distance, fabric, 1)

  (distance * fabric.threads_per_stitch * inch).ceil_div(fabric.threads_per_inch * side)
}

fn lengths_to_cut(stitched: Int) -> Int {
  claim result * cut_length >= stitched + result * 2 * tail_length

  stitched.ceil_div(cut_length - 2 * tail_length)
}

fn in_single_strands(crosses: Usage, backstitch: Usage, fabric: Fabric) -> Int {
  crosses.total() * fabric.strands + backstitch.total() * fabric.backstitch_strands
}

fn skeins_for(single_strand: Int) -> Int {
  // At 8 meters of six strands each, the skeins are enough, and one fewer wouldn't be.
  claim result * 48_000_000 >= single_strand > (result - 1) * 48_000_000

  single_strand.ceil_div(skein_length * strands_per_skein)
}

pub fn length_text(length: Int) -> Text { "{(F64(length) / F64(meter)).to_fixed(2)} m" }
