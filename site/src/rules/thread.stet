// How much thread each color takes, measured along the needle's path, and what to buy.
import ./chart { Chart, KeyEntry }
import ./counts { Count, count_of }
import ./fabric { Fabric, Strands }
import ./needle { hop }
import ./runs { Run, plan_runs, stays_within }

// Lengths are whole micrometers, so that they add up exactly.
const millimeter = 1000
const meter = 1000 * millimeter

const skein_length = 8 * meter
const strands_per_skein = 6

// Thread is cut into lengths, and each end of a length is woven in and trimmed.
const cut_length = 450 * millimeter
const tail_length = 40 * millimeter

// Where a color's thread goes. The lengths are of thread as it's in the needle, however many
// strands that has.
pub data Usage {
  crosses: Int = 0,  // The legs on the front, and the turn behind each full cross.
  hops: Int = 0,
  tails: Int = 0,
  spare: Int = 0,
}

pub fn Usage.total(self) -> Int { @crosses + @hops + @tails + @spare }

pub data Estimate { entry: KeyEntry, count: Count, runs: List<Run>, usage: Usage, skeins: Int }

// One estimate for each color that has stitches, in the shop's order.
pub fn estimate_all(chart: Chart, fabric: Fabric) -> List<Estimate> {
  // Each stitched color is listed once, with the key's symbol, and no other color is.
  claim every cell in chart.cells {
    if cell is some(stitch) {
      any listed in result { listed.entry.floss == stitch.floss }
    }
  }

  claim every i, one in result {
    every j, other in result { i == j or one.entry.floss != other.entry.floss }
  }

  claim every listed in result {
    chart.key.has(listed.entry) and any cell in chart.cells { cell?.floss == listed.entry.floss }
  }

  claim every i in 1..result.size {
    result[i - 1].entry.floss.number() <= result[i].entry.floss.number()
  }

  claim every listed in result { has_its_count(listed, chart) }
  claim every listed in result { has_its_runs(listed, chart, fabric) }
  claim every listed in result { has_enough_skeins(listed, fabric) }

  key = chart.key.sorted_by(entry => entry.floss.number())
  key.map(entry => estimate(chart, entry, fabric)).filter(it => it.count.total() > 0)
}

spec fn has_its_count(listed: Estimate, chart: Chart) -> Bool {
  floss = listed.entry.floss
  listed.count.full == chart.cells.count(cell => cell?.floss == floss and cell?.kind == :full)
    and listed.count.half == chart.cells.count(cell => cell?.floss == floss and cell?.kind != :full)
}

// The runs keep to the chosen limit, and work each of the color's stitches once.
spec fn has_its_runs(listed: Estimate, chart: Chart, fabric: Fabric) -> Bool {
  worked = listed.runs.flat_map(run => run.steps).map(step => step.placed)
  is_permutation(worked, chart.stitches_of(listed.entry.floss))
    and every run in listed.runs { stays_within(run, fabric.hop_limit) }
}

// At 8 meters of six strands each, the skeins are enough, and one fewer wouldn't be.
spec fn has_enough_skeins(listed: Estimate, fabric: Fabric) -> Bool {
  usage = listed.usage
  needed = (usage.crosses + usage.hops + usage.tails + usage.spare) * fabric.strands
  listed.skeins * 48_000_000 >= needed > (listed.skeins - 1) * 48_000_000
}

fn estimate(chart: Chart, entry: KeyEntry, fabric: Fabric) -> Estimate {
  claim result.entry == entry and has_its_count(result, chart)
  claim has_its_runs(result, chart, fabric)
  claim has_enough_skeins(result, fabric)

  runs = plan_runs(chart, entry.floss, fabric.hop_limit)
  usage = measure(runs, fabric)
  skeins = skeins_for(usage.total(), fabric.strands)
  Estimate { entry, count: count_of(chart, entry.floss), runs, usage, skeins }
}

fn measure(runs: [Run], fabric: Fabric) -> Usage {
  var usage = Usage {}
  for run in runs {
    crosses = micrometers(squares_in_crosses(run), fabric)
    hops = micrometers(hop_lengths(run).sum(), fabric)
    usage.crosses += crosses
    usage.hops += hops
    usage.tails += 2 * tail_length * lengths_to_cut(crosses + hops)
  }

  usage.spare = (usage.total() * fabric.spare_percent).ceil_div(100)
  usage
}

fn squares_in_crosses(run: Run) -> F64 {
  leg = F64(2).sqrt()
  run.steps.sum(step => if step.placed.stitch.kind == :full { leg + 1.0 + leg } else { leg })
}

// These are in squares.
fn hop_lengths(run: Run) -> List<F64> {
  List.filled_by(
    run.steps.size - 1,
    i => F64(hop(run.steps[i], run.steps[i + 1]).length_squared()).sqrt(),
  )
}

// The longest hop in any run, in squares.
pub fn longest_hop(estimates: [Estimate]) -> F64 {
  var longest = 0.0
  for color in estimates {
    for run in color.runs {
      for length in hop_lengths(run) { longest = max(longest, length) }
    }
  }

  longest
}

fn micrometers(squares: F64, fabric: Fabric) -> Int {
  (fabric.millimeters(squares) * F64(millimeter)).ceil().to_int() else panic("not a length")
}

fn lengths_to_cut(stitched: Int) -> Int {
  claim result * cut_length >= stitched + result * 2 * tail_length

  stitched.ceil_div(cut_length - 2 * tail_length)
}

fn skeins_for(length: Int, strands: Strands) -> Int {
  // At 8 meters of six strands each, the skeins are enough, and one fewer wouldn't be.
  claim result * 48_000_000 >= length * strands > (result - 1) * 48_000_000

  (length * strands).ceil_div(skein_length * strands_per_skein)
}

// How many skeins a length uses up, with the fraction.
pub fn skeins_used(length: Int, strands: Strands) -> F64 {
  F64(length * strands) / F64(skein_length * strands_per_skein)
}

pub fn length_text(length: Int) -> Text { "{(F64(length) / F64(meter)).to_fixed(2)} m" }
