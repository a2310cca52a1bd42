// Groups a color's backstitches into runs, apart from its crosses.
import ./chart { Chart }
import ./floss { Floss }
import ./grid { Hole }
import ./links { Link, links_at }
import ./needle { Span, Worked, gap_squared }
import ./runs { HopLimit, Run, stays_within }

// A backstitch, and the direction in which it's worked.
pub data Pass { link: Link, is_reversed: Bool }

pub Pass is Worked {
  fn entry(self) -> Hole {
    if @is_reversed { @link.end() } else { @link.start }
  }

  fn exit(self) -> Hole {
    // The needle comes up at one end of the backstitch, and goes down at the other.
    claim (@entry(), result) == (@link.start, @link.end())
      or (@entry(), result) == (@link.end(), @link.start)

    if @is_reversed { @link.start } else { @link.end() }
  }

  // A backstitch lies behind the cloth as well as in front.
  fn behind(self) -> Span? { Span { from: @entry(), to: @exit() } }
}

spec fn worked_in(runs: [Run<Pass>]) -> [Link] {
  runs.flat_map(run => run.steps).map(pass => pass.link)
}

// No run hops farther than the limit. Each of the color's backstitches is worked once, and nothing
// else is.
pub spec fn are_its_backstitch_runs(
  runs: [Run<Pass>],
  floss: Floss,
  chart: Chart,
  limit: HopLimit,
) -> Bool {
  (every run in runs { stays_within(run, limit) }) and every link: Link {
    worked_in(runs).count_of(link) == Int(chart.backstitching.stitches.get(link) == floss)
  }
}

pub fn plan_backstitch(chart: Chart, floss: Floss, limit: HopLimit) -> List<Run<Pass>> {
  claim are_its_backstitch_runs(result, floss, chart, limit)
  claim result.is_empty() == not chart.backstitching.styles.has(floss)

  links = chart.backstitching.links_of(floss)
  if links.is_empty() { return [] }
  offsets = offsets_within(limit)
  var unworked = Set.of(links), ends = Ends(chart, links), runs = List<Run<Pass>>()
  while not unworked.is_empty() {
    invariant every link: Link {
      worked_in(runs).count_of(link) + Int(unworked.has(link)) == links.count_of(link)
    }

    runs.push(work_run(edit unworked, edit ends, offsets, limit))
  }

  runs
}

fn work_run(
  edit unworked: Set<Link>,
  edit ends: Ends,
  offsets: [(Int, Int)],
  limit: HopLimit,
) -> Run<Pass> {
  proved require are_within(offsets, limit)
  claim stays_within(result, limit)
  claim every link: Link {
    result.steps.map(pass => pass.link).count_of(link)
      == Int((old unworked).has(link)) - Int(unworked.has(link))
  }

  var passes = List<Pass>(), next: Hole? = ends.first_start()
  while next is some(hole) {
    invariant every link: Link {
      passes.map(it => it.link).count_of(link)
        == Int((old unworked).has(link)) - Int(unworked.has(link))
    }

    invariant if passes.is_empty() {
      next is not none
    } else {
      stays_within(Run { steps: passes }, limit)
    }

    invariant if passes.last() is some(last) and next is some(to) {
      gap_squared(last.exit(), to) <= limit * limit
    }

    pass = work_from(hole, edit unworked)
    ends.remove(pass.link)
    passes.push(pass)
    next = ends.nearest(pass.exit(), offsets)
  }

  Run { steps: passes }
}

// Of the backstitches at a hole, this takes the one whose other end is first in reading order.
fn work_from(hole: Hole, edit unworked: Set<Link>) -> Pass {
  claim result.entry() == hole
  claim (old unworked).has(result.link)
  claim every link: Link {
    unworked.has(link) == (link != result.link and (old unworked).has(link))
  }

  link = links_at(hole).first_where(it => unworked.has(it)) else panic("none is left at the hole")
  unworked.swap_remove(link)
  Pass { link, is_reversed: link.start != hole }
}

spec fn are_within(offsets: [(Int, Int)], limit: HopLimit) -> Bool {
  every (across, down) in offsets { across * across + down * down <= limit * limit }
}

// Where to look for the next backstitch, nearest first, and then in reading order.
fn offsets_within(limit: HopLimit) -> List<(Int, Int)> {
  claim are_within(result, limit)

  var offsets = List<(Int, Int)>()
  for down in -limit..=limit {
    for across in -limit..=limit { offsets.push((across, down)) }
  }

  offsets.retain(((across, down)) => across * across + down * down <= limit * limit)
  offsets.sorted_by(((across, down)) => across * across + down * down)
}

// How many unworked backstitches end at each hole. Holes are numbered in reading order.
type Ends {
  columns: Int,
  counts: List<Int>,
  loose: Heap<Int>,  // Every loose end is here, and so are some that have since been worked.
  topmost: Int = 0,  // No hole before this has any left.
}

fn Ends.new(chart: Chart, links: [Link]) -> Ends {
  columns = chart.width + 1
  var counts = List.filled(columns * (chart.height + 1), 0), loose = Heap<Int>()
  for link in links {
    for hole in [link.start, link.end()] { counts[hole.y * columns + hole.x] += 1 }
  }

  for number, count in counts {
    if count == 1 { loose.push(number, is_earlier) }
  }

  Ends { columns, counts, loose }
}

fn is_earlier(one: Int, other: Int) -> Bool { one < other }

fn Ends.hole(self, number: Int) -> Hole { Hole { x: number % @columns, y: number / @columns } }

fn Ends.remove(edit self, link: Link) {
  for hole in [link.start, link.end()] {
    number = hole.y * @columns + hole.x
    @counts[number] -= 1
    if @counts[number] == 1 { @loose.push(number, is_earlier) }
  }
}

// The first loose end, or the first hole with any backstitch if they're all in loops.
fn Ends.first_start(edit self) -> Hole {
  while @loose.pop(is_earlier) is some(number) {
    if @counts[number] == 1 { return @hole(number) }
  }

  while @counts[@topmost] == 0 { @topmost += 1 }
  @hole(@topmost)
}

fn Ends.nearest(self, from: Hole, offsets: [(Int, Int)]) -> Hole? {
  claim if result is some(hole) {
    any (across, down) in offsets { hole.x == from.x + across and hole.y == from.y + down }
  }

  for (across, down) in offsets {
    hole = from.moved(across, down)
    if 0 <= hole.x < @columns
        and @counts.get(hole.y * @columns + hole.x) is some(count)
        and count > 0 {
      return hole
    }
  }

  none
}
