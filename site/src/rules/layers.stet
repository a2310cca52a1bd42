// A chart taken apart by color, which is how the pattern draws it.
import ./backstitch { Backstitching }
import ./chart { Chart, KeyEntry, Placed }
import ./line_styles { LineStyle }
import ./links { Link }
import ./pages { ChartPage }

// One color, with its crosses and its backstitch.
pub data Layer { entry: KeyEntry, stitches: List<Placed>, style: LineStyle?, links: List<Link> }

pub fn Layer.of(chart: Chart, entry: KeyEntry) -> Layer {
  Layer {
    entry,
    stitches: chart.stitches_of(entry.floss),
    style: chart.backstitching.styles.get(entry.floss),
    links: chart.backstitching.links_of(entry.floss),
  }
}

pub fn Layer.is_empty(self) -> Bool { @stitches.is_empty() and @links.is_empty() }

// The part that a page draws, including what it only repeats.
pub fn Layer.shown_on(self, page: ChartPage) -> Layer {
  Layer {
    entry: @entry,
    stitches: @stitches.filter(placed => page.shown.has(placed.square)),
    style: @style,
    links: @links.filter(link => page.shown.has(link.square_in(page.whole))),
  }
}

// The crosses that have no backstitch across them, and then those that have.
pub fn Layer.split_by(self, backstitching: Backstitching) -> (List<Placed>, List<Placed>) {
  var clear = List<Placed>(), crossed = List<Placed>()
  for placed in @stitches {
    if backstitching.lies_across(placed.square) { crossed.push(placed) } else { clear.push(placed) }
  }

  (clear, crossed)
}
