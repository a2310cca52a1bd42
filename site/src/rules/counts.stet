// How many stitches a color has.
import ./chart { Chart, Placed }
import ./floss { Floss }

pub data Count { full: Int = 0, half: Int = 0 }

pub fn Count.total(self) -> Int { @full + @half }

pub fn Count.label(self) -> Text {
  match (@full, @half) {
    (_, 0) => "{@full} full"
    (0, _) => "{@half} half"
    else => "{@full} full, {@half} half"
  }
}

pub fn count_of(chart: Chart, floss: Floss) -> Count {
  // A color's count matches the chart exactly.
  claim result.full == chart.cells.count(cell => cell?.floss == floss and cell?.kind == :full)
  claim result.half == chart.cells.count(cell => cell?.floss == floss and cell?.kind != :full)

  // Thread is estimated for just as many stitches as are listed.
  claim result.full + result.half == chart.stitches_of(floss).size

  var count = Count {}
  for cell in chart.cells {
    if cell is some(stitch) and stitch.floss == floss {
      if stitch.kind == :full { count.full += 1 } else { count.half += 1 }
    }
  }

  count
}

pub fn backstitches_text(count: Int) -> Text { count.with_noun("backstitch", "backstitches") }

// Names whichever of the two there are, as in "3 stitches and 1 backstitch".
pub fn stitches_text(crosses: Int, backstitches: Int) -> Text {
  stitches = crosses.with_noun("stitch", "stitches")
  match (crosses, backstitches) {
    (_, 0) => stitches
    (0, _) => backstitches_text(backstitches)
    else => "{stitches} and {backstitches_text(backstitches)}"
  }
}
