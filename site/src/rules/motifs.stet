// A small pattern that can be stamped on a chart.
import ./backstitch { Backstitch, are_laid, keeps_styles }
import ./chart { Chart, Placed, Refusal, Stitch, spares_kept }
import ./grid { Area, Square }

// The squares and holes count from the motif's own top left corner.
pub data Motif {
  width: Int,
  height: Int,
  stitches: List<Placed>,
  backstitches: List<Backstitch> = [],
}

// Reads rows of letters, with spaces or line breaks between the rows.
pub fn Motif.read(picture: Str, stitch_for: fn(Char) -> Stitch?) -> Motif {
  var motif = Motif { width: 0, height: 0, stitches: [] }
  for row in picture.words() {
    for x, letter in row.bytes {
      stitch = stitch_for(Char(letter)) else continue
      motif.stitches.push(Placed { square: Square { x, y: motif.height }, stitch })
    }

    motif.width = max(motif.width, row.size)
    motif.height += 1
  }

  motif
}

pub fn Motif.copied(chart: Chart, area: Area) -> Motif {
  (left, top) = (area.columns.start, area.rows.start)
  stitches = area.squares().filter_map(square => Placed {
    square: square.moved(-left, -top),
    stitch: try chart.at(square),
  })

  backstitches = chart.backstitching.within(area).map(it => it.moved(-left, -top))
  Motif { width: area.columns.size(), height: area.rows.size(), stitches, backstitches }
}

// The motif as a mirror shows it, with left and right swapped.
pub fn Motif.flipped(self) -> Motif {
  stitches = @stitches.map(placed => Placed {
    square: Square { ..placed.square, x: @width - 1 - placed.square.x },
    stitch: placed.stitch.reflected(),
  })

  backstitches = @backstitches.map(it => Backstitch { ..it, link: it.link.flipped(@width) })
  Motif { ..self, stitches, backstitches }
}

// Where the top left corner goes, if the motif's middle is on this square.
fn Motif.corner_for(self, middle: Square) -> (Int, Int) {
  (middle.x - @width / 2, middle.y - @height / 2)
}

// The crosses as they would lie with the motif's middle on this square.
pub fn Motif.crosses_centered_on(self, middle: Square) -> List<Placed> {
  (left, top) = @corner_for(middle)
  @stitches.map(placed => Placed { ..placed, square: placed.square.moved(left, top) })
}

pub fn Motif.backstitches_centered_on(self, middle: Square) -> List<Backstitch> {
  (left, top) = @corner_for(middle)
  @backstitches.map(it => it.moved(left, top))
}

// The square has the stitch as it came, or else kept, if it had a kept cross of that color.
spec fn has_arrived(before: Chart, after: Chart, placed: Placed) -> Bool {
  under = before.at(placed.square)
  was_kept = under?.is_kept == true and under?.floss == placed.stitch.floss
  after.at(placed.square)
    == if was_kept { Stitch { ..placed.stitch, is_kept: true } } else { placed.stitch }
}

// Where several stitches share a square, it has one of them.
spec fn is_stamped(before: Chart, after: Chart, stitches: [Placed]) -> Bool {
  every placed in stitches {
    if after.has_square(placed.square) {
      any other in stitches {
        other.square == placed.square and has_arrived(before, after, other)
      }
    }
  }
}

// Adds the stitches that fall on the cloth. Returns false if the key has no room for their colors.
pub fn stamp(edit chart: Chart, stitches: [Placed]) -> Bool {
  // A motif is never stamped with holes in it, and changes no square that it doesn't cover.
  claim if result { is_stamped(old chart, chart, stitches) } else { identical(chart, old chart) }
  claim every square: Square {
    chart.at(square) == (old chart).at(square) or any placed in stitches { placed.square == square }
  }

  claim chart.width == old chart.width and chart.height == old chart.height
  claim identical(chart.backstitching, old chart.backstitching)
  claim spares_kept(old chart, chart)

  // One that needs no new color is never refused.
  claim result or any placed in stitches { not (old chart).has_color(placed.stitch.floss) }

  var stamped = chart
  for placed in stitches {
    if not stamped.has_square(placed.square) { continue }
    if not stamped.add_color(placed.stitch.floss) { return false }
    stamped.put(placed.square, placed.stitch.over(chart.at(placed.square)))
  }

  chart = stamped
  true
}

// Adds a motif's crosses and its backstitch, or else neither, and then says why.
pub fn place(edit chart: Chart, stitches: [Placed], backstitches: [Backstitch]) -> Refusal? {
  spec on_grid = backstitches.filter(it => it.link.fits(old chart.width, old chart.height))
  claim result is none or identical(chart, old chart)
  claim if result is none { is_stamped(old chart, chart, stitches) }
  claim if result is none {
    are_laid(on_grid, old chart.backstitching.stitches, chart.backstitching.stitches)
  }

  claim keeps_styles(old chart.backstitching, chart.backstitching)
  claim spares_kept(old chart, chart)
  claim every square: Square {
    chart.at(square) == (old chart).at(square) or any placed in stitches { placed.square == square }
  }

  // One that needs no new color and no new line style is never refused.
  claim result is none
    or (any placed in stitches { not (old chart).has_color(placed.stitch.floss) })
    or any it in on_grid { not (old chart).backstitching.styles.has(it.floss) }

  var changed = chart
  if not stamp(edit changed, stitches) { return :no_symbol }
  if changed.lay(backstitches) is some(refusal) { return refusal }
  chart = changed
  none
}
