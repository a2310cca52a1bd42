// SVG paths for printed backstitch. Each is drawn as if its backstitches were level, and then
// turned to their heading.
import math { tau }
import ../rules/grid { Hole }
import ../rules/line_styles { LineStyle, tile_length }
import ../rules/links { Heading, Link }
import ./paths { unit }

// What a backstitch lies on, which is a square's side, a bare square or a cross. On a cross it
// leaves out its middle, to show the symbol.
pub type Ground = side | bare | cross

// A stretch of a backstitch that's drawn, which starts this far from its first hole.
data Stretch { start: F64, tiles: Int }

const side_length = F64(unit)

// This is a side times the square root of 2, to the hundredth that the paths are written to.
const diagonal_length = 14.14

// Across a cross, the tile at each end stands this far in from its hole.
const end_gap = 0.6

// A whole line has as many tiles as fit.
table stretches(ground: Ground) -> List<Stretch> {
  :side  => [centered(3, side_length)]
  :bare  => [centered(4, diagonal_length)]
  :cross => [Stretch { start: end_gap, tiles: 1 }, Stretch { start: diagonal_length - end_gap - tile_length, tiles: 1 }]
}

fn centered(tiles: Int, length: F64) -> Stretch {
  Stretch { start: (length - F64(tiles) * tile_length) / 2.0, tiles }
}

pub table degrees(heading: Heading) -> F64 {
  :east      => 0.0
  :southeast => 45.0
  :south     => 90.0
  :southwest => 135.0
}

pub fn patterns(links: [Link], ground: Ground, style: LineStyle) -> Text {
  along(links, ground, tiles => style.tile.repeat(tiles))
}

// Two level backstitches in a row, from the origin.
pub fn sample_of(style: LineStyle) -> Text {
  patterns([0, 1].map(x => Link { start: Hole { x, y: 0 }, heading: :east }), :side, style)
}

// The strip that's cleared under a pattern. It's a little longer, so that no grid line shows there.
pub fn clearings(links: [Link], ground: Ground) -> Text {
  spare = if ground == :side { 0.5 } else { 0.2 }
  along(links, ground, tiles => "m-{spare} 0h{F64(tiles) * tile_length + 2.0 * spare}")
}

// The links all have the same heading.
fn along(links: [Link], ground: Ground, mark_for: fn(Int) -> Text) -> Text {
  first = links.first() else return ""
  angle = degrees(first.heading) * tau / 360.0
  (cosine, sine) = (angle.cos(), angle.sin())
  var path = ""
  for stretch in stretches(ground) {
    mark = mark_for(stretch.tiles)
    for link in links {
      (x, y) = (F64(link.start.x * unit), F64(link.start.y * unit))
      path.add(
        "M{(x * cosine + y * sine + stretch.start).to_fixed(2)} {(y * cosine - x * sine).to_fixed(2)}{mark}"
      )
    }
  }

  path
}
