// What one drag of a backstitch tool does to a chart.
import ./backstitch { Backstitch }
import ./chart { Chart, Refusal }
import ./floss { Floss }
import ./grid { Hole }
import ./links { Link }
import ./strokes { Mirror }

// The drag began at `from`, and the pointer is now at `to`. A stroke with no `floss` unpicks.
pub data BackstitchStroke { floss: Floss?, mirror: Mirror = Mirror {}, from: Hole, to: Hole }

pub fn BackstitchStroke.apply(self, edit chart: Chart) -> Refusal? {
  // Backstitch changes no cross, and a drag that's refused changes nothing at all.
  claim chart.cells == old chart.cells
  claim result is none or identical(chart, old chart)

  links = @links(chart.width, chart.height)
  if @floss is some(floss) {
    return chart.lay(links.map(link => Backstitch { link, floss }))
  }

  chart.unpick_backstitch(links)
  none
}

// Where the line ends. That's the hole nearest the pointer, in the nearest of eight directions.
pub fn BackstitchStroke.end(self) -> Hole {
  (across, down) = (@to.x - @from.x, @to.y - @from.y)
  (wide, tall) = (across.abs(), down.abs())

  // The diagonal is nearer once the pointer is farther along it than along the row or the column.
  if (wide + tall).pow(2) > 2 * max(wide, tall).pow(2) {
    steps = (wide + tall).ceil_div(2)
    return @from.moved(steps * sign(across), steps * sign(down))
  }

  if wide > tall { @from.moved(across, 0) } else { @from.moved(0, down) }
}

fn sign(number: Int) -> Int { number.clamp(-1, 1) }

fn BackstitchStroke.links(self, width: Int, height: Int) -> List<Link> {
  end = @end()
  (across, down) = (sign(end.x - @from.x), sign(end.y - @from.y))
  var links = List.filled_by(max((end.x - @from.x).abs(), (end.y - @from.y).abs()), i => {
    hole = @from.moved(i * across, i * down)
    Link.between(hole, hole.moved(across, down))
  })

  if @mirror.is_left_right { links += links.map(link => link.flipped(width)) }
  if @mirror.is_top_bottom { links += links.map(link => link.upside_down(height)) }
  links
}
