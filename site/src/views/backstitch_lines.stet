// Backstitch as the chart prints it.
import ../paint/lines { Ground, clearings, degrees, patterns }
import ../rules/chart { Chart }
import ../rules/layers { Layer }
import ../rules/line_styles { LineStyle }
import ../rules/links { Heading, Link }
import ../rules/pages { ChartPage }
import ../rules/tints { paper, shading }

// The backstitches that are drawn alike, and so can share a path.
pub data Batch { style: LineStyle, heading: Heading, ground: Ground, is_repeated: Bool = false }

pub fn batches_of(page: ChartPage, layers: [Layer], chart: Chart) -> List<(Batch, List<Link>)> {
  var found = List<(Batch, List<Link>)>()
  for layer in layers {
    style = layer.style else continue
    grouped = layer.links.group_by(link => Batch {
      style,
      heading: link.heading,
      ground: ground_of(link, page, chart),
      is_repeated: not page.own.has(link.square_in(page.whole)),
    })

    found += grouped.into_list()
  }

  found
}

fn ground_of(link: Link, page: ChartPage, chart: Chart) -> Ground {
  if not link.is_diagonal() { return :side }
  if chart.at(link.square_in(page.whole)) is none { :bare } else { :cross }
}

pub view Lines(batches: [(Batch, List<Link>)]) {
  // All the clearing comes first, or it would cut into the lines that it meets.
  for i, (batch, links) in batches key i {
    <path
      class="clearing"
      stroke="{(if batch.is_repeated { shading } else { paper }).color()}"
      transform="rotate({degrees(batch.heading)})"
      d={clearings(links, batch.ground)}
    />
  }
  for i, (batch, links) in batches key i {
    <path
      class="line {batch.style.name} {batch.heading.name}"
      class.repeated={batch.is_repeated}
      stroke-width={batch.style.weight}
      transform="rotate({degrees(batch.heading)})"
      d={patterns(links, batch.ground, batch.style)}
    />
  }
}
