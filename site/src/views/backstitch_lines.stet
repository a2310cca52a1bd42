// Backstitch as the chart prints it.
import ../paint/lines { Setting, clearings, degrees, patterns }
import ../rules/line_styles { LineStyle }
import ../rules/links { Heading, Link }
import ../rules/tints { paper, shading }

// The backstitches that are drawn alike, and so can share a path.
pub data Batch { style: LineStyle, heading: Heading, setting: Setting, is_repeated: Bool = false }

pub view Lines(batches: [(Batch, List<Link>)]) {
  // All the clearing comes first, or it would cut into the lines that it meets.
  for i, (batch, links) in batches key i {
    <path
      class="clearing"
      stroke="{(if batch.is_repeated { shading } else { paper }).color()}"
      transform="rotate({degrees(batch.heading)})"
      d={clearings(links, batch.setting)}
    />
  }
  for i, (batch, links) in batches key i {
    <path
      class="line {batch.style.name} {batch.heading.name}"
      class.repeated={batch.is_repeated}
      stroke-width={batch.style.weight}
      transform="rotate({degrees(batch.heading)})"
      d={patterns(links, batch.setting, batch.style)}
    />
  }
}
