// What a printed page counts of each color, under its chart.
import ../rules/counts { backstitches_text }
import ../rules/layers { Layer }
import ../rules/pages { ChartPage }
import ./swatch { LineSwatch, PrintedSwatch }

pub view PageKey(page: ChartPage, layers: [Layer]) {
  live has_backstitch = layers.any(layer => not layer.links.is_empty())

  <p>
    <b>"Stitches on this page. "</b>
    if not page.repeats().is_empty() {
      if @has_backstitch { "The squares and backstitches " } else { "The squares " }
      "shaded dark gray repeat earlier pages, and aren't counted again."
    }
  </p>
  <ul class="page-key" class.compact={@has_backstitch}>
    for layer in layers key layer.entry.floss {
      if layer.stitches.is_empty() { continue }
      count = page.count(layer.stitches)
      <li>
        <PrintedSwatch entry={layer.entry}/>
        <b>"{layer.entry.floss.code}: "</b>
        if count.total() == 0 { "only shaded" } else { {count.label()} }
      </li>
    }
    if layers.is_empty() { <li>"None"</li> }
  </ul>
  if @has_backstitch { <LineKey page={page} layers={layers}/> }
}

view LineKey(page: ChartPage, layers: [Layer]) {
  <ul class="line-key">
    for layer in layers key layer.entry.floss {
      if layer.links.is_empty() { continue }
      style = layer.style else continue
      count = page.count_backstitches(layer.links)
      <li>
        <LineSwatch style={style}/>
        <b>"{layer.entry.floss.code}: "</b>
        if count == 0 { "backstitch only shaded" } else { {backstitches_text(count)} }
      </li>
    }
  </ul>
}
