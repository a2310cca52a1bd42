// One printed page of the symbol chart.
import ../rules/layers { Layer }
import ../rules/pages { ChartPage }
import ./chart_grid { ChartGrid }
import ./page_key { PageKey }

pub view ChartSheet(page: ChartPage, layers: [Layer]) {
  live shown = layers.map(layer => layer.shown_on(page)).filter(layer => not layer.is_empty())

  <ChartGrid page={page} layers={@shown}/>
  <PageKey page={page} layers={@shown}/>
}
