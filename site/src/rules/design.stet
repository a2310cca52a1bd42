// All that a person makes and saves.
import ./chart { Chart, Side }
import ./fabric { Fabric }
import ./floss { Floss }
import ./pages { Layout }

pub data Design {
  title: Text,
  chart: Chart,
  fabric: Fabric = Fabric {},
  layout: Layout = Layout {},
}

pub fn Design.shown_title(self) -> Text {
  if @title.is_blank() { "Untitled sampler" } else { @title.trim() }
}

// Bare cloth, with a few of a sampler's usual colors to begin with.
pub fn starter_chart(width: Side, height: Side) -> Chart {
  var chart = Chart(width, height)
  for floss in [Floss.dmc_347, :dmc_783, :dmc_3347, :dmc_930, :dmc_433] {
    _ = chart.add_color(floss)
  }

  chart
}
