// All that a person makes and saves.
import ./chart { Chart }
import ./fabric { Fabric }
import ./pages { Layout }

pub data Design {
  title: Text,
  chart: Chart,
  fabric: Fabric = Fabric {},
  layout: Layout = Layout {},
}

pub fn Design.shown_title(self) -> Text {
  if @title.is_blank() { "Untitled sampler" } else { @title.trim() }
}
