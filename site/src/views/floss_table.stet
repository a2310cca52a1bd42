// The key and the shopping list in one, for the screen and for paper. Backstitch has a second
// table.
import fields { Fields }
import extra/data_table { Query, column }
import ../rules/chart { KeyEntry }
import ../rules/fabric { Fabric }
import ../rules/floss { Floss }
import ../rules/line_styles { LineStyle }
import ../rules/thread { Estimate, length_text }
import ../state/work
import ./swatch { LineSwatch, PrintedSwatch }

data Purchase {
  entry: KeyEntry,
  number: Text,
  title: Text,
  full: Int,
  half: Int,
  runs: Int,
  hops: Int,
  length: Int,
  skeins: Int,
  skeins_used: F64,
}

Purchase is Fields

fn purchase(estimate: Estimate, fabric: Fabric) -> Purchase {
  Purchase {
    entry: estimate.entry,
    number: estimate.entry.floss.number().zero_pad(4),
    title: estimate.entry.floss.title,
    full: estimate.crosses.count.full,
    half: estimate.crosses.count.half,
    runs: estimate.crosses.runs.size,
    hops: estimate.crosses.usage.hops,
    length: estimate.crosses.usage.total(),
    skeins: estimate.skeins,
    skeins_used: estimate.skeins_used(fabric),
  }
}

const headings = [
  ("number", "DMC"), ("title", "Color"), ("full", "Full"), ("half", "Half"), ("runs", "Runs"),
  ("hops", "In hops"), ("length", "In all"), ("skeins", "Skeins"),
]

// The second table and the two headings take this many rows' room.
live row_count = work.estimates.size
  + if work.has_backstitch { work.chart.backstitching.styles.size + 3 } else { 0 }

pub view FlossTable(is_for_paper: Bool = false) {
  <div class="floss-tables" class.short={@row_count <= 20} class.long={@row_count > 40}>
    if work.has_backstitch { <h3>"Crosses, and the skeins to buy"</h3> }
    <PurchaseTable is_for_paper={is_for_paper}/>
    if work.has_backstitch {
      <h3>"Backstitch"</h3>
      <p>
        "Use {work.fabric.backstitch_strands.with_noun("strand")}. The skeins above already allow for this thread."
      </p>
      <BackstitchTable is_for_paper={is_for_paper}/>
    }
  </div>
}

view PurchaseTable(is_for_paper: Bool) {
  // One page holds as many colors as a chart can have.
  var query = Query { page_size: 50 }
  live columns = headings.map(
    ((field, label)) => column(
      field,
      if field == "length" and work.has_backstitch { "For crosses" } else { label },
      sortable: not is_for_paper,
      numeric: field is not "number" | "title",
    )
  )
  live table = data_table.table(
    work.estimates.map(it => purchase(it, work.fabric)),
    row => row.entry.floss.code,
    @columns,
    @query,
    on.query: @query = value,
  )

  <data_table.Table
    table={@table}
    label="Floss to buy"
    class="floss-table"
    cards={not is_for_paper}
    empty="There's nothing to buy until you've stitched something."
  >
    view cell(row, field) {
      match field {
        "number" => <b class="keyed"><PrintedSwatch entry={row.entry}/>{row.entry.floss.code}</b>
        "title" => <ColorName floss={row.entry.floss}/>
        "hops" => "{length_text(row.hops)}"
        "length" => "{length_text(row.length)}"
        "skeins" => <Skeins row={row}/>
        else => "{@table.cell_text(row, field)}"
      }
    }
  </data_table.Table>
}

data BackstitchRow {
  floss: Floss,
  style: LineStyle,
  number: Text,
  title: Text,
  line: Text,
  count: Int,
  runs: Int,
  hops: Int,
  length: Int,
}

BackstitchRow is Fields

fn backstitch_row(estimate: Estimate) -> BackstitchRow? {
  (floss, backstitch) = (estimate.entry.floss, estimate.backstitch)
  style = try estimate.style
  BackstitchRow {
    floss,
    style,
    number: floss.number().zero_pad(4),
    title: floss.title,
    line: style.title,
    count: backstitch.count,
    runs: backstitch.runs.size,
    hops: backstitch.usage.hops,
    length: backstitch.usage.total(),
  }
}

const backstitch_headings = [
  ("number", "DMC"), ("title", "Color"), ("line", "Line style"), ("count", "Backstitches"),
  ("runs", "Runs"), ("hops", "In hops"), ("length", "For backstitch"),
]

view BackstitchTable(is_for_paper: Bool) {
  live columns = backstitch_headings.map(
    ((field, label)) => column(
      field,
      label,
      sortable: not is_for_paper,
      numeric: field is not "number" | "title" | "line",
    )
  )
  live table =
    data_table.table(work.estimates.filter_map(backstitch_row), row => row.floss.code, @columns)

  <data_table.Table
    table={@table}
    label="Backstitch"
    class="floss-table backstitch-table"
    cards={not is_for_paper}
  >
    view cell(row, field) {
      match field {
        "number" => <b>{row.floss.code}</b>
        "title" => <ColorName floss={row.floss}/>
        "line" => <span class="keyed"><LineSwatch style={row.style}/>{row.line}</span>
        "hops" => "{length_text(row.hops)}"
        "length" => "{length_text(row.length)}"
        else => "{@table.cell_text(row, field)}"
      }
    }
  </data_table.Table>
}

view ColorName(floss: Floss) {
  <span class="keyed">
    <span class="dab" style.background-color="{floss.color()}"></span>{floss.title}
  </span>
}

// The number to buy, beside a gauge of how much of it gets used.
view Skeins(row: Purchase) {
  percent = (100.0 * row.skeins_used / F64(row.skeins)).ceil()

  <span class="keyed">
    <span
      class="gauge"
      role="img"
      tabindex="0"
      aria-label="{percent.to_fixed(0)}% used"
      data-tip="{percent.to_fixed(0)}% used"
    >
      <span style.width="{percent}%" style.background-color="{row.entry.floss.color()}"></span>
    </span>
    <b>"{row.skeins}"</b>
  </span>
}
