// The key and the shopping list in one, for the screen and for paper. Backstitch has a second
// table.
import fields { Fields }
import extra/data_table { Query, column }
import ../rules/chart { KeyEntry }
import ../rules/floss { Floss }
import ../rules/line_styles { LineStyle }
import ../rules/thread { Estimate, Portion, length_text }
import ../state/work
import ./swatch { LineSwatch, PrintedSwatch }

// A color's row in either table. A column shows and sorts by the field that it names.
data Row {
  entry: KeyEntry,
  style: LineStyle?,
  number: Text,
  title: Text,
  full: Int,
  half: Int,
  line: Text,
  backstitches: Int,
  skeins: Int,
  skeins_used: F64,
  // These three are the crosses' in the first table, and the backstitch's in the second.
  runs: Int,
  hops: Int,
  length: Int,
}

Row is Fields

fn row_of<C, S>(estimate: Estimate, portion: Portion<C, S>) -> Row {
  Row {
    entry: estimate.entry,
    style: estimate.style,
    number: estimate.entry.floss.number().zero_pad(4),
    title: estimate.entry.floss.title,
    full: estimate.crosses.count.full,
    half: estimate.crosses.count.half,
    line: estimate.style?.title else "",
    backstitches: estimate.backstitch.count,
    skeins: estimate.skeins,
    skeins_used: estimate.skeins_used(work.fabric),
    runs: portion.runs.size,
    hops: portion.usage.hops,
    length: portion.usage.total(),
  }
}

// Each column's field, and its heading.
live cross_headings: List<(Text, Text)> = [
  ("number", "DMC"),
  ("title", "Color"),
  ("full", "Full"),
  ("half", "Half"),
  ("runs", "Runs"),
  ("hops", "In hops"),
  ("length", if work.has_backstitch { "For crosses" } else { "In all" }),
  ("skeins", "Skeins"),
]

const backstitch_headings: List<(Text, Text)> = [
  ("number", "DMC"), ("title", "Color"), ("line", "Line style"), ("backstitches", "Backstitches"),
  ("runs", "Runs"), ("hops", "In hops"), ("length", "For backstitch"),
]

pub view FlossTable(is_for_paper: Bool = false) {
  live cross_rows = work.estimates.map(it => row_of(it, it.crosses))
  live backstitch_rows =
    work.estimates.filter_map(it => it.style.map(_ => row_of(it, it.backstitch)))

  // The second table and the two headings take this many rows' room.
  live row_count = @cross_rows.size
    + if work.has_backstitch { @backstitch_rows.size + 3 } else { 0 }

  <div class="floss-tables" class.short={@row_count <= 20} class.long={@row_count > 40}>
    if work.has_backstitch { <h3>"Crosses, and the skeins to buy"</h3> }
    <ColorTable
      label="Floss to buy"
      rows={@cross_rows}
      headings={@cross_headings}
      is_for_paper={is_for_paper}
    >
      view code(entry) {
        <b class="keyed"><PrintedSwatch entry={entry}/>{entry.floss.code}</b>
      }
    </ColorTable>
    if work.has_backstitch {
      <h3>"Backstitch"</h3>
      <p>
        "Use {work.fabric.backstitch_strands.with_noun("strand")}. The skeins above already allow for this thread."
      </p>
      <ColorTable
        label="Backstitch"
        class="backstitch-table"
        rows={@backstitch_rows}
        headings={backstitch_headings}
        is_for_paper={is_for_paper}
      >
        view code(entry) { <b>{entry.floss.code}</b> }
      </ColorTable>
    }
  </div>
}

// `code` draws a row's first cell.
view ColorTable(
  label: Str,
  rows: List<Row>,
  headings: [(Text, Text)],
  is_for_paper: Bool,
  code: view(KeyEntry),
  ...div,
) {
  // One page holds as many colors as a chart can have.
  var query = Query { page_size: 50 }
  live columns = headings.map(
    ((field, heading)) => column(
      field,
      heading,
      sortable: not is_for_paper,
      numeric: field is not "number" | "title" | "line",
    )
  )
  live table =
    data_table.table(rows, row => row.entry.floss.code, @columns, @query, on.query: @query = value)

  <data_table.Table
    table={@table}
    label={label}
    class="floss-table"
    cards={not is_for_paper}
    empty="There's nothing to buy until you've stitched something."
    ...
  >
    view cell(row, field) {
      match field {
        "number" => code(row.entry)
        "title" => <ColorName floss={row.entry.floss}/>
        "line" => if row.style is some(style) {
          <span class="keyed"><LineSwatch style={style}/>{row.line}</span>
        }
        "hops" => "{length_text(row.hops)}"
        "length" => "{length_text(row.length)}"
        "skeins" => <Skeins row={row}/>
        else => "{@table.cell_text(row, field)}"
      }
    }
  </data_table.Table>
}

view ColorName(floss: Floss) {
  <span class="keyed">
    <span class="dab" style.background-color="{floss.color()}"></span>{floss.title}
  </span>
}

// The number to buy, beside a gauge of how much of it gets used.
view Skeins(row: Row) {
  percent = (100.0 * row.skeins_used / F64(row.skeins)).ceil()

  <span class="keyed">
    <span
      class="gauge"
      role="img"
      tabindex="0"
      aria-label="{percent.to_fixed(0)}% used"
      data-tip="{percent.to_fixed(0)}% used"
    >
      <span style.width="{percent}%" style.background-color="{row.entry.floss.color()}"></span>
    </span>
    <b>"{row.skeins}"</b>
  </span>
}
