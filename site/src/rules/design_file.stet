// A design as it's saved, in the browser or in a file.
import json { Json }
import ./chart { Chart, KeyEntry, Kind, Side, Stitch }
import ./design { Design }
import ./fabric { Fabric }
import ./grid { Square }
import ./pages { Layout }

// A row has two characters for each square. The first is a letter for its color's place in the key,
// and the second is a mark for its kind, which is a capital if the stitch is kept.
pub data DesignFile {
  title: Text,
  fabric: Fabric,
  layout: Layout,
  key: List<KeyEntry>,
  rows: List<Text>,
}

pub DesignFile is Json

const color_letters = "ABCDEFGHIJKLMNOPQRSTUVWXYZabcdefghijklmnopqrstuvwxyz"
const kind_marks = "xrfXRF"
const bare = ".."

pub fn to_file(design: Design) -> DesignFile {
  chart = design.chart
  rows = List.filled_by(chart.height, y => write_row(chart.cells.chunk(y, chart.width), chart.key))
  DesignFile {
    title: design.title,
    fabric: design.fabric,
    layout: design.layout,
    key: chart.key,
    rows,
  }
}

fn write_row(cells: [Stitch?], key: [KeyEntry]) -> Text {
  var row = List<u8>()
  for cell in cells {
    if cell is some(stitch) {
      place = key.find_where(entry => entry.floss == stitch.floss) else panic("not in the key")
      row.push(color_letters[place])
      row.push(kind_marks[Int(stitch.kind) + if stitch.is_kept { Kind.all.size } else { 0 }])
    } else {
      row.extend(bare)
    }
  }

  row.utf8_lossy()
}

// This is none if the file is damaged, as when two of its colors share a symbol.
pub fn DesignFile.design(self) -> Design? {
  first_row = try @rows.first()
  var chart = Chart(try Side.of(first_row.size / 2), try Side.of(@rows.size))
  for entry in @key {
    if not chart.add_entry(entry) { return none }
  }

  for y, row in @rows {
    if row.size != 2 * chart.width { return none }
    for x in 0..chart.width {
      pair = row.bytes.chunk(x, 2)
      if pair != bare.bytes { chart.put(Square { x, y }, try read_stitch(pair, @key)) }
    }
  }

  Design { title: @title, chart, fabric: @fabric, layout: @layout }
}

fn read_stitch(pair: [u8], key: [KeyEntry]) -> Stitch? {
  entry = try key.get(try color_letters.find(pair[0]))
  mark = try kind_marks.find(pair[1])
  Stitch {
    floss: entry.floss,
    kind: Kind.all[mark % Kind.all.size],
    is_kept: mark >= Kind.all.size,
  }
}

// Reads a file's text, and only accepts it if it holds a whole design.
pub fn parse(text: Str) -> DesignFile? {
  file = try json.try_decode<DesignFile>(text)
  if file.design() is none { none } else { file }
}
