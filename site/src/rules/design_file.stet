// A design as it's saved, in the browser or in a file.
import json { Json }
import ./backstitch { Backstitch }
import ./chart { Chart, KeyEntry, Kind, Side, Stitch }
import ./design { Design }
import ./fabric { Fabric }
import ./floss { Floss }
import ./grid { Hole, Square }
import ./line_styles { LineStyle }
import ./links { Heading, Link }
import ./pages { Layout }

pub data StyleEntry { floss: Floss, style: LineStyle }

// A row has two characters for each square. The first is a letter for its color's place in the key,
// and the second is a mark for its kind, which is a capital if the stitch is kept.
pub data DesignFile {
  title: Text,
  fabric: Fabric,
  layout: Layout,
  key: List<KeyEntry>,
  rows: List<Text>,
  line_styles: List<StyleEntry> = [],
  // These have a character for each heading from each hole, which is a color's letter or a dot.
  backstitch_rows: List<Text> = [],
}

pub DesignFile is Json

const color_letters = "ABCDEFGHIJKLMNOPQRSTUVWXYZabcdefghijklmnopqrstuvwxyz"
const kind_marks = "xrfXRF"
const bare = ".."
const no_backstitch: u8 = '.'

pub fn to_file(design: Design) -> DesignFile {
  chart = design.chart
  rows = List.filled_by(chart.height, y => write_row(chart.cells.chunk(y, chart.width), chart.key))
  DesignFile {
    title: design.title,
    fabric: design.fabric,
    layout: design.layout,
    key: chart.key,
    rows,
    line_styles: chart.backstitching.styles.map((floss, style) => StyleEntry { floss, style }),
    backstitch_rows: write_backstitch(chart),
  }
}

fn letter_for(floss: Floss, key: [KeyEntry]) -> u8 {
  place = key.find_where(entry => entry.floss == floss) else panic("not in the key")
  color_letters[place]
}

fn floss_for(letter: u8, key: [KeyEntry]) -> Floss? {
  key.get(try color_letters.find(letter))?.floss
}

fn write_row(cells: [Stitch?], key: [KeyEntry]) -> Text {
  var row = List<u8>()
  for cell in cells {
    if cell is some(stitch) {
      row.push(letter_for(stitch.floss, key))
      row.push(kind_marks[Int(stitch.kind) + if stitch.is_kept { Kind.all.size } else { 0 }])
    } else {
      row.extend(bare)
    }
  }

  row.utf8_lossy()
}

fn write_backstitch(chart: Chart) -> List<Text> {
  if chart.backstitching.stitches.is_empty() { return [] }
  var rows =
    List.filled(chart.height + 1, List.filled((chart.width + 1) * Heading.all.size, no_backstitch))
  for link, floss in chart.backstitching.stitches {
    rows[link.start.y][link.start.x * Heading.all.size + Int(link.heading)] =
      letter_for(floss, chart.key)
  }

  rows.map(row => row.utf8_lossy())
}

// This is none if the file is damaged, as when two of its colors share a symbol.
pub fn DesignFile.design(self) -> Design? {
  first_row = try @rows.first()
  var chart = Chart(try Side.of(first_row.size / 2), try Side.of(@rows.size))
  for entry in @key {
    if not chart.add_entry(entry) { return none }
  }

  for y, row in @rows {
    if row.size != 2 * chart.width { return none }
    for x in 0..chart.width {
      pair = row.bytes.chunk(x, 2)
      if pair != bare.bytes { chart.put(Square { x, y }, try read_stitch(pair, @key)) }
    }
  }

  styles = Map.of(@line_styles, entry => (entry.floss, entry.style))
  if chart.lay(try read_backstitch(@backstitch_rows, chart)) is not none { return none }
  if styles.size != @line_styles.size or not chart.restyle(styles) { return none }
  Design { title: @title, chart, fabric: @fabric, layout: @layout }
}

fn read_stitch(pair: [u8], key: [KeyEntry]) -> Stitch? {
  mark = try kind_marks.find(pair[1])
  Stitch {
    floss: try floss_for(pair[0], key),
    kind: Kind.all[mark % Kind.all.size],
    is_kept: mark >= Kind.all.size,
  }
}

fn read_backstitch(rows: [Text], chart: Chart) -> List<Backstitch>? {
  var found = List<Backstitch>()
  if not rows.is_empty() and rows.size != chart.height + 1 { return none }
  for y, row in rows {
    if row.size != (chart.width + 1) * Heading.all.size { return none }
    for at, letter in row.bytes {
      if letter == no_backstitch { continue }
      link = Link {
        start: Hole { x: at / Heading.all.size, y },
        heading: Heading.all[at % Heading.all.size],
      }

      if not link.fits(chart.width, chart.height) { return none }
      found.push(Backstitch { link, floss: try floss_for(letter, chart.key) })
    }
  }

  found
}

// Reads a file's text, and only accepts it if it holds a whole design.
pub fn parse(text: Str) -> DesignFile? {
  file = try json.try_decode<DesignFile>(text)
  if file.design() is none { none } else { file }
}
