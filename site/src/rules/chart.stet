// A grid of stitches, and the key that gives each of its colors a symbol.
import ./backstitch { Backstitch, Backstitching, are_laid, is_replaced, keeps_styles }
import ./floss { Floss }
import ./grid { Hole, Square }
import ./line_styles { LineStyle }
import ./links { Link }
import ./symbols { Symbol }

pub const longest_side = 200
pub type Side = Int where 1 <= it <= longest_side, "Enter a whole number from 1 to 200."

// A half cross is one diagonal, which either rises or falls from left to right.
pub table Kind | title: Str {
  full         | "Full cross"
  rising       | "Half cross /"
  falling      | "Half cross \\"
}

// A full or half cross. One that `is_kept` is wanted even if it's alone, as an eye is, and so is
// never listed as a lone stitch or blended.
pub data Stitch { floss: Floss, kind: Kind = :full, is_kept: Bool = false }

// The stitch as a mirror shows it.
pub fn Stitch.reflected(self) -> Stitch {
  match @kind {
    :full => self
    :rising => Stitch { ..self, kind: :falling }
    :falling => Stitch { ..self, kind: :rising }
  }
}

// The stitch as it's worked over what's in its square. A kept cross stays kept in its own color.
pub fn Stitch.over(self, under: Stitch?) -> Stitch {
  Stitch { ..self, is_kept: @is_kept or (under?.floss == @floss and under?.is_kept == true) }
}

pub data Placed { square: Square, stitch: Stitch }
pub data KeyEntry { floss: Floss, symbol: Symbol }

pub type Chart {
  pub readonly width: Side,
  pub readonly height: Side,
  pub readonly key: List<KeyEntry>,
  pub readonly cells: List<Stitch?>,  // These go row by row from the top.
  pub readonly backstitching: Backstitching,
}
  claim @cells.size == @width * @height
  // Every color has its own symbol: the key repeats neither, and has every stitch's color.
  claim every i, one in @key {
    every j, other in @key {
      i == j or (one.floss != other.floss and one.symbol != other.symbol)
    }
  }
  claim every cell in @cells {
    if cell is some(stitch) { is_listed(@key, stitch.floss) }
  }
  // Every backstitch is on the grid, and its color is one of the key's.
  claim every link, floss in @backstitching.stitches {
    link.fits(@width, @height) and is_listed(@key, floss)
  }

fn is_listed(key: [KeyEntry], floss: Floss) -> Bool { key.any(entry => entry.floss == floss) }

pub fn Chart.new(width: Side, height: Side) -> Chart {
  cells: List<Stitch?> = List.filled(width * height, none)
  Chart { width, height, key: [], cells, backstitching: Backstitching() }
}

pub fn Chart.has_color(self, floss: Floss) -> Bool { is_listed(@key, floss) }

pub fn Chart.entry_for(self, floss: Floss) -> KeyEntry {
  claim result.floss == floss and @key.has(result)

  @key.first_where(entry => entry.floss == floss) else panic("the color isn't in the key")
}

pub fn Chart.has_square(self, square: Square) -> Bool {
  0 <= square.x < @width and 0 <= square.y < @height
}

pub fn Chart.nearest_square(self, square: Square) -> Square {
  Square { x: square.x.clamp(0, @width - 1), y: square.y.clamp(0, @height - 1) }
}

pub fn Chart.nearest_hole(self, hole: Hole) -> Hole {
  Hole { x: hole.x.clamp(0, @width), y: hole.y.clamp(0, @height) }
}

// This is none for a bare square, and for one that's off the cloth.
pub fn Chart.at(self, square: Square) -> Stitch? {
  if @has_square(square) { @cells[square.y * @width + square.x] } else { none }
}

pub fn Chart.square_of(self, index: Int) -> Square {
  Square { x: index % @width, y: index / @width }
}

// Going through the cells misses no square of the grid.
pub proof fn square_has_a_cell(chart: Chart, square: Square) {
  require chart.has_square(square)

  spec place = square.y * chart.width + square.x
  claim 0 <= place < chart.cells.size and chart.square_of(place) == square
}

// One color's stitches, in reading order.
pub fn Chart.stitches_of(self, floss: Floss) -> List<Placed> {
  claim result.size == @cells.count(cell => cell?.floss == floss)
  claim result.count(placed => placed.stitch.kind == :full)
    == @cells.count(cell => cell?.floss == floss and cell?.kind == :full)
  claim result.count(placed => placed.stitch.kind != :full)
    == @cells.count(cell => cell?.floss == floss and cell?.kind != :full)
  claim every placed in result {
    placed.stitch.floss == floss and @at(placed.square) == placed.stitch
  }

  claim every index, cell in @cells {
    if cell is some(stitch) and stitch.floss == floss {
      result.has(Placed { square: @square_of(index), stitch })
    }
  }

  var found = List<Placed>()
  for index, cell in @cells {
    if cell is some(stitch) and stitch.floss == floss {
      found.push(Placed { square: @square_of(index), stitch })
    }
  }

  found
}

// Stitches a square, or bares it. A square that's off the cloth is ignored, so that a shape can
// hang over the edge.
pub fn Chart.put(edit self, square: Square, cell: Stitch?) {
  require if cell is some(stitch) { @has_color(stitch.floss) }
  claim @width == old @width and @height == old @height and @key == old @key
  claim identical(@backstitching, old @backstitching)
  claim if @has_square(square) { @at(square) == cell }
  claim every other: Square { other == square or @at(other) == (old self).at(other) }

  if @has_square(square) { @cells[square.y * @width + square.x] = cell }
}

// A kept cross is still kept wherever its square still has its color, so Blend all can't take it.
pub spec fn spares_kept(before: Chart, after: Chart) -> Bool {
  every square: Square {
    if before.at(square)?.is_kept == true and after.at(square)?.floss == before.at(square)?.floss {
      after.at(square)?.is_kept == true
    }
  }
}

// Returns false if the key already has the entry's color or its symbol.
pub fn Chart.add_entry(edit self, entry: KeyEntry) -> Bool {
  if @has_color(entry.floss) or @uses_symbol(entry.symbol) { return false }
  @key.push(entry)
  true
}

fn Chart.uses_symbol(self, symbol: Symbol) -> Bool { @key.any(entry => entry.symbol == symbol) }

// Gives a color the first free symbol, unless it has one. Returns false if they've run out.
pub fn Chart.add_color(edit self, floss: Floss) -> Bool {
  claim result == @has_color(floss)
  claim result or Symbol.all.all(symbol => @uses_symbol(symbol))
  claim @cells == old @cells and @key.starts_with(old @key)
  claim identical(@backstitching, old @backstitching)

  if @has_color(floss) { return true }
  symbol = Symbol.all.first_where(symbol => not @uses_symbol(symbol)) else return false
  @add_entry(KeyEntry { floss, symbol })
}

// Why some stitches can't be added.
pub type Refusal = no_symbol | no_line_style

// Adds the backstitches that are on the grid, or else none of them, and then says why.
pub fn Chart.lay(edit self, backstitches: [Backstitch]) -> Refusal? {
  claim @width == old @width and @height == old @height
  claim @cells == old @cells and @key.starts_with(old @key)
  claim keeps_styles(old @backstitching, @backstitching)

  spec on_grid = backstitches.filter(it => it.link.fits(old @width, old @height))
  claim if result is none {
    are_laid(on_grid, old @backstitching.stitches, @backstitching.stitches)
  } else {
    identical(self, old self)
  }

  // Colors that have backstitch already are never refused.
  claim result is none or any it in on_grid { not (old @backstitching).styles.has(it.floss) }

  fitting = backstitches.filter(it => it.link.fits(@width, @height))
  var changed = self
  for done, it in fitting {
    invariant every earlier in fitting[..done] { changed.has_color(earlier.floss) }
    invariant identical(changed.backstitching, @backstitching)

    if not changed.add_color(it.floss) { return :no_symbol }
  }

  if not changed.backstitching.lay(fitting) { return :no_line_style }
  self = changed
  none
}

pub fn Chart.restyle(edit self, styles: Map<Floss, LineStyle>) -> Bool {
  @backstitching.restyle(styles)
}

pub fn Chart.unpick_backstitch(edit self, links: [Link]) {
  claim identical(self, Chart { ..old self, backstitching: @backstitching })
  claim keeps_styles(old @backstitching, @backstitching)
  claim every link: Link {
    @backstitching.stitches.get(link)
      == if links.has(link) { none } else { (old @backstitching).stitches.get(link) }
  }

  @backstitching.unpick(links)
}

// Takes a color out of the key, and unpicks its crosses and its backstitch.
pub fn Chart.remove_color(edit self, floss: Floss) {
  claim @width == old @width and @height == old @height and not @has_color(floss)
  claim every entry in old @key { entry.floss == floss or @key.has(entry) }
  claim @cells == (old @cells).map(cell => if cell?.floss == floss { none } else { cell })
  claim keeps_styles(old @backstitching, @backstitching)
  claim every link: Link {
    before = (old @backstitching).stitches.get(link)
    @backstitching.stitches.get(link) == if before == floss { none } else { before }
  }

  @backstitching.unpick(@backstitching.links_of(floss))
  @cells = @cells.map(cell => if cell?.floss == floss { none } else { cell })
  if @key.find_where(entry => entry.floss == floss) is some(index) { _ = @key.remove(index) }
}

// Restitches one color in another. A color that's new to the key takes over the old one's symbol.
pub fn Chart.replace_color(edit self, from: Floss, to: Floss) {
  // That color's stitches change in nothing but their color, and the other squares not at all.
  claim @width == old @width and @height == old @height
  claim every square: Square {
    if (old self).at(square) is some(stitch) and stitch.floss == from {
      @at(square) == Stitch { floss: to, kind: stitch.kind, is_kept: stitch.is_kept }
    } else {
      @at(square) == (old self).at(square)
    }
  }

  claim is_replaced(old @backstitching, @backstitching, from, to)

  // The old color leaves the key, and every other keeps its symbol.
  claim from == to or not @has_color(from)
  claim every entry in old @key {
    if entry.floss != from or from == to {
      @key.has(entry)
    } else if not (old self).has_color(to) {
      @key.has(KeyEntry { floss: to, symbol: entry.symbol })
    }
  }

  if from == to { return }
  index = @key.find_where(entry => entry.floss == from) else return
  is_merge = @has_color(to)
  @cells = @cells.map(cell => recolored(cell, from, to))
  @backstitching.replace_color(from, to)
  if is_merge { _ = @key.remove(index) } else { @key[index].floss = to }
}

fn recolored(cell: Stitch?, from: Floss, to: Floss) -> Stitch? {
  if cell is some(stitch) and stitch.floss == from { Stitch { ..stitch, floss: to } } else { cell }
}

// The same design on a grid of another size. Stitches that no longer fit are lost.
pub fn Chart.resized(self, width: Side, height: Side, is_centered: Bool) -> Chart {
  claim result.width == width and result.height == height and result.key == @key

  // The design moves as one piece, by half of what each side gains, or else not at all.
  spec left = if is_centered { (width - @width) / 2 } else { 0 }
  spec top = if is_centered { (height - @height) / 2 } else { 0 }
  claim every square: Square {
    if result.has_square(square) {
      result.at(square) == @at(Square { x: square.x - left, y: square.y - top })
    }
  }

  // A grid that's no smaller loses no stitch.
  claim every square: Square {
    if width >= @width and height >= @height and @has_square(square) {
      result.at(Square { x: square.x + left, y: square.y + top }) == @at(square)
    }
  }

  // Backstitch moves with the crosses, and only what has a hole off the grid is lost.
  claim keeps_styles(@backstitching, result.backstitching)
  claim every link: Link {
    if link.fits(width, height) {
      result.backstitching.stitches.get(link)
        == @backstitching.stitches.get(link.moved(-left, -top))
    }
  }

  (across, down) = if is_centered { ((width - @width) / 2, (height - @height) / 2) } else { (0, 0) }
  var resized = Chart {
    width,
    height,
    key: @key,
    cells: List.filled(width * height, none),
    backstitching: @backstitching.moved(across, down, width, height),
  }

  for index, cell in @cells {
    invariant every square: Square {
      if resized.has_square(square) {
        source = Square { x: square.x - across, y: square.y - down }
        resized.at(square) == if source.y * @width + source.x < index { @at(source) } else { none }
      }
    }

    resized.put(@square_of(index).moved(across, down), cell)
  }

  resized
}

pub fn Chart.cross_count(self) -> Int { @cells.count(cell => cell is not none) }
