// A slow, plain model of the suggestions and of Blend all, which works on a sketch's letters.
import random
import ./floss { Floss }
import ./sketches { drawn, sketch }
import ./specks { blend_all, find_specks, suggestions }

const width = 4
const letters = ".RDNGCKk"

fn picture(cells: [Char]) -> Text {
  cells.map(cell => "{cell}").chunks(width).list().map(row => row.join("")).join(" ")
}

// A kept stitch's letter is its color's, in lower case.
fn color(cell: Char) -> Char {
  if cell == 'k' { 'K' } else { cell }
}

fn floss_of(cell: Char) -> Floss { sketch("{cell}").key[0].floss }

// The places of the stitches that touch one, in reading order.
fn touching(cells: [Char], place: Int) -> List<Int> {
  var found = List<Int>()
  for other, cell in cells {
    apart = max((other % width - place % width).abs(), (other / width - place / width).abs())
    if apart == 1 and cell != '.' { found.push(other) }
  }

  found
}

fn is_alone(cells: [Char], place: Int) -> Bool {
  touching(cells, place).all(other => color(cells[other]) != color(cells[place]))
}

// The first, middle and last groups of the colors that touch a stitch.
fn groups(cells: [Char], place: Int) -> List<List<Char>> {
  var first = List<Char>(), middle = List<Char>(), last = List<Char>()
  for shade in Set.of(touching(cells, place).map(other => color(cells[other]))) {
    stitches = touching(cells, place).filter(other => color(cells[other]) == shade)
    if stitches.any(other => cells[other] == 'k' and is_alone(cells, other)) {
      last.push(shade)
    } else if stitches.all(other => is_alone(cells, other)) {
      middle.push(shade)
    } else {
      first.push(shade)
    }
  }

  own = floss_of(cells[place]).shade()
  [first, middle, last].map(group => group.sorted_by(it => floss_of(it).shade().difference(own)))
}

fn blended(take cells: List<Char>) -> List<Char> {
  for place in 0..cells.size {
    if cells[place] is '.' | 'k' or not is_alone(cells, place) { continue }
    grouped = groups(cells, place)
    if (grouped[0] + grouped[1]).first() is some(best) { cells[place] = best }
  }

  cells
}

fn compare(cells: [Char]) {
  var chart = sketch(picture(cells))
  for speck in find_specks(chart) {
    grouped = groups(cells, speck.square.y * width + speck.square.x)
    expect suggestions(chart, speck.square) == grouped.flat_map(group => group.map(floss_of))
  }

  expected = blended(cells)
  changed = List.filled_by(cells.size, place => cells[place] != expected[place]).count(it => it)
  expect blend_all(edit chart) == changed
  expect drawn(chart) == picture(expected)
}

test "the suggestions and Blend all agree with the model on grainy charts" (seed: u32) {
  var dice = random.new(seed)
  for rows in 1..=5 {
    compare(List.filled_by(rows * width, _ => Char(letters[dice.below(letters.size)])))
  }
}
