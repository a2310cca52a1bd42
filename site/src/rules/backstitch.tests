import ./chart { Chart }
import ./grid { Hole }
import ./sketches {
  black, drawn, line_of, links_along, navy, outline, red, six_colors, six_lines, sketch,
}

const seventh = Floss.dmc_699

fn count(chart: Chart, floss: Floss) -> Int { chart.backstitching.links_of(floss).size }

fn style(chart: Chart, floss: Floss) -> LineStyle? { chart.backstitching.styles.get(floss) }

test "a pair of holes has one backstitch, whichever way it's drawn, and a square has both diagonals" {
  var chart = sketch("RR")
  outline(edit chart, black, [(0, 0), (2, 0), (1, 1), (1, 0), (2, 1)])
  outline(edit chart, navy, [(1, 1), (2, 0), (1, 0)])
  expect (count(chart, black), count(chart, navy)) == (3, 2)
  expect drawn(chart) == "RR"
}

test "a seventh color is refused whole, until one of the six is all unpicked" {
  var chart = six_lines()
  expect chart.lay(line_of(seventh, (1, 2), (5, 2))) == :no_line_style
  expect chart == six_lines()
  chart.unpick_backstitch(links_along((0, 3), (2, 3)))
  expect chart.lay(line_of(seventh, (1, 2), (5, 2))) is none
  expect style(chart, seventh) == style(six_lines(), navy)
  expect six_colors.all(floss => floss == navy or style(chart, floss) == style(six_lines(), floss))
}

test "a seventh color that covers all of another leaves six, and so is accepted" {
  var chart = six_lines()
  expect chart.lay(line_of(seventh, (0, 3), (5, 3))) is none
  expect style(chart, seventh) == style(six_lines(), navy) and style(chart, navy) is none
}

test "a color that only has backstitch is one of the 40, unless it's all off the grid" {
  var chart = Chart(2, 2)
  for floss in Floss.all[..40] { expect chart.add_color(floss) }
  expect chart.lay(line_of(black, (0, 0), (2, 2))) == :no_symbol
  expect chart.lay(line_of(black, (2, 2), (4, 2))) is none
  expect chart.backstitching == Backstitching()
}

test "a replacement takes over the line style, unless it has its own" {
  var chart = six_lines()
  chart.replace_color(navy, seventh)
  expect style(chart, seventh) == style(six_lines(), navy) and count(chart, seventh) == 2
  chart.replace_color(red, black)
  expect style(chart, black) == style(six_lines(), black) and count(chart, black) == 4
  expect chart.backstitching.styles.size == 5
}

test "removing a color unpicks its backstitch, and frees its style" {
  var chart = six_lines()
  chart.remove_color(red)
  expect chart.backstitching.stitches.size == 10 and style(chart, red) is none
}

test "resizing moves backstitch with the crosses, and keeps what's on the new edge" {
  var chart = sketch(".... .RR. ....")
  outline(edit chart, black, [(1, 1), (3, 1), (3, 2)])
  outline(edit chart, navy, [(0, 0), (1, 1)])
  var expected = sketch("RR")
  outline(edit expected, black, [(0, 0), (2, 0), (2, 1)])
  expect chart.resized(2, 1, true).backstitching == expected.backstitching
  expect chart.resized(9, 8, true).resized(4, 3, true) == chart
}

// With eight colors and eight links, styles often run out, and colors are often covered.
type Eighth = Int where 0 <= it < 8
type Edit = lay(List<(Eighth, Eighth)>) | unpick(Eighth) | replace(Eighth, Eighth) | remove(Eighth)

fn link_at(x: Int) -> Link { Link { start: Hole { x, y: 0 }, heading: :east } }

test "any edits agree with a plain row of colors, and no color's style changes" (
  edits: List<Edit>,
) {
  var chart = Chart(8, 1), row: List<Floss?> = List.filled(8, none)
  opening = Edit.lay([(0, 0), (1, 1), (2, 2), (3, 3), (4, 4), (5, 5)])
  for change in [opening] + edits {
    before = chart.backstitching.styles
    match change {
      :lay(pairs) => {
        var wanted = row
        for (x, color) in pairs { wanted[x] = Floss.all[color] }
        is_allowed = Set.of(wanted.filter_map(floss => floss)).size <= 6
        laid = pairs.map(((x, color)) => Backstitch { link: link_at(x), floss: Floss.all[color] })
        expect (chart.lay(laid) is none) == is_allowed
        if is_allowed { row = wanted }
      }
      :unpick(x) => {
        chart.unpick_backstitch([link_at(x)])
        row[x] = none
      }
      :replace(from, to) => {
        chart.replace_color(Floss.all[from], Floss.all[to])
        row = row.map(floss => if floss == Floss.all[from] { some(Floss.all[to]) } else { floss })
      }
      :remove(color) => {
        chart.remove_color(Floss.all[color])
        row = row.map(floss => if floss == Floss.all[color] { none } else { floss })
      }
    }

    styles = chart.backstitching.styles
    expect List.filled_by(8, x => copy chart.backstitching.stitches.get(link_at(x))) == row
    expect Set.of(styles.values()).size == Set.of(row.filter_map(floss => floss)).size
    expect styles.all((floss, it) => not before.has(floss) or before.get(floss) == it)
  }
}
