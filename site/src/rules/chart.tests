import ./sketches { dark_red, drawn, navy, red, sketch }

test "a stitch off the edge doesn't wrap onto another row" {
  var chart = sketch("R. ..")
  chart.put(Square { x: 2, y: 0 }, Stitch { floss: red })
  chart.put(Square { x: -1, y: 1 }, Stitch { floss: red })
  expect drawn(chart) == "R. .."
}

test "colors are refused once the symbols run out, and a freed symbol is used again" {
  var chart = Chart(1, 1)
  for floss in Floss.all[..40] { expect chart.add_color(floss) }
  expect not chart.add_color(:dmc_310)
  chart.remove_color(Floss.all[2])
  expect chart.add_color(:dmc_310)
  expect chart.key.last() == KeyEntry { floss: :dmc_310, symbol: :triangle }
}

test "removing a color unpicks it, and the others keep their symbols" {
  var chart = sketch("RN/ nDR")
  chart.remove_color(red)
  expect drawn(chart) == ".N. nD."
  expect chart.key.map(entry => entry.symbol) == [:plus, :triangle]
}

test "a new color takes over the symbol of the one that it replaces" {
  var chart = sketch("R/D")
  chart.replace_color(red, navy)
  expect drawn(chart) == "NnD"
  expect chart.key[0] == KeyEntry { floss: navy, symbol: :dot }
}

test "replacing a color with one that's in the key merges the two" {
  var chart = sketch("RD")
  chart.replace_color(red, dark_red)
  expect drawn(chart) == "DD"
  expect chart.key == [KeyEntry { floss: dark_red, symbol: :plus }]
}

test "resizing keeps the middle or the top left, and growing can be reversed" {
  chart = sketch("RN D.")
  expect drawn(chart.resized(5, 1, true)) == ".RN.."
  expect drawn(chart.resized(4, 3, false)) == "RN.. D... ...."
  expect chart.resized(5, 7, true).resized(2, 2, true) == chart
}

test "shrinking by an odd number cuts the extra line from the right and the bottom" {
  chart = sketch("NNNNN N/`DN NDDDN NNNNN")
  expect drawn(chart.resized(2, 1, true)) == "/`"
  expect drawn(chart.resized(2, 2, false)) == "NN N/"
}
