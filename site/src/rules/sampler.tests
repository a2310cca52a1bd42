import ./specks { find_specks, suggestions }

test "the sampler's specks are its eight apples and four wildflowers" {
  chart = sampler().chart
  specks = find_specks(chart)
  expect specks.size == 12 and specks.count(speck => speck.stitch.floss == :dmc_347) == 8
  expect specks.all(speck => not suggestions(chart, speck.square).is_empty())
}
