// Turns a picture into a chart, with one stitch for each pixel.
import colors
import ./chart { Chart, Side, Stitch }
import ./floss { Floss, Shade }

// There are four bytes for each pixel: red, green, blue and opacity.
pub data Picture { width: Side, height: Side, bytes: List<u8> }

pub type ColorLimit = Int where 2 <= it <= 40

// A floss, and how many pixels it stands for.
data Candidate { floss: Floss, shade: Shade, pixels: Int = 0 }

spec fn has_no_hue(pixel: [u8]) -> Bool {
  every one in 0..3 {
    every other in 0..3 { pixel[one] - pixel[other] <= 8 }
  }
}

spec fn is_plain(floss: Floss) -> Bool {
  floss is :dmc_310 | :dmc_3799 | :dmc_413 | :dmc_414 | :dmc_318 | :dmc_415 | :dmc_762 | :dmc_b5200
}

pub fn Picture.chart(self, most_colors: ColorLimit, leaves_white_bare: Bool) -> Chart {
  // A picture that's all black, white and gray only takes plain shades, whatever the limit.
  spec is_all_gray = every i in 0..@width * @height {
    @bytes.chunk(i, 4)[3] < 128 or has_no_hue(@bytes.chunk(i, 4))
  }

  claim every entry in result.key { not is_all_gray or is_plain(entry.floss) }

  shades = List.filled_by(@width * @height, i => shade_of(@bytes.chunk(i, 4), leaves_white_bare))
  chosen = choose_colors(shades, most_colors)
  var chart = Chart(@width, @height)
  for candidate in chosen { _ = chart.add_color(candidate.floss) }
  for index, pixel in shades {
    shade = pixel else continue
    chart.put(chart.square_of(index), Stitch { floss: chosen[nearest(chosen, shade)].floss })
  }

  chart
}

// This is none for a pixel that's left as bare cloth.
fn shade_of(pixel: [u8], leaves_white_bare: Bool) -> Shade? {
  is_white = pixel[..3].all(level => level >= 240)
  if pixel[3] < 128 or (is_white and leaves_white_bare) { return none }
  Shade.of(colors.rgb(pixel[0], pixel[1], pixel[2]))
}

// Starts with every floss that's some pixel's best match, and drops those that are missed least.
fn choose_colors(shades: [Shade?], most_colors: ColorLimit) -> List<Candidate> {
  var candidates = Floss.all.map(floss => Candidate { floss, shade: floss.shade() })
  for pixel in shades {
    best = nearest(candidates, pixel else continue)
    candidates[best].pixels += 1
  }

  candidates.retain(candidate => candidate.pixels > 0)
  while candidates.size > most_colors {
    index = candidates.find_min_by(candidate => loss(candidate, candidates)) else break
    dropped = candidates.remove(index)
    heir = nearest(candidates, dropped.shade)
    candidates[heir].pixels += dropped.pixels
  }

  candidates.sorted_by(candidate => -candidate.pixels)
}

// How much worse the picture looks if this color's pixels go to the next nearest.
fn loss(dropped: Candidate, all: [Candidate]) -> F64 {
  others = all.filter(other => other.floss != dropped.floss)
  F64(dropped.pixels) * others[nearest(others, dropped.shade)].shade.difference(dropped.shade)
}

fn nearest(candidates: [Candidate], shade: Shade) -> Int {
  candidates.find_min_by(candidate => candidate.shade.difference(shade)) else panic("no colors")
}
