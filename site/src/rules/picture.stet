// Turns a picture into a chart, with one stitch for each pixel.
import colors
import ./chart { Chart, Side, Stitch }
import ./floss { Floss, Shade }

// There are four bytes for each pixel: red, green, blue and opacity.
pub data Picture { width: Side, height: Side, bytes: List<u8> }

pub type ColorLimit = Int where 2 <= it <= 40

// A floss, and how many pixels it stands for.
data Candidate { floss: Floss, shade: Shade, pixels: Int = 0 }

// A pixel's color, and the floss that's its match.
data Pixel { shade: Shade, floss: Floss }

// A gray's red, green and blue are this close to each other, and a black's are also this dark.
const gray_spread = 8
const lightest_black = 40

// The card has so few grays that a blue, a beige or a brown is often nearer to one than these are.
const plain_shades: List<Floss> = [
  :dmc_310, :dmc_3799, :dmc_413, :dmc_414, :dmc_318, :dmc_415, :dmc_762, :dmc_b5200,
]

const card = Floss.all.map(floss => Candidate { floss, shade: floss.shade() })
const plain_card = card.filter(candidate => plain_shades.has(candidate.floss))

spec fn has_no_hue(pixel: [u8]) -> Bool {
  every one in 0..3 {
    every other in 0..3 { pixel[one] - pixel[other] <= 8 }
  }
}

spec fn is_plain(floss: Floss) -> Bool {
  floss is :dmc_310 | :dmc_3799 | :dmc_413 | :dmc_414 | :dmc_318 | :dmc_415 | :dmc_762 | :dmc_b5200
}

pub fn Picture.chart(self, most_colors: ColorLimit, leaves_white_bare: Bool) -> Chart {
  // A picture that's all black, white and gray only takes plain shades, whatever the limit.
  spec is_all_gray = every i in 0..@width * @height {
    @bytes.chunk(i, 4)[3] < 128 or has_no_hue(@bytes.chunk(i, 4))
  }

  claim every entry in result.key { not is_all_gray or is_plain(entry.floss) }

  pixels = List.filled_by(@width * @height, i => pixel_of(@bytes.chunk(i, 4), leaves_white_bare))
  chosen = choose_colors(pixels, most_colors)
  var chart = Chart(@width, @height)
  for candidate in chosen { _ = chart.add_color(candidate.floss) }

  for index, found in pixels {
    pixel = found else continue
    best = chosen.find_where(it => it.floss == pixel.floss) else nearest(chosen, pixel.shade)
    chart.put(chart.square_of(index), Stitch { floss: chosen[best].floss })
  }

  chart
}

// This is none for a pixel that's left as bare cloth.
fn pixel_of(bytes: [u8], leaves_white_bare: Bool) -> Pixel? {
  claim if result is some(pixel) {
    bytes[3] >= 128 and (not has_no_hue(bytes) or is_plain(pixel.floss))
  }

  (red, green, blue) = (bytes[0], bytes[1], bytes[2])
  (lowest, highest) = (min(red, min(green, blue)), max(red, max(green, blue)))
  if bytes[3] < 128 or (lowest >= 240 and leaves_white_bare) { return none }
  shade = Shade.of(colors.rgb(red, green, blue))
  floss = if highest - lowest > gray_spread {
    card[nearest(card, shade)].floss
  } else if highest > lightest_black {
    plain_card[nearest(plain_card, shade)].floss
  } else {
    Floss.dmc_310
  }

  Pixel { shade, floss }
}

// Starts with every floss that's some pixel's match, and drops those that are missed least.
fn choose_colors(pixels: [Pixel?], most_colors: ColorLimit) -> List<Candidate> {
  claim every candidate in result { pixels.any(pixel => pixel?.floss == candidate.floss) }

  var candidates = card
    .map(it => Candidate { ..it, pixels: pixels.count(pixel => pixel?.floss == it.floss) })
    .filter(candidate => candidate.pixels > 0)
  while candidates.size > most_colors {
    invariant every it in candidates { pixels.any(pixel => pixel?.floss == it.floss) }

    index = candidates.find_min_by(candidate => loss(candidate, candidates)) else break
    dropped = candidates.remove(index)
    heir = nearest(candidates, dropped.shade)
    candidates[heir].pixels += dropped.pixels
  }

  candidates.sorted_by(candidate => -candidate.pixels)
}

// How much worse the picture looks if this color's pixels go to the next nearest.
fn loss(dropped: Candidate, all: [Candidate]) -> F64 {
  others = all.filter(other => other.floss != dropped.floss)
  F64(dropped.pixels) * others[nearest(others, dropped.shade)].shade.difference(dropped.shade)
}

fn nearest(candidates: [Candidate], shade: Shade) -> Int {
  candidates.find_min_by(candidate => candidate.shade.difference(shade)) else panic("no colors")
}
