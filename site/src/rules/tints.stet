// What's printed behind a chart's symbols: gray for a square that's repeated, and a tint of its
// floss for one that's counted.
import colors { Color }
import ./floss { Floss }

pub data Ink { red: u8, green: u8, blue: u8 }

pub fn Ink.color(self) -> Color { colors.rgb(@red, @green, @blue) }

pub const paper = Ink { red: 255, green: 255, blue: 255 }
pub const shading = Ink { red: 160, green: 160, blue: 160 }

// How light an ink comes out of a printer that has only black, from 0 to 255,000 for white.
spec fn lightness(ink: Ink) -> Int { 299 * ink.red + 587 * ink.green + 114 * ink.blue }

const usual_percent = 32

// How far below white a tint's lightness may be.
const darkest_tint = 42_000

// A dark floss is thinned more than the others, or its tint would pass for the shading.
pub fn tint_of(floss: Floss) -> Ink {
  // A counted square is lighter than a repeated one, by a fifth of the way from black to white.
  claim lightness(result) - lightness(shading) >= 255_000 / 5

  color = floss.color()
  (cyan, magenta, yellow) =
    (Int(255 - color.red()), Int(255 - color.green()), Int(255 - color.blue()))
  darkness = 299 * cyan + 587 * magenta + 114 * yellow
  percent = min(usual_percent, 100 * darkest_tint / max(darkness, 1))
  Ink {
    red: thinned(cyan, percent),
    green: thinned(magenta, percent),
    blue: thinned(yellow, percent),
  }
}

// The light that's left where only a share of some ink is printed.
fn thinned(amount: Int, percent: Int) -> u8 { u8(255 - amount * percent / 100) }

test "a tint keeps its floss's hue, and only a dark one is thinned more than usual" {
  // These are at 32%, 32%, 25% and 16%.
  expect [Floss.dmc_b5200, :dmc_725, :dmc_321, :dmc_310].map(floss => "{tint_of(floss).color()}")
    == ["#ffffff", "#ffeec2", "#f1cace", "#d7d7d7"]
}
