// The design that the page opens with. Its apples and wildflowers are lone stitches to try tidying.
import ./chart { Chart, Placed, Stitch }
import ./design { Design }
import ./grid { Square }
import ./lettering
import ./motifs { Motif, stamp }

const width = 79
const height = 67

pub fn sampler() -> Design {
  var chart = Chart(width, height)
  add_border(edit chart)
  add_pair(edit chart, half_house, 33, 32)
  add_pair(edit chart, apple_tree, 16, 34)
  add_pair(edit chart, half_lawn, 24, 46)
  add_pair(edit chart, bird, 26, 13)
  add_pair(edit chart, half_heart, 37, 13)
  add_pair(edit chart, cloud, 15, 20)
  motto = lettering.set_text("Sweet Home", Stitch { floss: :dmc_930 })
  add(edit chart, motto.crosses_centered_on(Square { x: width / 2, y: 54 }))
  Design { title: "Sweet Home", chart }
}

// Stamps a picture with its middle at (x, y), and its mirror image on the other side.
fn add_pair(edit chart: Chart, picture: Str, x: Int, y: Int) {
  motif = Motif.read(picture, stitch_for)
  whole = Motif { width, height, stitches: motif.crosses_centered_on(Square { x, y }) }
  add(edit chart, whole.stitches + whole.flipped().stitches)
}

fn add(edit chart: Chart, stitches: [Placed]) {
  if not stamp(edit chart, stitches) { panic("the example has too many colors") }
}

fn add_border(edit chart: Chart) {
  motif = Motif.read(half_vine, stitch_for)
  for placed in motif.stitches {
    (from_middle, inset) = (placed.square.x, placed.square.y + 1)
    add_four(edit chart, width / 2 - from_middle, inset, placed.stitch)
    if from_middle < height / 2 - 6 {
      add_four(edit chart, inset, height / 2 - from_middle, placed.stitch)
    }
  }

  add_pair(edit chart, small_heart, 3, 3)
  add_pair(edit chart, small_heart, 3, height - 4)
}

fn add_four(edit chart: Chart, left: Int, top: Int, stitch: Stitch) {
  _ = chart.add_color(stitch.floss)
  for y in [top, height - 1 - top] {
    for x in [left, width - 1 - left] { chart.put(Square { x, y }, stitch) }
  }
}

table stitch_for(letter: Char) -> Stitch? {
  'g'  => Stitch { floss: :dmc_3347 }
  'G'  => Stitch { floss: :dmc_501 }
  ','  => Stitch { floss: :dmc_3347, kind: :rising }
  'r'  => Stitch { floss: :dmc_347 }
  'p'  => Stitch { floss: :dmc_352 }
  'y'  => Stitch { floss: :dmc_783 }
  'o'  => Stitch { floss: :dmc_783, is_kept: true }
  'B'  => Stitch { floss: :dmc_930 }
  'e'  => Stitch { floss: :dmc_930, is_kept: true }
  'b'  => Stitch { floss: :dmc_334 }
  '/'  => Stitch { floss: :dmc_334, kind: :rising }
  'w'  => Stitch { floss: :dmc_437 }
  't'  => Stitch { floss: :dmc_433 }
  else => none
}

const half_vine = """
  gg....r....ggg....r....ggg....r..
  ..g..ror..g...g..ror..g...g..ror.
  p..g..r..g..p..g..r..g..p..g..r..
  op..g...g..pop..g...g..pop..g...g
  p....ggg....p....ggg....p....ggg.
  """

const small_heart = "rr.rr rrrrr rrrrr .rrr. ..r.."

const half_heart = ".rr.. rrrr. rpprr rpppr rrppp .rrpp ..rrp ...rr ....r"

const bird = """
  ........bbb..
  B......bbebyy
  BB.....bbbb..
  .BBbbbbbbpp..
  ..bbBBBbbpp..
  ..bbbBBBbpp..
  ...bbbbbpp...
  .....y.y.....
  .....yyyy....
  """

const cloud = """
  ....///......
  ..//////.//..
  .///////////.
  /////////////
  """

const half_house = """
  ....tt.......
  ....tt.......
  ....rrrrrrrrr
  ...rrrrrrrrrr
  ...rrprrrprrr
  ..rrprprprprp
  .rrrrrrprrrpr
  .rrrrrrrrrrrr
  rrrrrrrrrrrrr
  ..wwwwwwwwwww
  ..wwBBBBBwwwB
  ..wwBbBbBwwBb
  ..wwBbBbBwwBb
  ..wwBBBBBwwwB
  ..wwwwwwwwwww
  ..wwwwwwwwwtt
  ..wwBBBBBwttt
  ..wwBbBbBwtto
  ..wwBbBbBwttt
  ..wwBBBBBwttt
  ..wwgggggwttt
  ..wwwwwwwwttt
  ..wwwwwwwwttt
  """

const apple_tree = """
  .....ggggg.....
  ...ggggggggg...
  ..ggggrggggGg..
  .gggggggggGGgg.
  .ggGGgggggggrg.
  ggggGGggggggggg
  ggrgggggGGggggg
  GggggggggggggGG
  GGggGGggrgggGGG
  .GGggGGggggGGG.
  .GGGGGGtGGGGGG.
  ..GGGtGtGtGGG..
  ....GGtttGG....
  ......ttt......
  ......ttt......
  ......ttt......
  ......ttt......
  ......ttt......
  .....ttttt.....
  """

const half_lawn = """
  gggggggggggggggggggggggggggggww
  ,,,,,,,,,,,,,,,,,,,,,,,,,,,,,ww
  .,,,,p,,,,,,,,,,,y,,,,,,,,,,www
  ...,,,,,,,,,,,,,,,,,,,,,,,,,www
  """
