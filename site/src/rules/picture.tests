import ./fabric { Fabric }
import ./sketches { drawn }
import ./thread { estimate_all, length_text }

fn strip(pixels: [u32]) -> Picture {
  var bytes = List<u8>()
  for pixel in pixels { bytes.put_be32(pixel) }
  Picture { width: pixels.size, height: 1, bytes }
}

test "with fewer colors, similar shades merge and a rare distinct one stays" {
  picture = strip([0xc82a3aff, 0xc72b3bff, 0xc72b3bff, 0xa7132bff, 0xa7132bff, 0x253b73ff])
  expect drawn(picture.chart(3, false)) == "RRRDDN"
  expect drawn(picture.chart(2, false)) == "RRRRRN"
}

test "clear pixels are bare, and so are white ones on request" {
  picture = strip([0xffffffff, 0xc72b3b00])
  expect picture.chart(2, true) == Chart(2, 1)
  expect picture.chart(2, false).cross_count() == 1
}

test "every solid pixel is stitched, within the limit" (pixels: List<u32>, limit: ColorLimit) {
  solid = pixels.first_items(199).map(pixel => pixel | 0xff) + [0xff]
  chart = strip(solid).chart(limit, false)
  expect chart.key.size <= limit and chart.cross_count() == solid.size
}

fn painted(width: Side, height: Side, rgb_at: fn(Int, Int) -> u32) -> Picture {
  var bytes = List<u8>()
  for i in 0..width * height { bytes.put_be32((rgb_at(i % width, i / width) << 8) | 0xff) }
  Picture { width, height, bytes }
}

fn codes_in(chart: Chart) -> List<Text> { chart.key.map(entry => "{entry.floss.code}") }

const plain_codes: List<Text> = ["310", "3799", "413", "414", "318", "415", "762", "B5200"]

test "a nearly black square is bought in black, and a brown one in brown" {
  (rgb, code) = each(
    (u32(0x111111), "310"),
    (u32(0x231f20), "310"),
    (u32(0x282828), "310"),
    (u32(0x303030), "3799"),
    (u32(0x361f0e), "938"),
  )
  picture = painted(70, 70, (x, y) => if 10 <= x < 60 and 10 <= y < 60 { rgb } else { 0xffffff })
  listed = estimate_all(picture.chart(12, true), Fabric {})
  expect listed.map(it => "{it.entry.floss.code}: {it.crosses.count.full}") == ["{code}: 2500"]
  expect length_text(listed[0].usage().total()) == "33.32 m" and listed[0].skeins == 2
}

test "light grays aren't charted as blue or beige" {
  stripes: List<u32> = [0x787878, 0x9b9b9b, 0xb8b8b8, 0xbebebe, 0xc4c4c4, 0xe0e0e0, 0xf7f7f7]
  chart = painted(70, 10, (x, _) => stripes[x / 10]).chart(each(12, 2), false)
  expect chart.cross_count() == 700
  expect codes_in(chart).filter(code => not plain_codes.has(code)) == []
}

// README.md's rule, one pixel at a time.
fn expected_match(red: u8, green: u8, blue: u8) -> Floss {
  levels = [red, green, blue].sorted()
  is_gray = levels[2] - levels[0] <= 8
  if is_gray and levels[2] <= 40 { return :dmc_310 }
  shade = Shade.of(colors.rgb(red, green, blue))
  Floss.all
    .filter(floss => not is_gray or plain_codes.has(floss.code))
    .sorted_by(floss => floss.shade().difference(shade))[0]
}

test "every gray, and every color that's only just not one, has its match" {
  (redder, greener, bluer) =
    each((0, 0, 0), (8, 0, 0), (0, 8, 4), (4, 0, 8), (9, 0, 0), (0, 9, 4), (4, 0, 9), (0, 0, 40))
  for level in 0..256 - max(redder, max(greener, bluer)) {
    (red, green, blue) = (u8(level + redder), u8(level + greener), u8(level + bluer))
    chart = Picture { width: 1, height: 1, bytes: [red, green, blue, 255] }.chart(2, false)
    expect (level, chart.cells[0]?.floss) == (level, some(expected_match(red, green, blue)))
  }
}

test "a pixel among others takes its match, unless the limit has dropped that" (
  colorful: List<u32>,
  grays: List<u8>,
  limit: ColorLimit,
) {
  solid = colorful.first_items(99).map(pixel => pixel | 0xff)
    + grays.first_items(99).map(level => (u32(level) * 0x01010100) | 0xff)
    + [0x111111ff]
  picture = strip(solid)
  matches =
    picture.bytes.chunks(4).list().map(pixel => expected_match(pixel[0], pixel[1], pixel[2]))
  chart = picture.chart(limit, false)
  expect chart.key.size == min(limit, Set.of(matches).size)
  expect chart.key.all(entry => matches.has(entry.floss))
  for i, floss in matches {
    expect not chart.has_color(floss) or chart.cells[i]?.floss == floss
  }
}
