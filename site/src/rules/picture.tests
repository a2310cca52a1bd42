import ./sketches { drawn }

fn strip(pixels: [u32]) -> Picture {
  var bytes = List<u8>()
  for pixel in pixels { bytes.put_be32(pixel) }
  Picture { width: pixels.size, height: 1, bytes }
}

test "with fewer colors, similar shades merge and a rare distinct one stays" {
  picture = strip([0xc82a3aff, 0xc72b3bff, 0xc72b3bff, 0xa7132bff, 0xa7132bff, 0x253b73ff])
  expect drawn(picture.chart(3, false)) == "RRRDDN"
  expect drawn(picture.chart(2, false)) == "RRRRRN"
}

test "clear pixels are bare, and so are white ones on request" {
  picture = strip([0xffffffff, 0xc72b3b00])
  expect picture.chart(2, true) == Chart(2, 1)
  expect picture.chart(2, false).stitch_count() == 1
}

test "every solid pixel is stitched, within the limit" (pixels: List<u32>, limit: ColorLimit) {
  solid = pixels.first_items(199).map(pixel => pixel | 0xff) + [0xff]
  chart = strip(solid).chart(limit, false)
  expect chart.key.size <= limit and chart.stitch_count() == solid.size
}
