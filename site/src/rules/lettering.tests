import ./chart { Chart }
import ./motifs { stamp }
import ./sketches { drawn, red }

test "letters are set one square apart" {
  motif = set_text(" Hi ", Stitch { floss: red })
  var chart = Chart(motif.width, motif.height)
  expect stamp(edit chart, motif.stitches)
  expect drawn(chart) == "R...R..R. R...R.... R...R.RR. RRRRR..R. R...R..R. R...R..R. R...R.RRR"
}

test "all of a character's rows are the same width" {
  for code in 32..127 {
    picture = glyph(Char(u8(code))) else continue
    expect Set.of(picture.words().list().map(row => row.size)).size == 1
  }
}

expect missing_from("The quick brown fox jumps over the lazy dog, 1234567890!").is_empty()
expect missing_from("Zoë & Noël ♥") == ["ë", "♥"]
