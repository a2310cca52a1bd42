// An alphabet for names, dates and mottoes.
import ./chart { Placed, Stitch }
import ./motifs { Motif }

// Capitals are this tall, and tails hang two squares lower.
const letter_height = 7

// Sets one line of text. Characters that the alphabet lacks are skipped.
pub fn set_text(text: Str, stitch: Stitch) -> Motif {
  var stitches = List<Placed>(), left = 0
  for character in text.trim().chars {
    picture = glyph(character) else continue
    letter = Motif.read(picture, mark => if mark == '#' { stitch } else { none })
    stitches += letter.stitches.map(placed => Placed {
      ..placed,
      square: placed.square.moved(left, 0),
    })

    left += letter.width + 1
  }

  Motif { width: max(left - 1, 0), height: letter_height, stitches }
}

// The characters of the text that `set_text` would skip, each given once.
pub fn missing_from(text: Str) -> List<Text> {
  var missing = List<Text>()
  for character in text.chars {
    if glyph(character) is none and not missing.has("{character}") { missing.push("{character}") }
  }

  missing
}

// A character's rows, from the top.
table glyph(character: Char) -> Str? {
  'A'         => ".###. #...# #...# ##### #...# #...# #...#"
  'B'         => "####. #...# #...# ####. #...# #...# ####."
  'C'         => ".###. #...# #.... #.... #.... #...# .###."
  'D'         => "####. #...# #...# #...# #...# #...# ####."
  'E'         => "##### #.... #.... ####. #.... #.... #####"
  'F'         => "##### #.... #.... ####. #.... #.... #...."
  'G'         => ".###. #...# #.... #.### #...# #...# .###."
  'H'         => "#...# #...# #...# ##### #...# #...# #...#"
  'I'         => "### .#. .#. .#. .#. .#. ###"
  'J'         => "..### ...#. ...#. ...#. ...#. #..#. .##.."
  'K'         => "#...# #..#. #.#.. ##... #.#.. #..#. #...#"
  'L'         => "#... #... #... #... #... #... ####"
  'M'         => "#...# ##.## #.#.# #.#.# #...# #...# #...#"
  'N'         => "#...# ##..# ##..# #.#.# #..## #..## #...#"
  'O'         => ".###. #...# #...# #...# #...# #...# .###."
  'P'         => "####. #...# #...# ####. #.... #.... #...."
  'Q'         => ".###. #...# #...# #...# #.#.# #..#. .##.#"
  'R'         => "####. #...# #...# ####. #.#.. #..#. #...#"
  'S'         => ".###. #...# #.... .###. ....# #...# .###."
  'T'         => "##### ..#.. ..#.. ..#.. ..#.. ..#.. ..#.."
  'U'         => "#...# #...# #...# #...# #...# #...# .###."
  'V'         => "#...# #...# #...# #...# .#.#. .#.#. ..#.."
  'W'         => "#...# #...# #...# #.#.# #.#.# #.#.# .#.#."
  'X'         => "#...# #...# .#.#. ..#.. .#.#. #...# #...#"
  'Y'         => "#...# #...# .#.#. ..#.. ..#.. ..#.. ..#.."
  'Z'         => "##### ....# ...#. ..#.. .#... #.... #####"
  'a'         => ".... .... .##. ...# .### #..# .###"
  'b'         => "#... #... ###. #..# #..# #..# ###."
  'c'         => ".... .... .### #... #... #... .###"
  'd'         => "...# ...# .### #..# #..# #..# .###"
  'e'         => ".... .... .##. #..# #### #... .###"
  'f'         => "..## .#.. ###. .#.. .#.. .#.. .#.."
  'g'         => ".... .... .### #..# #..# #..# .### ...# .##."
  'h'         => "#... #... ###. #..# #..# #..# #..#"
  'i'         => ".#. ... ##. .#. .#. .#. ###"
  'j'         => "..# ... .## ..# ..# ..# ..# ..# ##."
  'k'         => "#... #... #..# #.#. ##.. #.#. #..#"
  'l'         => "##. .#. .#. .#. .#. .#. ###"
  'm'         => "..... ..... ##.#. #.#.# #.#.# #.#.# #.#.#"
  'n'         => ".... .... ###. #..# #..# #..# #..#"
  'o'         => ".... .... .##. #..# #..# #..# .##."
  'p'         => ".... .... ###. #..# #..# #..# ###. #... #..."
  'q'         => ".... .... .### #..# #..# #..# .### ...# ...#"
  'r'         => ".... .... #.## ##.. #... #... #..."
  's'         => ".... .... .### #... .##. ...# ###."
  't'         => ".#. .#. ### .#. .#. .#. ..#"
  'u'         => ".... .... #..# #..# #..# #..# .###"
  'v'         => "..... ..... #...# #...# .#.#. .#.#. ..#.."
  'w'         => "..... ..... #...# #...# #.#.# #.#.# .#.#."
  'x'         => "..... ..... #...# .#.#. ..#.. .#.#. #...#"
  'y'         => ".... .... #..# #..# #..# #..# .### ...# .##."
  'z'         => ".... .... #### ...# .##. #... ####"
  '0'         => ".##. #..# #..# #..# #..# #..# .##."
  '1'         => ".#. ##. .#. .#. .#. .#. ###"
  '2'         => ".##. #..# ...# ..#. .#.. #... ####"
  '3'         => "###. ...# ...# .##. ...# ...# ###."
  '4'         => "#..# #..# #..# #### ...# ...# ...#"
  '5'         => "#### #... ###. ...# ...# #..# .##."
  '6'         => ".##. #... #... ###. #..# #..# .##."
  '7'         => "#### ...# ...# ..#. .#.. .#.. .#.."
  '8'         => ".##. #..# #..# .##. #..# #..# .##."
  '9'         => ".##. #..# #..# .### ...# ...# .##."
  '.'         => ". . . . . . #"
  ','         => ".. .. .. .. .. .. .# #."
  ':'         => ". . . # . . #"
  '!'         => "# # # # # . #"
  '?'         => ".##. #..# ...# ..#. .#.. .... .#.."
  '-'         => "... ... ... ###"
  '+'         => "... ... .#. ### .#."
  '/'         => "..# ..# .#. .#. .#. #.. #.."
  '&'         => ".##.. #..#. #.#.. .#... #.#.# #..#. .##.#"
  '\'' or '’' => "# #"
  ' '         => "..."
  else        => none
}
