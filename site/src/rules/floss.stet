// The stranded cotton that a chart can use, in the order of a shade card.
import colors { Color }

// The codes are DMC's. The colors are only a screen's likeness of the dyes.
pub table Floss | code: Str | title: Str                  | rgb: u32 {
  dmc_3713      | "3713"    | "Very Light Salmon"         | 0xffe2e2
  dmc_761       | "761"     | "Light Salmon"              | 0xffc9c9
  dmc_760       | "760"     | "Salmon"                    | 0xf5adad
  dmc_3328      | "3328"    | "Dark Salmon"               | 0xe36d6d
  dmc_347       | "347"     | "Very Dark Salmon"          | 0xbf2d2d
  dmc_353       | "353"     | "Peach"                     | 0xfed7cc
  dmc_352       | "352"     | "Light Coral"               | 0xfd9c97
  dmc_351       | "351"     | "Coral"                     | 0xe96a67
  dmc_349       | "349"     | "Dark Coral"                | 0xd21035
  dmc_666       | "666"     | "Bright Red"                | 0xe31d42
  dmc_321       | "321"     | "Red"                       | 0xc72b3b
  dmc_498       | "498"     | "Dark Red"                  | 0xa7132b
  dmc_815       | "815"     | "Medium Garnet"             | 0x87071f
  dmc_902       | "902"     | "Very Dark Garnet"          | 0x822637
  dmc_818       | "818"     | "Baby Pink"                 | 0xffdfd9
  dmc_3326      | "3326"    | "Light Rose"                | 0xfbadb4
  dmc_899       | "899"     | "Medium Rose"               | 0xf27688
  dmc_335       | "335"     | "Rose"                      | 0xee546e
  dmc_3354      | "3354"    | "Light Dusty Rose"          | 0xe4a6ac
  dmc_3731      | "3731"    | "Very Dark Dusty Rose"      | 0xda6783
  dmc_3687      | "3687"    | "Mauve"                     | 0xc96b70
  dmc_3685      | "3685"    | "Very Dark Mauve"           | 0x881531
  dmc_603       | "603"     | "Cranberry"                 | 0xffa4be
  dmc_601       | "601"     | "Dark Cranberry"            | 0xd1286a
  dmc_718       | "718"     | "Plum"                      | 0x9c2462
  dmc_554       | "554"     | "Light Violet"              | 0xdbb3cb
  dmc_553       | "553"     | "Violet"                    | 0xa3638b
  dmc_550       | "550"     | "Very Dark Violet"          | 0x5c184e
  dmc_211       | "211"     | "Light Lavender"            | 0xe3cbe3
  dmc_209       | "209"     | "Dark Lavender"             | 0xa37ba7
  dmc_340       | "340"     | "Medium Blue Violet"        | 0xada7c7
  dmc_333       | "333"     | "Very Dark Blue Violet"     | 0x5c5478
  dmc_800       | "800"     | "Pale Delft Blue"           | 0xc0ccde
  dmc_809       | "809"     | "Delft Blue"                | 0x94a8c6
  dmc_798       | "798"     | "Dark Delft Blue"           | 0x466a8e
  dmc_796       | "796"     | "Dark Royal Blue"           | 0x11416d
  dmc_775       | "775"     | "Very Light Baby Blue"      | 0xd9ebf1
  dmc_3325      | "3325"    | "Light Baby Blue"           | 0xb8d2e6
  dmc_334       | "334"     | "Medium Baby Blue"          | 0x739fc1
  dmc_336       | "336"     | "Navy Blue"                 | 0x253b73
  dmc_939       | "939"     | "Very Dark Navy Blue"       | 0x1b2853
  dmc_932       | "932"     | "Light Antique Blue"        | 0xa2b5c6
  dmc_931       | "931"     | "Medium Antique Blue"       | 0x6a859e
  dmc_930       | "930"     | "Dark Antique Blue"         | 0x455c71
  dmc_996       | "996"     | "Medium Electric Blue"      | 0x30c2ec
  dmc_995       | "995"     | "Dark Electric Blue"        | 0x2696b6
  dmc_598       | "598"     | "Light Turquoise"           | 0x90c3cc
  dmc_3810      | "3810"    | "Dark Turquoise"            | 0x488e9a
  dmc_3808      | "3808"    | "Ultra Dark Turquoise"      | 0x366970
  dmc_964       | "964"     | "Light Seagreen"            | 0xa9e2d8
  dmc_958       | "958"     | "Dark Seagreen"             | 0x3eb6a1
  dmc_503       | "503"     | "Medium Blue Green"         | 0x7bac94
  dmc_501       | "501"     | "Dark Blue Green"           | 0x396f52
  dmc_500       | "500"     | "Very Dark Blue Green"      | 0x044d33
  dmc_955       | "955"     | "Light Nile Green"          | 0xa2d6ad
  dmc_912       | "912"     | "Light Emerald Green"       | 0x1b9d6b
  dmc_699       | "699"     | "Green"                     | 0x056517
  dmc_702       | "702"     | "Kelly Green"               | 0x47a72f
  dmc_704       | "704"     | "Bright Chartreuse"         | 0x9ecf34
  dmc_368       | "368"     | "Light Pistachio Green"     | 0xa6c298
  dmc_320       | "320"     | "Medium Pistachio Green"    | 0x69885a
  dmc_319       | "319"     | "Very Dark Pistachio Green" | 0x205f2e
  dmc_3348      | "3348"    | "Light Yellow Green"        | 0xccd9b1
  dmc_3347      | "3347"    | "Medium Yellow Green"       | 0x71935c
  dmc_3345      | "3345"    | "Dark Hunter Green"         | 0x1b5915
  dmc_472       | "472"     | "Ultra Light Avocado Green" | 0xd8e498
  dmc_470       | "470"     | "Light Avocado Green"       | 0x94ab4f
  dmc_937       | "937"     | "Medium Avocado Green"      | 0x627133
  dmc_3013      | "3013"    | "Light Khaki Green"         | 0xb9b982
  dmc_732       | "732"     | "Olive Green"               | 0x948c36
  dmc_3078      | "3078"    | "Very Light Golden Yellow"  | 0xfdf9cd
  dmc_307       | "307"     | "Lemon"                     | 0xfded54
  dmc_744       | "744"     | "Pale Yellow"               | 0xffe793
  dmc_725       | "725"     | "Topaz"                     | 0xffc840
  dmc_783       | "783"     | "Medium Topaz"              | 0xce9124
  dmc_676       | "676"     | "Light Old Gold"            | 0xe5ce97
  dmc_680       | "680"     | "Dark Old Gold"             | 0xbc8d0e
  dmc_741       | "741"     | "Medium Tangerine"          | 0xffa32b
  dmc_947       | "947"     | "Burnt Orange"              | 0xff7b4d
  dmc_900       | "900"     | "Dark Burnt Orange"         | 0xd15807
  dmc_402       | "402"     | "Very Light Mahogany"       | 0xf7a777
  dmc_921       | "921"     | "Copper"                    | 0xc66218
  dmc_919       | "919"     | "Red Copper"                | 0xa64510
  dmc_948       | "948"     | "Very Light Peach"          | 0xfee7da
  dmc_754       | "754"     | "Light Peach"               | 0xf7cbbf
  dmc_758       | "758"     | "Very Light Terra Cotta"    | 0xeeaa9b
  dmc_356       | "356"     | "Medium Terra Cotta"        | 0xc56a5b
  dmc_355       | "355"     | "Dark Terra Cotta"          | 0x984436
  dmc_739       | "739"     | "Ultra Very Light Tan"      | 0xf8e4c8
  dmc_437       | "437"     | "Light Tan"                 | 0xe4bb8e
  dmc_435       | "435"     | "Very Light Brown"          | 0xb87748
  dmc_433       | "433"     | "Medium Brown"              | 0x7a451f
  dmc_801       | "801"     | "Dark Coffee Brown"         | 0x653919
  dmc_938       | "938"     | "Ultra Dark Coffee Brown"   | 0x361f0e
  dmc_842       | "842"     | "Very Light Beige Brown"    | 0xd1baa1
  dmc_840       | "840"     | "Medium Beige Brown"        | 0x9a7c5c
  dmc_822       | "822"     | "Light Beige Gray"          | 0xe7e2d3
  dmc_642       | "642"     | "Dark Beige Gray"           | 0xa49878
  dmc_b5200     | "B5200"   | "Snow White"                | 0xffffff
  dmc_712       | "712"     | "Cream"                     | 0xfffbef
  dmc_762       | "762"     | "Very Light Pearl Gray"     | 0xececec
  dmc_415       | "415"     | "Pearl Gray"                | 0xd3d3d6
  dmc_318       | "318"     | "Light Steel Gray"          | 0xababab
  dmc_414       | "414"     | "Dark Steel Gray"           | 0x8c8c8c
  dmc_645       | "645"     | "Very Dark Beaver Gray"     | 0x6e655c
  dmc_413       | "413"     | "Dark Pewter Gray"          | 0x565656
  dmc_3799      | "3799"    | "Very Dark Pewter Gray"     | 0x424242
  dmc_310       | "310"     | "Black"                     | 0x000000
}

// Shops rack their skeins in this order, with white first.
pub fn Floss.number(self) -> Int { @code.to_int() else 0 }

pub fn Floss.label(self) -> Text { "{@code} {@title}" }

pub fn Floss.color(self) -> Color {
  colors.rgb(u8.wrap(@rgb >> 16), u8.wrap(@rgb >> 8), u8.wrap(@rgb))
}

pub fn Floss.shade(self) -> Shade { Shade.of(@color()) }

// A color's place in the Oklab color space, where colors that look alike are close together.
pub data Shade { lightness: F64, redness: F64, yellowness: F64 }

pub fn Shade.of(color: Color) -> Shade {
  (lightness, redness, yellowness) = color.to_oklab()
  Shade { lightness, redness, yellowness }
}

// The square of the distance between two shades.
pub fn Shade.difference(self, other: Shade) -> F64 {
  lighter = @lightness - other.lightness
  (redder, yellower) = (@redness - other.redness, @yellowness - other.yellowness)
  lighter * lighter + redder * redder + yellower * yellower
}

test "every floss has its own code and its own color" {
  expect Set.of(Floss.all.map(floss => floss.number())).size == Floss.all.size
  expect Set.of(Floss.all.map(floss => floss.rgb)).size == Floss.all.size
}

test "red is more like dark red than like navy" {
  red = Floss.dmc_321.shade()
  expect red.difference(Floss.dmc_498.shade()) < red.difference(Floss.dmc_336.shade())
}

expect "{Floss.dmc_321.color()}" == "#c72b3b"
