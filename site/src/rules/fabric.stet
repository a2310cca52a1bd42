// The cloth, and how it's to be stitched.
import colors { Color }
import ./runs { HopLimit }

pub type ThreadsPerInch = Int where 6 <= it <= 60, "Enter a whole number from 6 to 60."
pub type ThreadsPerStitch = Int where 1 <= it <= 2
pub type Strands = Int where 1 <= it <= 6
pub type BackstitchStrands = Int where 1 <= it <= 3
pub type SparePercent = Int where 0 <= it <= 100, "Enter a whole number from 0 to 100."

pub table Cloth | title: Str | color: Color {
  white         | "White"    | colors.rgb(0xfd, 0xfc, 0xfa)
  ivory         | "Ivory"    | colors.rgb(0xf7, 0xf0, 0xdf)
  flax          | "Flax"     | colors.rgb(0xd9, 0xc9, 0xab)
  blush         | "Blush"    | colors.rgb(0xf4, 0xdc, 0xd8)
  sky           | "Sky"      | colors.rgb(0xd3, 0xe3, 0xec)
  sage          | "Sage"     | colors.rgb(0xcc, 0xd6, 0xbf)
  navy          | "Navy"     | colors.rgb(0x22, 0x2d, 0x4a)
  black         | "Black"    | colors.rgb(0x24, 0x22, 0x24)
}

pub data Fabric {
  cloth: Cloth = :ivory,
  threads_per_inch: ThreadsPerInch = 14,
  threads_per_stitch: ThreadsPerStitch = 1,  // Aida is stitched over one, and linen over two.
  strands: Strands = 2,
  backstitch_strands: BackstitchStrands = 1,
  hop_limit: HopLimit = 4,
  spare_percent: SparePercent = 15,
}

pub const millimeters_per_inch = 25.4

// The bare cloth to leave on each side, for the hoop and the frame.
pub const margin_inches = 3

pub fn Fabric.inches(self, squares: F64) -> F64 {
  squares * F64(@threads_per_stitch) / F64(@threads_per_inch)
}

pub fn Fabric.millimeters(self, squares: F64) -> F64 { @inches(squares) * millimeters_per_inch }

// The size of a grid on this fabric, with `margin` inches round it.
pub fn Fabric.size_text(self, width: Int, height: Int, margin: Int = 0) -> Text {
  across = @inches(F64(width)) + F64(2 * margin)
  down = @inches(F64(height)) + F64(2 * margin)
  "{across.to_fixed(1)} × {down.to_fixed(1)} in ({centimeters(across)} × {centimeters(down)} cm)"
}

fn centimeters(inches: F64) -> Text { (inches * millimeters_per_inch / 10.0).to_fixed(1) }

expect Fabric {}.size_text(70, 28) == "5.0 × 2.0 in (12.7 × 5.1 cm)"

expect Fabric { threads_per_inch: 32, threads_per_stitch: 2 }.size_text(64, 16, margin: 3)
  == "10.0 × 7.0 in (25.4 × 17.8 cm)"
