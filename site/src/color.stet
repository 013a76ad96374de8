// Colors, with each channel from 0 to 255.

pub data Color { red: F64, green: F64, blue: F64 }

// As in CSS, so `Color.hex(0xff0000)` is red.
pub fn Color.hex(code: Int) -> Color {
  Color { red: F64(code / 0x10000), green: F64(code / 0x100 % 0x100), blue: F64(code % 0x100) }
}

// A share of 0 gives this color, and 1 gives the other.
pub fn Color.mixed(self, other: Color, share: F64) -> Color {
  Color {
    red: @red + (other.red - @red) * share,
    green: @green + (other.green - @green) * share,
    blue: @blue + (other.blue - @blue) * share,
  }
}

// How unlike two colors look, from 0 for the same to 1 for black and white. The eye notices green
// most, and blue least.
pub fn Color.contrast(self, other: Color) -> F64 {
  claim if identical(self, other) { not (result > 0.0) }

  (red, green, blue) = (@red - other.red, @green - other.green, @blue - other.blue)
  (0.3 * red * red + 0.55 * green * green + 0.15 * blue * blue).sqrt() / 255.0
}

pub fn Color.css(self) -> Text { "rgb({@red.round()} {@green.round()} {@blue.round()})" }

test "colors mix, and contrast runs from 0 to 1" {
  (black, white) = (Color.hex(0x000000), Color.hex(0xffffff))
  expect Color.hex(0x204060).mixed(black, 0.25) == Color.hex(0x183048)
  expect white.contrast(white) == 0.0 and white.contrast(black).is_near(1.0, 0.000001)
}
