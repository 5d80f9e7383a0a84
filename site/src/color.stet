// Each part is from 0 to 255.
pub data Color { red: F64, green: F64, blue: F64 }

pub fn rgb(red: u8, green: u8, blue: u8) -> Color {
  Color { red: F64(red), green: F64(green), blue: F64(blue) }
}

// An amount of 0 or less leaves this color, and one of 1 or more gives the other.
pub fn Color.toward(self, other: Color, amount: F64) -> Color {
  if amount <= 0.0 { return self }

  share = min(amount, 1.0)
  Color {
    red: @red + (other.red - @red) * share,
    green: @green + (other.green - @green) * share,
    blue: @blue + (other.blue - @blue) * share,
  }
}

// The bytes that a canvas takes for `count` opaque pixels, which is four for each.
pub fn to_pixels(count: Size, color_at: fn(Int) -> Color) -> List<u8> {
  var pixels = List.filled(4 * count, u8(255))
  for index in 0..count {
    color = color_at(index)
    pixels[4 * index] = u8(color.red.to_int_clamped(0, 255))
    pixels[4 * index + 1] = u8(color.green.to_int_clamped(0, 255))
    pixels[4 * index + 2] = u8(color.blue.to_int_clamped(0, 255))
  }

  pixels
}
