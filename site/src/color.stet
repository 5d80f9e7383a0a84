// Each part is from 0 to 255.
pub data Color { red: F64, green: F64, blue: F64 }

pub fn rgb(red: u8, green: u8, blue: u8) -> Color {
  Color { red: F64(red), green: F64(green), blue: F64(blue) }
}

// An amount of 0 or less leaves this color, and one of 1 or more gives the other.
pub fn Color.toward(self, other: Color, amount: F64) -> Color {
  if amount <= 0.0 { return self }

  share = min(amount, 1.0)
  Color {
    red: @red + (other.red - @red) * share,
    green: @green + (other.green - @green) * share,
    blue: @blue + (other.blue - @blue) * share,
  }
}

// Adds the four bytes that a canvas takes for a pixel.
pub fn Color.add_to(self, edit pixels: List<u8>) {
  pixels.push(u8(@red.to_int_clamped(0, 255)))
  pixels.push(u8(@green.to_int_clamped(0, 255)))
  pixels.push(u8(@blue.to_int_clamped(0, 255)))
  pixels.push(255)
}
