import ./grid { Segment, Spot }

pub fn at(x: Int, y: Int) -> Spot { Spot.from_pixels(F64(x), F64(y)) }

pub fn line(from_x: Int, from_y: Int, to_x: Int, to_y: Int) -> Segment {
  Segment { from: at(from_x, from_y), to: at(to_x, to_y) }
}
