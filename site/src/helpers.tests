import ./grid { Segment, Spot }
import ./sheet { Sheet }
import ./sketch { Mark, Tool }

pub fn at(x: Int, y: Int) -> Spot { Spot.from_pixels(F64(x), F64(y)) }

pub fn line(from_x: Int, from_y: Int, to_x: Int, to_y: Int) -> Segment {
  Segment { from: at(from_x, from_y), to: at(to_x, to_y) }
}

pub fn mark(tool: Tool, corners: [(Int, Int)]) -> Mark {
  spots = corners.map(((x, y)) => at(x, y))
  Mark { tool, start: spots[0], points: spots[1..] }
}

pub fn run(edit sheet: Sheet, seconds: Int) {
  for _ in 0..seconds * 60 { sheet.tick() }
}
