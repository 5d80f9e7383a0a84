import ./drag { Drag }
import ./grid { Segment, Spot }
import ./sheet { Sheet }
import ./sketch { Mark, Sketch, Tool }

pub fn at(x: Int, y: Int) -> Spot { Spot.from_pixels(F64(x), F64(y)) }

pub fn line(from_x: Int, from_y: Int, to_x: Int, to_y: Int) -> Segment {
  Segment { from: at(from_x, from_y), to: at(to_x, to_y) }
}

pub fn mark(tool: Tool, corners: [(Int, Int)]) -> Mark {
  spots = corners.map(((x, y)) => at(x, y))
  Mark { tool, start: spots[0], points: spots[1..] }
}

pub fn run(edit sheet: Sheet, seconds: Int) {
  for _ in 0..seconds * 60 { sheet.tick() }
}

// The crumbs on the ground, in jaws, in the nest and dropped.
pub fn counts(sheet: Sheet) -> List<Int> {
  [sheet.colony.on_ground(), sheet.colony.in_jaws(), sheet.colony.in_nest, sheet.colony.dropped]
}

pub fn without_ants(marks: [Mark]) -> Sheet {
  Sheet(Sketch { ..Sketch.blank(), marks }, 1, ants: 0)
}

pub fn scent_near(sheet: Sheet, x: Int, y: Int, radius: F64 = 20.0) -> F64 {
  var strongest = 0.0
  for cell in line(x, y, x, y).cells_within(radius) {
    strongest = max(strongest, sheet.scent.at(cell))
  }

  strongest
}

// Makes a whole mark, as the page does.
pub fn make(edit sheet: Sheet, made: Mark) {
  for segment in made.segments() { sheet.apply(made.tool, segment) }
  sheet.find_shelter()
}

// Drags a fence through the spots of a blank sheet, and lifts it.
pub fn fenced(spots: [Spot]) -> (Mark, Sheet) {
  var drag = Drag(:fence, spots[0]), sheet = without_ants([])
  for spot in spots[1..] {
    if drag.extend(spot) is some(segment) { sheet.apply(:fence, segment) }
  }

  finished = drag.finish()
  for segment in finished.added { sheet.apply(:fence, segment) }
  sheet.find_shelter()
  (finished.mark, sheet)
}
