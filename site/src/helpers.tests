// What the tests share, apart from steps on the page. Positions are in the paper's pixels.
import ./colony { Colony }
import ./drag { Drag }
import ./grid { Segment, Spot }
import ./shapes { at, through }
import ./sheet { Sheet }
import ./sketch { Mark, Sketch, Tool }

pub fn line(from_x: Int, from_y: Int, to_x: Int, to_y: Int) -> Segment {
  Segment { from: at(from_x, from_y), to: at(to_x, to_y) }
}

pub fn mark(tool: Tool, corners: [(Int, Int)]) -> Mark {
  through(tool, corners.map(((x, y)) => at(x, y)))
}

pub fn run(edit sheet: Sheet, seconds: Int) {
  for _ in 0..seconds * 60 { sheet.tick() }
}

// Where the crumbs are, in a colony or on the page's ledger.
pub data Counts { on_ground: Int = 0, in_jaws: Int = 0, in_nest: Int = 0, dropped: Int = 0 }

pub fn Counts.add_up(self) -> Bool { @on_ground + @in_jaws + @in_nest == @dropped }

pub fn all_on_ground(dropped: Int) -> Counts { Counts { on_ground: dropped, dropped } }

pub fn counts(colony: Colony) -> Counts {
  Counts {
    on_ground: colony.on_ground(),
    in_jaws: colony.in_jaws(),
    in_nest: colony.in_nest,
    dropped: colony.dropped,
  }
}

pub fn without_ants(marks: [Mark]) -> Sheet {
  Sheet(Sketch { ..Sketch.blank(), marks }, 1, ants: 0)
}

pub fn scent_near(sheet: Sheet, x: Int, y: Int, radius: F64 = 20.0) -> F64 {
  var strongest = 0.0
  for cell in line(x, y, x, y).cells_within(radius) {
    strongest = max(strongest, sheet.scent.at(cell))
  }

  strongest
}

// Makes a whole mark, as the page does.
pub fn make(edit sheet: Sheet, made: Mark) {
  for segment in made.segments() { sheet.apply(made.tool, segment) }
  sheet.find_shelter()
}

// Drags a fence through the spots of a blank sheet, and lifts it.
pub fn fenced(spots: [Spot]) -> (Mark, Sheet) {
  var drag = Drag(:fence, spots[0]), sheet = without_ants([])
  for spot in spots[1..] {
    if drag.extend(spot) is some(segment) { sheet.apply(:fence, segment) }
  }

  finished = drag.finish()
  for segment in finished.added { sheet.apply(:fence, segment) }
  sheet.find_shelter()
  (finished.mark, sheet)
}
