// Something that's spread thinly over the paper, such as scent or footprints.
import ./grid { Cell, Segment, cell_count }

pub const brush_radius = 9.0

// Anything fainter is dropped, so that what fades is at last really gone.
const faintest = 0.004

pub type Share = F64 where 0.0 <= it <= 1.0

pub type Layer { pub readonly levels: List<F64> }
  claim @levels.size == cell_count
  claim every level in @levels { 0.0 <= level <= 1.0 }

pub fn Layer.new() -> Layer { Layer { levels: List.filled(cell_count, 0.0) } }

pub fn Layer.at(self, cell: Cell) -> F64 { @levels[cell.index()] }

pub spec fn Layer.differs_only_near(self, segment: Segment, radius: F64, earlier: Layer) -> Bool {
  every cell: Cell {
    segment.distance_to(cell.center()) < radius or identical(@at(cell), earlier.at(cell))
  }
}

// The more that a cell already holds, the less it takes up.
pub fn Layer.add(edit self, cell: Cell, amount: Share) {
  level = @at(cell)
  @levels[cell.index()] = min(level + amount * (1.0 - level), 1.0)
}

// Paints a line that has `strength` along its middle and is soft at its edges. Going over a line
// twice doesn't make it stronger, so it doesn't matter how fast the hand moved.
pub fn Layer.paint(edit self, segment: Segment, strength: Share) {
  claim @differs_only_near(segment, brush_radius, old self)

  for cell in segment.cells_within(brush_radius) {
    level = strength * (1.0 - segment.distance_to(cell.center()) / brush_radius)
    if level > @at(cell) { @levels[cell.index()] = min(level, strength) }
  }
}

pub fn Layer.wipe(edit self, cell: Cell) { @levels[cell.index()] = 0.0 }

// Leaves `share` of each level, apart from those of the sheltered cells.
pub fn Layer.fade(edit self, share: Share, is_sheltered: [Bool]) {
  claim every index in 0..cell_count { @levels[index] <= old @levels[index] }
  claim every index in 0..cell_count {
    if is_sheltered.get(index) == true { identical(@levels[index], old @levels[index]) }
  }

  for index in 0..cell_count {
    level = @levels[index] * share
    if level > 0.0 and not is_sheltered[index] {
      @levels[index] = if level < faintest { 0.0 } else { level }
    }
  }
}
