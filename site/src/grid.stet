// The paper is a square of cells. Places on it are whole numbers, so that the rules about fences
// are exact.
import json { Json }

pub const cells_across = 180
pub const cell_count = cells_across * cells_across
pub const pixels_per_cell = 4
pub const pixels_across = cells_across * pixels_per_cell

// A grain is the smallest distance, and is fine enough for an ant to walk at any angle.
pub const grains_per_pixel = 16
pub const grains_per_cell = grains_per_pixel * pixels_per_cell
pub const grains_across = grains_per_cell * cells_across

// The columns and rows from a cell to each one that shares a side with it.
pub const sideways = [(1, 0), (-1, 0), (0, 1), (0, -1)]

pub type Lane = Int where 0 <= it < cells_across
pub type Grains = Int where 0 <= it < grains_across

pub data Cell { column: Lane, row: Lane }
pub data Spot { x: Grains, y: Grains }
Spot is Json

// The cell's position in a list that has one item for each cell, row by row.
pub fn Cell.index(self) -> Int { @row * cells_across + @column }

// A patch of paper has a Bool for each cell, and so can be of any shape.
pub spec fn Cell.is_in(self, patch: [Bool]) -> Bool { patch.get(@index()) == true }

pub fn Cell.at_index(index: Int) -> Cell {
  Cell { column: index % cells_across, row: index / cells_across }
}

pub fn Cell.center(self) -> Spot {
  half = grains_per_cell / 2
  Spot { x: @column * grains_per_cell + half, y: @row * grains_per_cell + half }
}

// Whether the two cells share a side.
pub spec fn Cell.is_beside(self, other: Cell) -> Bool {
  (@column - other.column).abs() + (@row - other.row).abs() == 1
}

// This is none past the edge of the paper.
pub fn Cell.shifted(self, columns: Int, rows: Int) -> Cell? {
  Cell { column: try Lane.of(@column + columns), row: try Lane.of(@row + rows) }
}

// Whether the patch's border runs along a side of the cell, which may be inside it or outside.
pub fn Cell.is_at_border_of(self, patch: [Bool]) -> Bool {
  sideways.any(((columns, rows)) => {
    @shifted(columns, rows) is some(next) and patch[next.index()] != patch[@index()]
  })
}

// The nearest spot that's on the paper.
pub fn Spot.from_pixels(x: F64, y: F64) -> Spot { Spot { x: to_grains(x), y: to_grains(y) } }

fn to_grains(pixels: F64) -> Grains {
  (pixels * F64(grains_per_pixel)).round().to_int_clamped(0, grains_across - 1)
}

pub fn Spot.pixels(self) -> (F64, F64) {
  (F64(@x) / F64(grains_per_pixel), F64(@y) / F64(grains_per_pixel))
}

pub fn percent_of_paper(pixels: F64) -> F64 { 100.0 * pixels / F64(pixels_across) }

pub fn Spot.cell(self) -> Cell {
  Cell { column: @x / grains_per_cell, row: @y / grains_per_cell }
}

// In pixels.
pub fn Spot.distance_to(self, other: Spot) -> F64 {
  (across, down) = (other.x - @x, other.y - @y)
  F64(across * across + down * down).sqrt() / F64(grains_per_pixel)
}

// In radians, clockwise from the east.
pub fn Spot.bearing_to(self, other: Spot) -> F64 { F64(other.y - @y).atan2(F64(other.x - @x)) }

// One straight piece of a line that was drawn.
pub data Segment { from: Spot, to: Spot }

// The grains across and down to the spot, from the nearest point of the segment.
fn Segment.offset_to(self, spot: Spot) -> (F64, F64) {
  (across, down) = (F64(@to.x - @from.x), F64(@to.y - @from.y))
  (x, y) = (F64(spot.x - @from.x), F64(spot.y - @from.y))
  along = ((x * across + y * down) / max(across * across + down * down, 1.0)).clamp(0.0, 1.0)
  (x - along * across, y - along * down)
}

// How many pixels the spot is from the nearest point of the segment.
pub fn Segment.distance_to(self, spot: Spot) -> F64 {
  (across, down) = @offset_to(spot)
  across.hypot(down) / F64(grains_per_pixel)
}

pub fn Segment.nearest_to(self, spot: Spot) -> Spot {
  (across, down) = @offset_to(spot)
  (x, y) = spot.pixels()
  Spot.from_pixels(x - across / F64(grains_per_pixel), y - down / F64(grains_per_pixel))
}

// The cells whose centers are less than `radius` pixels from the segment.
pub fn Segment.cells_within(self, radius: F64) -> List<Cell> {
  claim every cell in result { @distance_to(cell.center()) < radius }

  (from_x, from_y) = @from.pixels()
  (to_x, to_y) = @to.pixels()
  first = Spot.from_pixels(min(from_x, to_x) - radius, min(from_y, to_y) - radius).cell()
  last = Spot.from_pixels(max(from_x, to_x) + radius, max(from_y, to_y) + radius).cell()

  var cells = List<Cell>()
  for row in first.row..=last.row {
    for column in first.column..=last.column {
      cell = Cell { column, row }
      if @distance_to(cell.center()) < radius { cells.push(cell) }
    }
  }

  cells
}
