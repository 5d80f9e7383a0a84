// Colors a portrait as an editor would mark it up: black for what was kept, red for what the ants
// added, and pale blue for what they let fade.
import ./color { rgb, to_pixels }
import ./grid { cells_across }
import ./portrait { Portrait, line_depths }

pub const portrait_size = 420

const paper = rgb(255, 251, 242)
const kept_ink = rgb(42, 23, 14)
const added_ink = rgb(214, 58, 32)
const cut_ink = rgb(184, 211, 232)

pub fn ink(portrait: Portrait) -> List<u8> {
  (drawn, present) = (line_depths(portrait.drawn), line_depths(portrait.scent))
  to_pixels(portrait_size * portrait_size, index => {
    (x, y) = (to_cells(index % portrait_size), to_cells(index / portrait_size))
    pencilled = paper.toward(cut_ink, coverage(blend(drawn, x, y)))
    inked = coverage(blend(present, x, y))
    if inked == 0.0 { return pencilled }

    color = added_ink.toward(kept_ink, 12.0 * blend(portrait.drawn.levels, x, y))
    boldness = min(0.4 + 2.6 * blend(portrait.scent.levels, x, y), 1.0)
    pencilled.toward(color, inked * boldness)
  })
}

// This ramp is about a pixel wide, which makes a line's edge crisp and not jagged.
fn coverage(depth: F64) -> F64 { (3.0 * (depth - 0.85)).clamp(0.0, 1.0) }

// How many cells a pixel's center is from the center of the first cell.
fn to_cells(pixel: Int) -> F64 {
  cells = (F64(pixel) + 0.5) * F64(cells_across) / F64(portrait_size) - 0.5
  cells.clamp(0.0, F64(cells_across - 1))
}

// Mixes the values of the four cells around a point.
fn blend(values: [F64], x: F64, y: F64) -> F64 {
  (column, row) = (x.to_int_clamped(0, cells_across - 2), y.to_int_clamped(0, cells_across - 2))
  (above, below) = (row * cells_across + column, (row + 1) * cells_across + column)
  upper = values[above] + (values[above + 1] - values[above]) * (x - F64(column))
  lower = values[below] + (values[below + 1] - values[below]) * (x - F64(column))
  upper + (lower - upper) * (y - F64(row))
}
