// The drawing as it stood at one moment, and how much of it the colony had changed.
import ./grid { Cell, Spot, cell_count }
import ./layer { Layer }
import ./sheet { Sheet }

// Scent that's fainter than this no longer counts as a line.
const faintest_line = 0.05

// A line's edge is where its scent falls to this share of what's at its middle, though
// scent that's as strong as `bold_line` is always inside it.
const edge_share = 0.6
const bold_line = 0.17

pub data Portrait {
  seconds: Int,
  nest: Spot,
  drawn: Layer,
  scent: Layer,
  stakes: List<Spot>,
  crackers: List<Spot>,
}

// `kept` is the percentage of the doodler's lines that still have a line on or beside them, and
// `added` is the percentage of the present lines that lie where the doodler drew nothing.
pub data Revision { kept: Int, added: Int }

pub fn Portrait.of_colony(sheet: Sheet) -> Portrait {
  Portrait {
    seconds: sheet.seconds(),
    nest: sheet.colony.nest,
    drawn: sheet.drawn,
    scent: sheet.scent,
    stakes: sheet.fences.stakes(),
    crackers: sheet.crackers.spots(),
  }
}

pub fn Portrait.of_original(sheet: Sheet) -> Portrait {
  Portrait { ..Portrait.of_colony(sheet), seconds: 0, scent: sheet.drawn }
}

pub fn Portrait.revision(self) -> Revision {
  (drawn, present) = (cells_on_lines(@drawn), cells_on_lines(@scent))
  cut = drawn.count(cell => strongest_around(@scent, cell) < faintest_line)
  added = present.count(cell => @drawn.at(cell) == 0.0)
  Revision {
    kept: 100 - rounded_percent(cut, drawn.size),
    added: rounded_percent(added, present.size),
  }
}

fn rounded_percent(part: Int, whole: Int) -> Int {
  if whole == 0 { 0 } else { (100 * part + whole / 2) / whole }
}

// For one cell, a number that's 1 at the edge of a line, more inside it and less outside. Judging
// a cell against its neighbors keeps a weak line from breaking up.
pub fn line_depth(layer: Layer, index: Int) -> F64 {
  level = layer.levels[index]
  if level == 0.0 { return 0.0 }

  edge = edge_share * strongest_around(layer, Cell.at_index(index))
  level / edge.clamp(faintest_line, bold_line)
}

pub fn line_depths(layer: Layer) -> List<F64> {
  List.filled_by(cell_count, index => line_depth(layer, index))
}

fn cells_on_lines(layer: Layer) -> List<Cell> {
  var cells = List<Cell>()
  for index, depth in line_depths(layer) {
    if depth >= 1.0 { cells.push(Cell.at_index(index)) }
  }

  cells
}

fn strongest_around(layer: Layer, cell: Cell) -> F64 {
  var strongest = 0.0
  for rows in -1..=1 {
    for columns in -1..=1 {
      if cell.shifted(columns, rows) is some(near) { strongest = max(strongest, layer.at(near)) }
    }
  }

  strongest
}
