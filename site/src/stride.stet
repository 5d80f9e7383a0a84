// A short move in a straight line, which is how both legs and feelers get anywhere.
import ./fences { Fences, strides_keep_their_side }
import ./grid { Grains, Spot, grains_per_cell }

type Offset = Int where -grains_per_cell <= it <= grains_per_cell

pub type Stride { across: Offset, down: Offset }

pub fn Stride.toward(direction: F64, grains: F64) -> Stride {
  Stride { across: to_offset(direction.cos() * grains), down: to_offset(direction.sin() * grains) }
}

fn to_offset(grains: F64) -> Offset {
  grains.round().to_int_clamped(-grains_per_cell, grains_per_cell)
}

// Where the stride ends, or none if a fence or the edge of the paper is in its way.
pub fn Stride.take_from(self, from: Spot, fences: Fences) -> Spot? {
  claim if result is some(end) { fences.allows(from.cell(), end.cell()) }
  claim if result is some(end) { not fences.separates(from.cell(), end.cell()) }

  // Nothing stops it but the edge, or a fence between the cells at its own two ends.
  claim every end: Spot {
    is_end = end.x == from.x + @across and end.y == from.y + @down
    if is_end and fences.allows(from.cell(), end.cell()) { result == end }
  }

  to = Spot { x: try Grains.of(from.x + @across), y: try Grains.of(from.y + @down) }
  proof strides_keep_their_side(fences, from.cell(), to.cell())
  if fences.allows(from.cell(), to.cell()) { to } else { none }
}
