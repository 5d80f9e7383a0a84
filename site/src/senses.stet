// All that an ant can know of the world: three sniffs just ahead of it, and which way home lies.
import ./fences { Fences }
import ./grid { Cell, Spot, grains_per_cell }
import ./layer { Layer }
import ./stride { Stride }

// In radians, to each side of straight ahead.
const feeler_angle = 0.55

pub data Senses {
  left: F64,
  ahead: F64,
  right: F64,
  // How far the ant would have to turn clockwise to face the nest.
  home: F64,
}

pub fn Senses.total(self) -> F64 { @left + @ahead + @right }

pub fn sense(spot: Spot, heading: F64, nest: Spot, scent: Layer, fences: Fences) -> Senses {
  Senses {
    left: sniff(spot, heading - feeler_angle, scent, fences),
    ahead: sniff(spot, heading, scent, fences),
    right: sniff(spot, heading + feeler_angle, scent, fences),
    home: spot.bearing_to(nest) - heading,
  }
}

fn sniff(spot: Spot, direction: F64, scent: Layer, fences: Fences) -> F64 {
  tip = feeler_tip(spot, direction, fences) else return 0.0
  scent.at(tip.cell())
}

// A feeler is three cells long. It can't reach through a fence, or over the edge of the paper.
fn feeler_tip(spot: Spot, direction: F64, fences: Fences) -> Spot? {
  claim if result is some(tip) { could_smell(spot, tip.cell(), fences) }

  joint = Stride.toward(direction, F64(grains_per_cell))
  first = try joint.take_from(spot, fences)
  second = try joint.take_from(first, fences)
  joint.take_from(second, fences)
}

pub spec fn could_smell(spot: Spot, cell: Cell, fences: Fences) -> Bool {
  (cell.column - spot.cell().column).abs() <= 3
    and (cell.row - spot.cell().row).abs() <= 3
    and not fences.separates(spot.cell(), cell)
}

// Whatever the scent is like further off, or beyond the fence of a pen, the ant senses the same.
pub proof fn senses_are_local(
  spot: Spot,
  heading: F64,
  nest: Spot,
  fences: Fences,
  scent: Layer,
  other: Layer,
) {
  require every cell: Cell {
    if could_smell(spot, cell, fences) { identical(scent.at(cell), other.at(cell)) }
  }

  claim identical(
    sense(spot, heading, nest, scent, fences),
    sense(spot, heading, nest, other, fences),
  )
}
