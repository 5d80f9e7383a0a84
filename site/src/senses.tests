import math { pi }
import ./grid { Segment }
import ./helpers { line }
import ./shapes { at }

test "an ant that faces east smells a line to the south on its right" {
  var scent = Layer()
  scent.paint(line(0, 114, 200, 114), 1.0)
  senses = sense(at(102, 102), 0.0, at(102, 300), scent, Fences())
  expect senses.left == 0.0 and senses.ahead == 0.0 and senses.right > 0.5
  expect senses.home.is_near(pi / 2.0, 1e-9)
}

test "an ant smells nothing that's behind it or beside it" {
  heading = F64(each(0..24) * 15).to_radians()
  spot = at(102, 102)
  var scent = Layer()
  for cell in line(102, 102, 102, 102).cells_within(30.0) {
    if (spot.bearing_to(cell.center()) - heading).cos() < 0.5 { scent.add(cell, 1.0) }
  }

  senses = sense(spot, heading, at(0, 0), scent, Fences())
  expect senses.left + senses.ahead + senses.right == 0.0
  expect sense(spot, heading + pi, at(0, 0), scent, Fences()).ahead == 1.0
}

test "an ant can't smell through a fence" {
  var scent = Layer(), fences = Fences()
  scent.add(at(114, 102).cell(), 1.0)
  expect sense(at(102, 102), 0.0, at(0, 0), scent, fences).ahead == 1.0

  x = each(104, 108, 112)
  fences.build(line(x, 0, x, 200))
  expect sense(at(102, 102), 0.0, at(0, 0), scent, fences).ahead == 0.0
}

test "wherever an ant stands and faces, scent that isn't ahead of it goes unsmelled" (
  spot: Spot,
  turn: u8,
) {
  heading = 2.0 * pi * F64(turn) / 256.0
  var scent = Layer()
  for cell in Segment { from: spot, to: spot }.cells_within(30.0) {
    if (spot.bearing_to(cell.center()) - heading).cos() < 0.5 { scent.add(cell, 1.0) }
  }

  expect sense(spot, heading, at(0, 0), scent, Fences()).total() == 0.0
}
