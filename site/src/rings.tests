import math { pi, tau }
import ./grid { Segment }
import ./helpers { at }
import ./sketch { Sketch }

type Corners = List<Spot> where 2 <= it.size <= 6

// Adds up the angles that the ring's sides take up, as they're seen from the spot.
fn turns_by_angle(sides: [Segment], spot: Spot) -> F64 {
  angle = sides.sum(
    side => (spot.bearing_to(side.to) - spot.bearing_to(side.from) + pi).floor_mod(tau) - pi
  )
  (angle / tau).round()
}

test "a drag that comes back near its start shelters what it rings, before and after a rewind" (
  corners: Corners,
) {
  blank = Sketch { nest: at(360, 640) }
  var sheet = Sheet(blank, 1, ants: 0), ring = Mark { tool: :fence, start: at(100, 100) }
  for spot in [at(500, 120)] + corners + [at(100, 130)] {
    if ring.extend(spot) is some(segment) { sheet.apply(:fence, segment) }
  }

  sheet.apply(:fence, ring.close_ring() else panic("the ring should close"))
  sheet.find_shelter()
  rewound = Sheet(Sketch { ..blank, marks: [ring] }, 1, ants: 0)
  expect sheet.fences == rewound.fences and sheet.is_sheltered == rewound.is_sheltered

  // A fence keeps to the lines between cells, so it may be a few pixels from the drag.
  sides = ring.segments()
  if sides.any(side => side.distance_to(blank.nest.cell().center()) < 3.0) { return }
  turns_at_nest = turns_by_angle(sides, blank.nest.cell().center())
  for index in 0..cell_count by 7 {
    spot = Cell.at_index(index).center()
    if sides.any(side => side.distance_to(spot) < 3.0) { continue }
    if turns_by_angle(sides, spot) != turns_at_nest { expect sheet.is_sheltered[index] }
  }
}
