import math { pi, tau }
import ./grid { Segment }
import ./helpers { fenced, without_ants }
import ./shapes { around, at, through }

type Corners = List<Spot> where 2 <= it.size <= 6

// Adds up the angles that the ring's sides take up, as they're seen from the spot.
fn turns_by_angle(sides: [Segment], spot: Spot) -> F64 {
  angle = sides.sum(
    side => (spot.bearing_to(side.to) - spot.bearing_to(side.from) + pi).floor_mod(tau) - pi
  )
  (angle / tau).round()
}

test "a drag that comes back near its start shelters what it rings, before and after a rewind" (
  corners: Corners,
) {
  (ring, sheet) = fenced([at(100, 100), at(500, 120)] + corners + [at(100, 130)])
  expect ring.start == at(100, 100) and ring.end() == at(100, 100)
  rewound = without_ants([ring])
  expect sheet.fences == rewound.fences and sheet.is_sheltered == rewound.is_sheltered

  // A fence keeps to the lines between cells, so it may be a few pixels from the drag.
  (sides, nest) = (ring.segments(), sheet.colony.nest.cell().center())
  if sides.any(side => side.distance_to(nest) < 3.0) { return }
  turns_at_nest = turns_by_angle(sides, nest)
  for index in 0..cell_count by 7 {
    spot = Cell.at_index(index).center()
    if sides.any(side => side.distance_to(spot) < 3.0) { continue }
    if turns_by_angle(sides, spot) != turns_at_nest { expect sheet.is_sheltered[index] }
  }
}

type Degrees = Int where 0 <= it < 360
type Miss = Int where 0 <= it <= 34
type Reach = Int where 0 <= it <= 200
type Stride = Int where 1 <= it <= 500

// Spots along the corners, no more than this many pixels apart.
fn walk(corners: [Spot], stride: F64) -> List<Spot> {
  var spots: List<Spot> = [corners[0]]
  for side in through(:fence, corners).segments() {
    (x, y) = side.from.pixels()
    length = side.from.distance_to(side.to)
    steps = (length / stride).ceil().to_int() else panic("too many steps")
    for step in 1..=steps {
      spots.push(around(x, y, side.from.bearing_to(side.to), length * F64(step) / F64(steps)))
    }
  }

  spots
}

// The ring that the doodler meant, found by walking the whole drag in small steps. It's none if the
// drag never came back, or came back about as near in two places.
fn ring_meant(corners: [Spot]) -> List<Spot>? {
  (start, spots) = (corners[0], walk(corners, 0.5))
  left_at = try spots.find_where(spot => spot.distance_to(start) > 54.0)
  if corners[corners.size - 1].distance_to(start) < 36.0 { return spots + [start] }

  later = List.filled_by(spots.size - left_at, step => left_at + step)
  nearest = try later.min_by(index => spots[index].distance_to(start))
  gap = spots[nearest].distance_to(start)
  has_rival = later.any(index => {
    (index - nearest).abs() > 30 and spots[index].distance_to(start) < gap + 0.3
  })

  if gap < 35.5 and not has_rival { spots[..nearest + 1] + [start] } else { none }
}

test "a drag that passes its start shelters what it rings, at any angle and any speed" (
  start: Spot,
  corners: Corners,
  degrees: Degrees,
  miss: Miss,
  before: Reach,
  after: Reach,
  stride: Stride,
) {
  set_time_limit(3m)
  angle = tau * F64(degrees) / 360.0
  (x, y) = around(start.pixels().0, start.pixels().1, angle, F64(miss)).pixels()
  pass = [around(x, y, angle + pi / 2.0, F64(before)), around(x, y, angle - pi / 2.0, F64(after))]
  drag = [start] + corners + pass
  ring = through(:fence, ring_meant(drag) else return).segments()

  (mark, sheet) = fenced(walk(drag, F64(stride)))
  rewound = without_ants([mark])
  expect sheet.fences == rewound.fences and sheet.is_sheltered == rewound.is_sheltered

  // A join ends on a fence that keeps to the lines between cells, so it may be a few pixels out.
  nest = sheet.colony.nest.cell().center()
  if ring.any(side => side.distance_to(nest) < 6.0) { return }
  turns_at_nest = turns_by_angle(ring, nest)
  for index in 0..cell_count by 397 {
    spot = Cell.at_index(index).center()
    if sheet.is_sheltered[index] or ring.any(side => side.distance_to(spot) < 6.0) { continue }
    expect turns_by_angle(ring, spot) == turns_at_nest
  }
}
