import ./helpers { line }
import ./shapes { at }

fn ring(corners: [Spot]) -> Fences {
  var fences = Fences()
  for index, from in corners {
    fences.build(Segment { from, to: corners[(index + 1) % corners.size] })
  }

  fences
}

fn count_cut_off(fences: Fences) -> Int { fences.cut_off_from(at(0, 0).cell()).count(it => it) }

test "a fence stops a stride across it, and not one along it" {
  var fences = Fences()
  fences.build(line(40, 20, 40, 60))
  expect not fences.allows(at(39, 30).cell(), at(40, 30).cell())
  expect not fences.allows(at(40, 30).cell(), at(39, 30).cell())
  expect fences.allows(at(39, 30).cell(), at(39, 34).cell())
}

test "a stride can pass the end of a fence, but can't clip it" {
  var fences = Fences()
  fences.build(line(40, 20, 40, 60))
  expect fences.allows(at(39, 61).cell(), at(40, 61).cell())
  expect not fences.allows(at(39, 61).cell(), at(40, 59).cell())
}

test "a ring cuts off what's inside it, until it has a gap" {
  var fences = ring([at(40, 40), at(80, 40), at(80, 60), at(40, 60)])
  expect count_cut_off(fences) == 10 * 5
  expect fences.stakes().size == 30

  fences.clear_around(each(at(41, 50), at(79, 50), at(60, 41), at(60, 59)).cell())
  expect count_cut_off(fences) == 0
  expect fences.stakes().size == 29
}

test "a fence from edge to edge leaves no way round" {
  var fences = Fences()
  fences.build(line(680, -10, 680, 900))
  expect count_cut_off(fences) == 10 * 180
}

test "a fence stays close to the line that was drawn" (segment: Segment) {
  var fences = Fences()
  fences.build(segment)
  expect fences.stakes().all(stake => segment.distance_to(stake) < 5.0)
}

test "a ring with slanting sides has no gaps" (top: u8, right: u8, bottom: u8, left: u8) {
  fences = ring([
    at(300 + Int(left) / 2, 280 - Int(top)),
    at(440 + Int(right), 360),
    at(360, 440 + Int(bottom)),
    at(280 - Int(left), 300 + Int(top) / 2),
  ])
  expect fences.cut_off_from(at(360, 360).cell())[0]
}

test "a stake is shown at each side of a cell that can't be crossed, and at no other" (
  segment: Segment,
) {
  var fences = Fences(), blocked = List<Spot>()
  fences.build(segment)
  for index in 0..cell_count {
    cell = Cell.at_index(index)
    for (columns, rows) in [(0, -1), (-1, 0)] {
      next = cell.shifted(columns, rows) else continue
      if fences.allows(cell, next) { continue }
      blocked.push(at(4 * cell.column + 2 + 2 * columns, 4 * cell.row + 2 + 2 * rows))
    }
  }

  // A rail along the paper's edge has no cell beyond it.
  edge = at(720, 720)
  expect fences.stakes().filter(stake => 0 < stake.x < edge.x and 0 < stake.y < edge.y) == blocked
}
