import ./grid { Cell }
import ./helpers { fenced, line, mark, without_ants }
import ./shapes { at, through }
import ./sheet { Sheet }

test "a drag with crumbs leaves a pile every sixty pixels" {
  var drag = Drag(:crumbs, at(0, 9))
  for x in 0..150 { _ = drag.extend(at(x, 9)) }
  expect drag.mark.segments() == [line(0, 9, 0, 9), line(0, 9, 60, 9), line(60, 9, 120, 9)]
}

// What's added to a drag from the paper's corner, when it's lifted.
fn added_to(tool: Tool, points: [Spot]) -> List<Segment> {
  var drag = Drag(tool, at(0, 0))
  for point in points { _ = drag.extend(point) }

  drag.finish().added
}

test "only a fence that comes back toward its start is closed into a ring" {
  expect added_to(:fence, [at(90, 0), at(90, 90), at(0, 30)]) == [line(0, 30, 0, 0)]
  expect added_to(:scent, [at(90, 0), at(90, 90), at(0, 30)]) == []
  expect added_to(:fence, [at(90, 0), at(90, 90), at(0, 40)]) == []
  expect added_to(:fence, [at(10, 0), at(20, 0)]) == []
}

// Whether the sheltered paper is the box from the top left corner to this one, and nothing else.
fn shelters_just(sheet: Sheet, x: Int, y: Int) -> Bool {
  sheet.is_sheltered == List.filled_by(sheet.is_sheltered.size, index => {
    cell = Cell.at_index(index)
    4 * cell.column < x and 4 * cell.row < y
  })
}

test "a fence's ends are carried to the edge from 12 pixels away, and no farther" {
  expect shelters_just(fenced([at(3, 300), at(712, 300)]).1, 720, 300)
  expect shelters_just(fenced([at(12, 300), at(708, 300)]).1, 720, 300)
  expect shelters_just(fenced([at(100, 8), at(100, 100), at(8, 100)]).1, 100, 100)
  for (left, right) in [(20, 712), (13, 712), (3, 707)] {
    expect shelters_just(fenced([at(left, 300), at(right, 300)]).1, 0, 0)
  }
}

test "it's where the hand stops that's carried to the edge, however slowly it got there" {
  expect shelters_just(fenced([at(3, 300), at(706, 300), at(708, 300)]).1, 720, 300)
  expect shelters_just(fenced([at(3, 300), at(708, 300), at(707, 300)]).1, 0, 0)
}

test "an end goes to the nearest edge, or to the left or right one in a tie" {
  (end, edge) = each(
    (at(8, 8), at(0, 8)),
    (at(712, 8), at(720, 8)),
    (at(8, 712), at(0, 712)),
    (at(712, 712), at(720, 712)),
    (at(9, 8), at(9, 0)),
    (at(711, 712), at(711, 720)),
  )
  expect fenced([at(300, 300), end]).0.points == [end, edge]
  expect fenced([end, at(300, 300)]).0
    == Mark { tool: :fence, start: edge, points: [end, at(300, 300)] }
}

test "a ring beside the edge isn't carried to it, and nor is a press without a drag" {
  corners = [at(8, 300), at(100, 300), at(100, 400), at(8, 400), at(8, each(320, 300))]
  (ring, sheet) = fenced(corners)
  expect ring.start == at(8, 300) and ring.points.last() == at(8, 300)
  expect sheet.is_sheltered.count(it => it) == 23 * 25
  expect sheet.fences.stakes().all(stake => stake.x >= at(8, 0).x)
  expect fenced([at(8, 300)]).1.fences.stakes() == []
}

type Spots = List<Spot> where 1 <= it.size <= 5

test "a finished fence is built again just as it stood" (spots: Spots) {
  (mark, sheet) = fenced(spots)
  rewound = without_ants([mark])
  expect sheet.fences == rewound.fences and sheet.is_sheltered == rewound.is_sheltered
}

test "a ring that runs on is closed if it passed less than 36 pixels from its start" {
  (y, is_closed) = each((196, true), (165, true), (164, false))
  sheet = fenced([at(180, 200), at(280, 200), at(280, 400), at(80, 400), at(80, y), at(260, y)]).1
  expect if is_closed { sheet.shelters(at(180, 300)) } else { shelters_just(sheet, 0, 0) }
}

test "a ring that runs on is closed only if it had gone more than 54 pixels from its start" {
  (x, is_closed) = each((260, true), (250, false))
  sheet = fenced([at(200, 300), at(x, 300), at(x, 320), at(100, 320)]).1
  expect sheet.shelters(at(230, 310)) == is_closed
  expect sheet.is_sheltered.count(it => it) == if is_closed { 15 * 5 } else { 0 }
}

test "a fence that doubles back past its start still reaches both edges" {
  expect shelters_just(fenced([at(3, 300), at(100, 300), at(20, 300), at(712, 300)]).1, 720, 300)
}

test "a ring that runs on gains only its join, and its ends are still carried to the edge" {
  corners = [at(200, 300), at(260, 300), at(260, 320), at(100, 320)]
  expect fenced(corners).0 == Mark { tool: :fence, start: at(200, 320), points: corners }

  (start, rest) = (at(8, 300), [at(100, 300), at(100, 400), at(20, 400), at(20, 8)])
  sheet = fenced([start] + rest).1
  drag = through(:fence, [at(0, 300), start] + rest + [at(20, 0)])
  expect sheet.fences == without_ants([drag]).fences

  ring = fenced([start, at(8, 400), at(100, 400), at(100, 320), at(20, 320), at(20, 8)])
  expect ring.1.fences
    == without_ants([
      mark(:fence, [(0, 300), (8, 300), (8, 400), (100, 400), (100, 320), (20, 320), (20, 0)]),
      mark(:fence, [(8, 300), (20, 300)]),
    ]).fences
  expect without_ants([ring.0]).fences == ring.1.fences
}

test "the join goes to the nearest of several passes" {
  corners = [
    (300, 300), (400, 300), (400, 330), (200, 330), (200, 280), (400, 280), (400, 272), (200, 272),
  ]
  expect fenced(corners.map(((x, y)) => at(x, y))).0.start == at(300, 280)
}

test "a ring that ends near its start is closed from its end, even if it passed nearer" {
  rest = [at(280, 200), at(280, 400), at(80, 400), at(80, 196), at(210, 196)]
  expect fenced([at(180, 200)] + rest).0
    == Mark { tool: :fence, start: at(180, 200), points: rest + [at(180, 200)] }
}

test "it's where the hand went that makes a ring, however slowly it got there" {
  for (far, is_closed) in [(254, false), (255, true)] {
    spots = [at(200, 300), at(254, 300), at(far, 300), at(244, 320), at(100, 320)]
    expect fenced(spots).1.shelters(at(220, 310)) == is_closed
  }

  for (near, is_closed) in [(264, false), (265, true)] {
    spots = [at(200, 300), at(300, 300), at(300, 200), at(200, 264), at(200, near), at(100, 200)]
    expect (fenced(spots).0.start == at(200, 264)) == is_closed
  }
}
