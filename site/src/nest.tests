import ./helpers { Counts, counts, line, make, mark, run, without_ants }
import ./portrait { Portrait }
import ./shapes { at, ring_fence }
import ./sheet { Sheet }
import ./sketch { Sketch }

test "the nest needs 30 pixels of room from each edge" {
  (home, fences) = (at(360, 640), Fences())
  for spot in [at(29, 300), at(300, 29), at(691, 300), at(300, 691), Spot { x: 479, y: 4800 }] {
    expect refusal_to_move(home, spot, fences) == :no_room
  }

  for spot in [at(30, 300), at(300, 690), at(30, 30), at(690, 690)] {
    expect refusal_to_move(home, spot, fences) is none
  }
}

test "a fence stops the nest only if there's no way round it" {
  var fences = Fences()
  fences.build(line(0, 300, 716, 300))
  expect refusal_to_move(at(360, 640), at(360, 100), fences) is none

  fences.build(line(716, 300, 720, 300))
  expect refusal_to_move(at(360, 640), at(360, 299), fences) == :fenced_off
  expect refusal_to_move(at(360, 299), at(360, 640), fences) == :fenced_off
  expect refusal_to_move(at(360, 640), at(360, 300), fences) is none
  expect refusal_to_move(at(360, 640), at(360, 10), fences) == :no_room
}

fn line_to_cracker() -> Sketch {
  marks = [mark(:scent, [(360, 640), (360, 340)]), mark(:cracker, [(360, 340)])]
  Sketch { ..Sketch.blank(), marks }
}

test "the ants that are inside go with the nest and come out there, and the rest stay put" {
  var sheet = Sheet(line_to_cracker(), 1)
  run(edit sheet, 2)
  before = sheet.colony.ants
  expect 490 < before.count(ant => not ant.is_outside()) < 560

  make(edit sheet, mark(:nest, [(360, 500)]))
  for index, ant in before {
    expect sheet.colony.ants[index].spot == if ant.is_outside() { ant.spot } else { at(360, 500) }
  }

  for _ in 0..6 * 60 {
    waiting = sheet.colony.ants
    sheet.tick()
    for index, ant in sheet.colony.ants {
      if not waiting[index].is_outside() { expect ant.spot == at(360, 500) }
    }
  }

  expect sheet.colony.ants.all(ant => ant.is_outside())
}

test "a move changes no count, and later crumbs are handed in at the new place" {
  set_time_limit(5m)
  var sheet = Sheet(line_to_cracker(), each(1, 2, 3))
  run(edit sheet, 60)
  before = counts(sheet.colony)
  make(edit sheet, mark(:nest, [(560, 340)]))
  expect counts(sheet.colony) == before and before.dropped == 120

  var handed_in = 0
  for _ in 0..30 * 60 {
    carried = sheet.colony.ants.map(ant => ant.has_crumb())
    sheet.tick()
    for index, ant in sheet.colony.ants {
      if carried[index] and not ant.has_crumb() {
        expect ant.spot.distance_to(at(560, 340)) < 14.0
        handed_in += 1
      }
    }
  }

  expect handed_in >= 30 and sheet.colony.in_nest == before.in_nest + handed_in
}

test "a new colony starts where the nest was last put" {
  drawing = line_to_cracker().marks
  marks = [mark(:nest, [(100, 100)]), drawing[0], mark(:nest, [(360, 500)]), drawing[1]]
  sheet = Sheet(Sketch { ..Sketch.blank(), marks }, 1)
  expect sheet.colony.nest == at(360, 500) and counts(sheet.colony) == Counts {}
  expect sheet.colony.ants.count(ant => ant.spot == at(360, 500) and not ant.is_outside()) == 700
}

test "with the nest on a star's outline, at most 30% of the portrait at 1:00 is new" {
  set_time_limit(5m)
  points = [(360, 80), (490, 480), (150, 232), (570, 232), (230, 480)]
  marks = [mark(:scent, points + [points[0]])] + points.map(point => mark(:cracker, [point]))
  var sheet = Sheet(Sketch { ..Sketch.blank(), marks }, each(1, 2, 3))
  make(edit sheet, mark(:nest, [(360, 385)]))
  run(edit sheet, 60)
  expect Portrait.of_colony(sheet).revision().added <= 30
}

// The nest has all its ants at first, then some, and then none.
test "the nest isn't moved into or out of a pen, even one whose drag hasn't ended" {
  ring = each(ring_fence(200.0, 200.0, 60.0, 60.0), ring_fence(360.0, 620.0, 80.0, 80.0))
  var sheet = Sheet(line_to_cracker(), 1, ants: 40)
  run(edit sheet, each(0, 4, 20))
  for segment in ring.segments() { sheet.apply(:fence, segment) }
  before = sheet.colony

  sheet.apply(:nest, line(200, 200, 200, 200))
  expect sheet.colony == before
}

test "shelter goes by the nest's new place" {
  marks = [mark(:nest, [(200, 200)]), ring_fence(360.0, 620.0, 80.0, 80.0)]
  var sheet = without_ants([])
  for made in marks { make(edit sheet, made) }
  expect sheet.shelters(at(360, 640)) and not sheet.shelters(at(200, 200))
  expect without_ants(marks).is_sheltered == sheet.is_sheltered
}
