import ./helpers { at, counts, line, mark, run, scent_near, without_ants }
import ./shapes { ring_fence }
import ./sheet { Sheet }
import ./sketch { Sketch }

test "a press that's too near a cracker is refused as that, even when the packet is empty" {
  var crackers = Crackers()
  for index in 0..12 {
    expect crackers.refusal_at(at(100 + 40 * index, 100)) is none
    crackers.put_down(at(100 + 40 * index, 100))
  }

  expect crackers.refusal_at(at(100, 139)) == :too_close
  expect crackers.refusal_at(at(100, 140)) == :none_left
}

test "the gap between crackers is measured in a straight line" {
  var crackers = Crackers()
  for (x, y) in [(100, 100), (124, 131), (124, 132)] { crackers.put_down(at(x, y)) }
  expect crackers.spots() == [at(100, 100), at(124, 132)]
}

test "a cracker comes with no crumbs, and sheds two a second until it has a heap of 50" {
  var sheet = without_ants([mark(:cracker, [(360, 300)])])
  expect counts(sheet) == [0, 0, 0, 0]
  for (seconds, shed) in [(10, 20), (25, 50), (60, 50)] {
    run(edit sheet, seconds - sheet.seconds())
    expect counts(sheet) == [shed, 0, 0, shed] and sheet.colony.heap_at(at(360, 300)) == shed
  }
}

test "a cracker's turns are by the colony's clock, whenever it was put down" {
  var sheet = without_ants([]), turns = List<Int>()
  for tick in 1..=100 {
    dropped = sheet.colony.dropped
    sheet.tick()
    if sheet.colony.dropped > dropped { turns.push(tick) }
    if tick == 59 { sheet.apply(:cracker, line(360, 300, 360, 300)) }
  }

  expect turns == [60, 90]
}

test "a cracker sheds nothing while it's sheltered, and doesn't make that up" {
  var sheet = without_ants([mark(:cracker, [(200, 200)])])
  run(edit sheet, 5)
  for segment in ring_fence(200.0, 200.0, 60.0, 60.0).segments() { sheet.apply(:fence, segment) }
  sheet.find_shelter()
  run(edit sheet, 10)
  expect counts(sheet) == [10, 0, 0, 10]
  sheet.apply(:eraser, line(260, 200, 260, 200))
  run(edit sheet, 5)
  expect counts(sheet) == [20, 0, 0, 20]
}

test "a cracker keeps its line alive for five minutes, and never has to skip a turn" {
  set_time_limit(10m)
  marks = [mark(:scent, [(360, 640), (360, 340)]), mark(:cracker, [(360, 340)])]
  var sheet = Sheet(Sketch { ..Sketch.blank(), marks }, each(1, 2, 3))
  run(edit sheet, 300)
  expect sheet.colony.dropped == 600 and counts(sheet)[..3].sum() == 600
  expect scent_near(sheet, 360, 490) >= 0.3
}
