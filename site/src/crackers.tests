import ./helpers { Counts, all_on_ground, counts, line, make, mark, run, scent_near, without_ants }
import ./shapes { at, ring_fence }
import ./sheet { Sheet }
import ./sketch { Mark, Sketch }

test "a press that's too near a cracker is refused as that, even when the packet is empty" {
  var crackers = Crackers()
  for index in 0..12 {
    expect crackers.refusal_at(at(100 + 40 * index, 100)) is none
    crackers.put_down(at(100 + 40 * index, 100))
  }

  expect crackers.refusal_at(at(100, 139)) == :too_close
  expect crackers.refusal_at(at(100, 140)) == :none_left
}

test "the gap between crackers is measured in a straight line" {
  var crackers = Crackers()
  for (x, y) in [(100, 100), (124, 131), (124, 132)] { crackers.put_down(at(x, y)) }
  expect crackers.spots() == [at(100, 100), at(124, 132)]
}

test "a cracker comes with no crumbs, and sheds two a second until it has a heap of 50" {
  var sheet = without_ants([mark(:cracker, [(360, 300)])])
  expect counts(sheet.colony) == Counts {}
  for (seconds, shed) in [(10, 20), (25, 50), (60, 50)] {
    run(edit sheet, seconds - sheet.seconds())
    expect counts(sheet.colony) == all_on_ground(shed)
      and sheet.colony.heap_at(at(360, 300)) == shed
  }
}

test "a cracker's turns are by the colony's clock, whenever it was put down" {
  var sheet = without_ants([]), turns = List<Int>()
  for tick in 1..=100 {
    dropped = sheet.colony.dropped
    sheet.tick()
    if sheet.colony.dropped > dropped { turns.push(tick) }
    if tick == 59 { sheet.apply(:cracker, line(360, 300, 360, 300)) }
  }

  expect turns == [60, 90]
}

test "a cracker sheds nothing while it's sheltered, and doesn't make that up" {
  var sheet = without_ants([mark(:cracker, [(200, 200)])])
  run(edit sheet, 5)
  make(edit sheet, ring_fence(200.0, 200.0, 60.0, 60.0))
  run(edit sheet, 10)
  expect counts(sheet.colony) == all_on_ground(10)
  sheet.apply(:eraser, line(260, 200, 260, 200))
  run(edit sheet, 5)
  expect counts(sheet.colony) == all_on_ground(20)
}

test "a cracker keeps its line alive for five minutes, and never has to skip a turn" {
  set_time_limit(10m)
  marks = [mark(:scent, [(360, 640), (360, 340)]), mark(:cracker, [(360, 340)])]
  var sheet = Sheet(Sketch { ..Sketch.blank(), marks }, each(1, 2, 3))
  run(edit sheet, 300)
  expect sheet.colony.dropped == 600 and counts(sheet.colony).add_up()
  expect scent_near(sheet, 360, 490) >= 0.3
}

test "an erased cracker leaves its heap, which a new one on the same spot doesn't adopt" {
  marks = [
    mark(:cracker, [(360, 300)]),
    mark(:eraser, [(378, 300)]),
    mark(:eraser, [(377, 300)]),
    mark(:cracker, [(360, 300)]),
  ]
  var sheet = without_ants(marks[..1])
  run(edit sheet, 10)
  make(edit sheet, marks[1])
  expect sheet.crackers.spots() == [at(360, 300)]
  make(edit sheet, marks[2])
  expect sheet.crackers.spots() == []
  run(edit sheet, 10)
  expect counts(sheet.colony) == all_on_ground(20)

  make(edit sheet, marks[3])
  run(edit sheet, 40)
  expect counts(sheet.colony) == all_on_ground(70)
  rewound = without_ants(marks)
  expect rewound.crackers.spots() == [at(360, 300)] and counts(rewound.colony) == Counts {}
}

test "the eraser removes the crackers that it passes between two points of its drag" {
  crackers = [(200, 283), (300, 318), (400, 300)].map(place => mark(:cracker, [place]))
  sheet = without_ants(crackers + [mark(:eraser, [(100, 300), (500, 300)])])
  expect sheet.crackers.spots() == [at(300, 318)]
}

// Every step is along one row, at a few places that are 10 pixels apart, so that they often meet.
type Place = Int where 0 <= it <= 12
type Ticks = Int where 0 <= it <= 1000
type Step = cracker(Place) | pinch(Place) | erase(Place) | pass(Ticks)
type Steps = List<Step> where it.size <= 12
data ModelCracker { x: Int, heap: Int = 0 }

test "crackers agree with a plain model, and a new colony gets those that are left" (steps: Steps) {
  set_time_limit(3m)
  var sheet = without_ants([]), marks = List<Mark>()
  var model = List<ModelCracker>(), loose = 0, ticks = 0
  for step in steps {
    match step {
      :cracker(place) => {
        x = 10 * place
        marks.push(mark(:cracker, [(x, 300)]))
        if model.all(it => (it.x - x).abs() >= 40) { model.push(ModelCracker { x }) }
      }
      :pinch(place) => {
        marks.push(mark(:crumbs, [(10 * place, 300)]))
        loose += 250
      }
      :erase(place) => {
        x = 10 * place
        marks.push(mark(:eraser, [(x, 300)]))
        loose += model.filter(it => (it.x - x).abs() < 18).sum(it => it.heap)
        model.retain(it => (it.x - x).abs() >= 18)
      }
      :pass(more) => {
        turns = (ticks + more) / 30 - ticks / 30
        for edit it in model { it.heap = min(it.heap + turns, 50) }
        ticks += more
      }
    }

    if step is not :pass(_) { make(edit sheet, marks[marks.size - 1]) }
    while sheet.ticks < ticks { sheet.tick() }

    expect sheet.crackers.spots() == model.map(it => at(it.x, 300))
    expect model.all(it => sheet.colony.heap_at(at(it.x, 300)) == it.heap)
    total = loose + model.sum(it => it.heap)
    expect counts(sheet.colony) == all_on_ground(total)
  }

  expect without_ants(marks).crackers.spots() == sheet.crackers.spots()
}

// A few ants on a long line come now and then, so the heap is full for stretches of many lengths.
test "a cracker is neglected just when its heap has been full at every tick for 15 seconds" {
  set_time_limit(3m)
  marks = [mark(:scent, [(360, 640), (360, 200)]), mark(:cracker, [(360, 200)])]
  var sheet = Sheet(Sketch { ..Sketch.blank(), marks }, each(1, 2, 3), ants: 4)
  var full_since: Int? = none, was_neglected = false, recoveries = 0
  for tick in 1..=180 * 60 {
    (heap, dropped) = (sheet.colony.on_ground(), sheet.colony.dropped)
    sheet.tick()
    is_unchanged = sheet.colony.on_ground() == heap and sheet.colony.dropped == dropped
    if not is_unchanged {
      full_since = if sheet.colony.on_ground() == 50 { tick } else { none }
    }

    is_neglected = full_since is some(since) and tick - since >= 900
    expect sheet.is_neglected(sheet.crackers.all[0]) == is_neglected
    if was_neglected and not is_neglected { recoveries += 1 }
    was_neglected = is_neglected

    // A fresh line keeps the ants coming.
    if tick % 1200 == 0 { make(edit sheet, marks[0]) }
  }

  expect recoveries > 0
}
