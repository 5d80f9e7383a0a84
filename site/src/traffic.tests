// A whole colony, on a road that has a fence in its way.
import ./helpers { mark }
import ./shapes { at, pinches, ring_fence }
import ./sheet { Sheet }
import ./sketch { Mark, Sketch }

const minute = 60 * 60

// An ant is overdue if it picked up a crumb or gave up more than a minute ago, and isn't home yet.
data Outcome { most_overdue: Int, in_nest: Int }

// Runs for five minutes, and counts the overdue ants at 3:00 and at 5:00.
fn run_road(fences: List<Mark>, seed: Int) -> Outcome {
  road = mark(:scent, [(360, 640), (150, 500), (150, 150), (360, 150), (360, 330)])
  crumbs = pinches([(360, 330), (360, 330), (360, 150), (360, 150)])
  var sheet = Sheet(Sketch { nest: at(360, 640), marks: crumbs + [road] + fences }, seed)
  var ticks_homeward = List.filled(700, 0), most_overdue = 0
  for tick in 1..=5 * minute {
    sheet.tick()
    for index, ant in sheet.colony.ants {
      ticks_homeward[index] = if ant.errand == :searching { 0 } else { ticks_homeward[index] + 1 }
    }

    if tick == 3 * minute or tick == 5 * minute {
      most_overdue = max(most_overdue, ticks_homeward.count(ticks => ticks > minute))
    }
  }

  Outcome { most_overdue, in_nest: sheet.colony.in_nest }
}

test "ants get home past two rings that overlap" {
  set_time_limit(10m)
  eyes = [315.0, 405.0].map(x => ring_fence(x, 470.0, 50.0, 50.0))
  expect run_road(eyes, each(1, 2, 3)).most_overdue <= 35
}

test "ants get out of a cup, and bring their crumbs home" {
  set_time_limit(10m)
  cup = mark(:fence, [(260, 220), (260, 400), (460, 400), (460, 220)])
  outcome = run_road([cup], each(1, 2, 3))
  expect outcome.most_overdue <= 70
  expect outcome.in_nest >= 950
}

test "ants get round a short fence across the nest" {
  set_time_limit(10m)
  expect run_road([mark(:fence, [(340, 640), (380, 640)])], each(1, 2, 3)).most_overdue <= 100
}
