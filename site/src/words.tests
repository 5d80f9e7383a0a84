import ./helpers { make, mark, run, without_ants }
import ./shapes { ring_fence }
import ./sketch { Tool }

test "half of the paper can be sheltered without a warning, but no more" (has_lines: Bool) {
  (y, is_warned) = each((300, false), (360, false), (364, true))
  wall = mark(:fence, [(0, y), (720, y)])
  sheet = without_ants([wall])
  expect (advice(sheet, has_lines) == nest_warning) == is_warned
}

const release = "Fence off anything precious, and then release the ants."
const fenced_off = "Every pile is fenced off from the nest. Drop another, or erase a gap."
const neglected = "The ants are neglecting a cracker. Draw a line from it to their traffic."

fn flags(sheet: Sheet) -> List<Bool> {
  sheet.crackers.all.map(cracker => sheet.is_neglected(cracker))
}

test "a cracker is neglected once its heap has been full for 15 seconds, if nothing else is amiss" {
  var sheet = without_ants([mark(:scent, [(100, 100), (200, 100)]), mark(:cracker, [(360, 300)])])
  expect advice(sheet, true) == release
  for (tick, is_neglected) in [
    (1, false),
    (39 * 60, false),
    (2399, false),
    (2400, true),
    (41 * 60, true),
  ] {
    while sheet.ticks < tick { sheet.tick() }
    expect flags(sheet) == [is_neglected]
    expect advice(sheet, true) == if is_neglected { some(neglected) } else { none }
  }

  expect advice(sheet, false)?.starts_with("Draw anything") == true
}

test "a sheltered cracker counts as a pile that's fenced off, and is never neglected" {
  var sheet = without_ants([mark(:scent, [(400, 100), (500, 100)]), mark(:cracker, [(200, 200)])])
  seconds = each(0, 5, 45)
  run(edit sheet, seconds)
  make(edit sheet, ring_fence(200.0, 200.0, 60.0, 60.0))
  run(edit sheet, 10)
  expect sheet.colony.dropped == min(2 * seconds, 50)
  expect advice(sheet, true) == fenced_off and flags(sheet) == [false]

  make(edit sheet, mark(each(Tool.cracker, Tool.crumbs), [(500, 500)]))
  expect advice(sheet, true) is none
  make(edit sheet, mark(:eraser, [(260, 200)]))
  expect flags(sheet)[0] == (seconds == 45)
}

test "a cracker that's erased before it has shed no longer counts as crumbs" {
  sheet = without_ants([mark(:cracker, [(200, 200)]), mark(:eraser, [(200, 200)])])
  expect advice(sheet, true) == "When you've drawn enough, drop crumbs on the parts that matter."
}
