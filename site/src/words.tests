import ./helpers { mark }
import ./sketch { Sketch }

test "half of the paper can be sheltered without a warning, but no more" (has_lines: Bool) {
  (y, is_warned) = each((300, false), (360, false), (364, true))
  wall = mark(:fence, [(0, y), (720, y)])
  sheet = Sheet(Sketch { ..Sketch.blank(), marks: [wall] }, 1, ants: 0)
  expect (advice(sheet, has_lines) == nest_warning) == is_warned
}
