import ./helpers { line, mark, run }
import ./shapes { at }
import ./sketch { Sketch }

test "a line that has had a minute to fade is invisible, until it's fenced off" {
  sketch = Sketch { nest: at(360, 640), marks: [mark(:scent, [(102, 102), (302, 102)])] }
  var sheet = Sheet(sketch, 1, ants: 0)
  run(edit sheet, 60)
  on_line = at(202, 102).cell().index()
  expect by_daylight(sheet, on_line) == paper

  sheet.apply(:fence, line(0, 200, 720, 200))
  sheet.find_shelter()
  expect by_daylight(sheet, on_line).red < 150.0
}
