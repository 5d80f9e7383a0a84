import ./helpers { line }
import ./shapes { at }

test "a line is strongest along its middle, however often it's painted" {
  var layer = Layer()
  for _ in 0..each(1, 3) { layer.paint(line(10, 50, 90, 50), 0.9) }
  expect layer.at(at(50, 50).cell()) == 0.9
  expect layer.at(at(50, 54).cell()).is_near(0.5, 1e-9)
  expect layer.at(at(50, 62).cell()) == 0.0
}

test "a cell fills up, and never overflows" {
  var layer = Layer()
  cell = at(50, 50).cell()
  for _ in 0..2 { layer.add(cell, 0.5) }
  expect layer.at(cell) == 0.75
  for _ in 0..100 { layer.add(cell, 0.5) }
  expect layer.at(cell) <= 1.0
}

test "a line fades to nothing, except where it's sheltered" {
  var layer = Layer()
  layer.paint(line(10, 50, 90, 50), 1.0)
  (exposed, sheltered) = (at(30, 50).cell(), at(70, 50).cell())
  is_sheltered = List.filled_by(cell_count, index => index == sheltered.index())

  layer.fade(0.5, is_sheltered)
  expect layer.at(exposed) == 0.5
  for _ in 0..10 { layer.fade(0.5, is_sheltered) }
  expect layer.at(exposed) == 0.0 and layer.at(sheltered) == 1.0
}
