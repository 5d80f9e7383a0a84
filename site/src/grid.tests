expect Spot.from_pixels(10.0, 7.5).cell() == Cell { column: 2, row: 1 }
expect Spot.from_pixels(-5.0, 9000.0).cell() == Cell { column: 0, row: 179 }
expect Spot.from_pixels(10.0, 10.0).distance_to(Spot.from_pixels(13.0, 14.0)) == 5.0
expect Cell { column: 0, row: 5 }.shifted(-1, 0) is none

test "a cell is found again by its index and by its center" (cell: Cell) {
  expect Cell.at_index(cell.index()) == cell
  expect cell.center().cell() == cell
}

test "a segment's distance is to its side, or past its end to that end" {
  segment = Segment { from: Spot.from_pixels(10.0, 10.0), to: Spot.from_pixels(50.0, 10.0) }
  expect segment.distance_to(Spot.from_pixels(30.0, 17.0)) == 7.0
  expect segment.distance_to(Spot.from_pixels(53.0, 14.0)) == 5.0
}

test "the cells near a segment are those that a search of the whole paper finds" {
  from = Spot.from_pixels(3.0, 700.0)
  segment = Segment { from, to: each(from, Spot.from_pixels(719.0, 40.0)) }
  cells = List.filled_by(cell_count, index => Cell.at_index(index))
  expect segment.cells_within(9.0) == cells.filter(cell => segment.distance_to(cell.center()) < 9.0)
}
