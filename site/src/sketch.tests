import ./helpers { at, line }

test "a drag with crumbs leaves a pile every sixty pixels" {
  var mark = Mark { tool: :crumbs, start: at(0, 9) }
  for x in 0..150 { _ = mark.extend(at(x, 9)) }
  expect mark.segments() == [line(0, 9, 0, 9), line(0, 9, 60, 9), line(60, 9, 120, 9)]
}

fn closing(tool: Tool, points: [Spot]) -> Segment? {
  var mark = Mark { tool, start: at(0, 0), points }
  mark.close_ring()
}

test "only a fence that comes back toward its start is closed into a ring" {
  expect closing(:fence, [at(90, 0), at(90, 90), at(0, 30)]) == line(0, 30, 0, 0)
  expect closing(:scent, [at(90, 0), at(90, 90), at(0, 30)]) is none
  expect closing(:fence, [at(90, 0), at(90, 90), at(0, 40)]) is none
  expect closing(:fence, [at(10, 0), at(20, 0)]) is none
}
