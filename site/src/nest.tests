import ./helpers { at, line }

test "the nest needs 30 pixels of room from each edge" {
  (home, fences) = (at(360, 640), Fences())
  for spot in [at(29, 300), at(300, 29), at(691, 300), at(300, 691), Spot { x: 479, y: 4800 }] {
    expect refusal_to_move(home, spot, fences) == :no_room
  }

  for spot in [at(30, 300), at(300, 690), at(30, 30), at(690, 690)] {
    expect refusal_to_move(home, spot, fences) is none
  }
}

test "a fence stops the nest only if there's no way round it" {
  var fences = Fences()
  fences.build(line(0, 300, 716, 300))
  expect refusal_to_move(at(360, 640), at(360, 100), fences) is none

  fences.build(line(716, 300, 720, 300))
  expect refusal_to_move(at(360, 640), at(360, 299), fences) == :fenced_off
  expect refusal_to_move(at(360, 299), at(360, 640), fences) == :fenced_off
  expect refusal_to_move(at(360, 640), at(360, 300), fences) is none
  expect refusal_to_move(at(360, 640), at(360, 10), fences) == :no_room
}
