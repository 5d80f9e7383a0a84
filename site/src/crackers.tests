import ./helpers { at }

test "a press that's too near a cracker is refused as that, even when the packet is empty" {
  var crackers = Crackers()
  for index in 0..12 {
    expect crackers.refusal_at(at(100 + 40 * index, 100)) is none
    crackers.put_down(at(100 + 40 * index, 100))
  }

  expect crackers.refusal_at(at(100, 139)) == :too_close
  expect crackers.refusal_at(at(100, 140)) == :none_left
}

test "the gap between crackers is measured in a straight line" {
  var crackers = Crackers()
  for (x, y) in [(100, 100), (124, 131), (124, 132)] { crackers.put_down(at(x, y)) }
  expect crackers.spots() == [at(100, 100), at(124, 132)]
}
