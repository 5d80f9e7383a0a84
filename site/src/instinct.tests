import ./helpers { line }
import ./shapes { at }

// The proof assumes that a blind turn doesn't panic, and nothing else runs one.
test "an ant that touches no pile takes its blind turn, all the way out and home again" {
  var rng = random.new(each(1, 2, 3)), scent = Layer(), fences = Fences()
  scent.paint(line(100, 100, 200, 100), 0.5)
  fences.build(line(160, 80, 160, 120))
  var colony = Colony(at(100, 100), 1, edit rng), homecomings = 0
  colony.drop_crumbs(at(700, 700), 10)
  for _ in 0..5000 {
    was_giving_up = colony.ants[0].errand == :giving_up
    turn = blind_turn(colony.ants[0], colony.nest, scent, fences, rng)
    colony.tick(scent, fences, edit rng)
    expect colony.ants == [turn.ant]
    if was_giving_up and turn.ant.errand == :searching { homecomings += 1 }
  }

  expect homecomings > 0
}
