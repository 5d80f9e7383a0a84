import ./helpers { at, line }

// Runs forty ants for two minutes, on a line from their nest to a pile of ten crumbs.
fn forage(fences: Fences) -> Colony {
  var rng = random.new(1), scent = Layer()
  scent.paint(line(100, 100, 300, 100), 0.5)
  var colony = Colony(at(100, 100), 40, edit rng)
  colony.drop_crumbs(at(250, 100), 10)
  for _ in 0..120 * ticks_per_second { colony.tick(scent, fences, edit rng) }

  colony
}

test "the ants carry a whole pile home" {
  colony = forage(Fences())
  expect (colony.on_ground(), colony.in_jaws(), colony.in_nest) == (0, 0, 10)
  expect colony.piles.is_empty()
}

test "no crumb is taken through a fence, however close it lies" {
  var fences = Fences()
  fences.build(line(244, 0, 244, 720))
  expect forage(fences).on_ground() == 10
}
