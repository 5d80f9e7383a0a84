import ./helpers { line }
import ./shapes { at }

const nothing = Senses { left: 0.0, ahead: 0.0, right: 0.0, home: 0.0 }

// How far an ant turns in one tick, when it has no whim.
fn turn(errand: Errand, senses: Senses, seconds: Int = 0) -> F64 {
  var ant = Ant { spot: at(50, 50), heading: pi, errand, ticks_on_errand: seconds * 60 }
  ant.steer(senses, 0.0)
  ant.heading - pi
}

test "an ant turns toward the stronger scent" (errand: Errand) {
  expect turn(errand, Senses { ..nothing, left: 0.1, right: 0.4 }) > 0.1
  expect turn(errand, Senses { ..nothing, left: 0.4, right: 0.1 }) < -0.1
  expect turn(errand, Senses { ..nothing, left: 0.2, right: 0.2 }) == 0.0
}

test "home pulls a laden ant harder and harder, until it outweighs the scent" {
  torn = Senses { left: 0.4, ahead: 0.1, right: 0.0, home: pi / 2.0 }
  expect turn(:carrying, torn) < 0.0
  expect turn(:carrying, torn, seconds: 25) > 0.0
  expect turn(:searching, torn, seconds: 25) < 0.0
}

test "an ant that smells nothing for five seconds gives up, unless it has a crumb" {
  (errand, expected) =
    each((Errand.searching, Errand.giving_up), (Errand.carrying, Errand.carrying))
  var ant = Ant { spot: at(50, 50), heading: 0.0, errand }
  for _ in 0..300 { ant.steer(nothing, 0.0) }
  expect ant.errand == errand
  ant.steer(nothing, 0.0)
  expect ant.errand == expected
}

test "only an ant with a crumb lays scent" (errand: Errand) {
  ant = Ant { spot: at(50, 50), heading: 0.0, errand }
  expect (ant.scent_to_lay(at(0, 0)) > 0.0) == (errand == :carrying)
}

test "an ant on its way home finds its way round a long fence" (veers_right: Bool) {
  var fences = Fences()
  fences.build(line(200, 300, 500, 300))
  home = at(350, 600)
  var ant = Ant { spot: at(350, 250), heading: pi / 2.0, errand: :carrying, veers_right }
  for _ in 0..20 * ticks_per_second {
    if ant.spot.distance_to(home) < 14.0 { break }
    ant.steer(Senses { ..nothing, home: ant.spot.bearing_to(home) - ant.heading }, 0.0)
    ant.walk(fences)
  }

  expect ant.spot.distance_to(home) < 14.0
}

// An ant that faces north, and so walks into the paper's top edge.
fn bumped(errand: Errand, veers_right: Bool) -> Ant {
  var ant = Ant { spot: at(50, 0), heading: -pi / 2.0, errand, veers_right }
  ant.walk(Fences())
  ant
}

test "an ant that only brushes against something on its way home doesn't follow it" (
  veers_right: Bool,
) {
  home = at(350, 600)
  var ant = bumped(:carrying, veers_right)
  for _ in 0..60 {
    ant.steer(Senses { ..nothing, home: ant.spot.bearing_to(home) - ant.heading }, 0.0)
    ant.walk(Fences())
    expect not ant.has_bumped
  }

  expect ant.detour is none and ant.spot.distance_to(home) < at(50, 0).distance_to(home) - 50.0
}

test "a searching ant makes no detour, and a new errand forgets the last one's bumps" {
  var searcher = bumped(:searching, true), carrier = bumped(:carrying, true)
  searcher.steer(nothing, 0.0)
  carrier.steer(nothing, 0.0)
  expect searcher.detour is none and not searcher.is_wary
  expect carrier.detour is not none and carrier.is_wary
  carrier.begin(:searching)
  expect carrier.detour is none and not carrier.is_wary
}

test "once an ant has made a detour, no line leads it away from home" {
  away = Senses { left: 0.0, ahead: 1.0, right: 0.0, home: pi }
  is_wary = each(true, false)
  var ant = Ant { spot: at(50, 50), heading: 0.0, errand: :carrying, is_wary }
  ant.steer(away, 0.0)
  expect ant.heading.is_near(if is_wary { pi } else { 0.0 }, 1e-9)
}

// This can happen when the eraser parts the piece that an ant is following from the rest.
test "an ant gives up circling a fence that gets it no nearer home, and will try the other way" {
  var fences = Fences()
  fences.build(line(240, 150, 240, 250))
  home = at(350, 600)
  var ant = Ant {
    spot: at(238, 200),
    heading: 0.0,
    errand: :carrying,
    detour: Detour { strides_behind: 500.0, deadline: 15 * ticks_per_second },
  }

  while ant.spot.distance_to(home) >= 14.0 and ant.seconds_on_errand() < 25.0 {
    ant.steer(Senses { ..nothing, home: ant.spot.bearing_to(home) - ant.heading }, 0.0)
    ant.walk(fences)
  }

  expect 15.0 < ant.seconds_on_errand() < 25.0 and not ant.veers_right
}

// That the amount is a Share is checked as the page runs, and a bad one would stop the colony.
test "an ant lays a small amount, wherever it is and however long it has walked" (
  spot: Spot,
  nest: Spot,
  degrees: i16,
  ticks: u32,
) {
  ant = Ant { spot, heading: F64(degrees).to_radians(), errand: :carrying, ticks_on_errand: ticks }
  expect 0.0 <= ant.scent_to_lay(nest) <= 0.024
  expect 0.0 <= ant.scent_to_lay(spot) <= 0.024
}
