import ./ant { Errand }
import ./helpers { Counts, all_on_ground, counts, line, mark, run, without_ants }
import ./shapes { at }

// Runs forty ants for two minutes, on a line from their nest to a pile of ten crumbs.
fn forage(fences: Fences) -> Colony {
  var rng = random.new(1), scent = Layer()
  scent.paint(line(100, 100, 300, 100), 0.5)
  var colony = Colony(at(100, 100), 40, edit rng)
  colony.drop_crumbs(at(250, 100), 10)
  for _ in 0..120 * ticks_per_second { colony.tick(scent, fences, edit rng) }

  colony
}

test "the ants carry a whole pile home" {
  colony = forage(Fences())
  expect counts(colony) == Counts { in_nest: 10, dropped: 10 }
  expect colony.piles.is_empty()
}

test "no crumb is taken through a fence, however close it lies" {
  var fences = Fences()
  fences.build(line(244, 0, 244, 720))
  expect forage(fences).on_ground() == 10
}

test "a pile beside the nest waits for the ants to come out" {
  var rng = random.new(1)
  nest = at(100, 100)
  resting = Ant { spot: nest, heading: 0.0, ticks_of_rest: 100 }
  var colony = Colony { nest, ants: List.filled(40, resting) }
  colony.drop_crumbs(at(118, 100), 10)

  (scent, fences) = (Layer(), Fences())
  for _ in 0..99 { colony.tick(scent, fences, edit rng) }
  expect counts(colony) == all_on_ground(10)
  for _ in 0..60 * ticks_per_second { colony.tick(scent, fences, edit rng) }
  expect counts(colony) == Counts { in_nest: 10, dropped: 10 }
}

// A colony of one ant. One that's rooted can't move.
fn lone_ant(
  spot: Spot,
  errand: Errand = :searching,
  nest: Spot = at(360, 640),
  veers_right: Bool = true,
  is_rooted: Bool = false,
) -> Colony {
  var ant = Ant { spot, heading: 0.0, errand, veers_right }
  if is_rooted { ant.pace = 0.0 }

  Colony { nest, ants: [ant], dropped: if ant.has_crumb() { 1 } else { 0 } }
}

// Runs for long enough that an ant notices any pile that it touches.
fn linger(edit colony: Colony, fences: Fences) {
  var rng = random.new(1)
  scent = Layer()
  for _ in 0..2000 { colony.tick(scent, fences, edit rng) }
}

fn take_one(edit colony: Colony, fences: Fences) {
  linger(edit colony, fences)
  expect colony.in_jaws() == 1
}

// The ant is rooted at x = 104, between its nest at 98 and a crumb at 110.
test "no crumb is handed in or picked up through a fence, even one that isn't a ring" {
  (top, bottom) = each((0, 720), (100, 104))
  (errand, fence_x, expected) = each(
    (Errand.carrying, 200, Counts { in_nest: 2, dropped: 2 }),
    (Errand.carrying, 100, Counts { on_ground: 1, in_jaws: 1, dropped: 2 }),
    (Errand.carrying, 108, Counts { on_ground: 1, in_nest: 1, dropped: 2 }),
    (Errand.searching, 100, Counts { in_jaws: 1, dropped: 1 }),
  )
  var colony = lone_ant(at(104, 102), errand, nest: at(98, 102), is_rooted: true), fences = Fences()
  colony.drop_crumbs(at(110, 102), 1)
  fences.build(line(fence_x, top, fence_x, bottom))

  linger(edit colony, fences)
  expect counts(colony) == expected
}

test "an ant takes its crumb from the pile that it's standing on, and not from an earlier one" {
  var colony = lone_ant(at(360, 500), is_rooted: true)
  for x in [440, 360] { colony.drop_crumbs(at(x, 500), 250) }

  take_one(edit colony, Fences())
  expect colony.piles.map(pile => pile.crumbs) == [250, 249]
}

test "an ant that touches both a heap and a pinch takes from the heap, whichever came first" {
  (heap, pinch) = (at(each(360, 379), 500), at(360, 500))
  var colony = lone_ant(pinch, is_rooted: true)
  colony.drop_crumbs(pinch, 250)
  for _ in 0..50 { colony.add_to_heap(heap) }
  colony.drop_crumbs(pinch, 250)

  take_one(edit colony, Fences())
  expect colony.piles.map(pile => pile.crumbs) == [250, 49, 250] and colony.heap_at(heap) == 49
}

test "a pinch under a cracker doesn't count toward its 50, and is left until the heap is gone" {
  var sheet = without_ants([mark(:crumbs, [(360, 500)]), mark(:cracker, [(360, 500)])])
  run(edit sheet, 10)
  expect sheet.colony.dropped == 270
  run(edit sheet, 50)
  expect sheet.colony.dropped == 300

  spot = at(360, 500)
  var colony = Colony { ..sheet.colony, ants: lone_ant(spot, is_rooted: true).ants }
  take_one(edit colony, Fences())
  expect colony.piles == [Pile { spot, crumbs: 250 }, Pile { spot, crumbs: 49, is_heap: true }]
}

test "an ant takes from a new cracker's heap before the pile that an erased one left" {
  spot = at(360, 500)
  var colony = lone_ant(spot, is_rooted: true)
  for _ in 0..5 { colony.add_to_heap(spot) }
  colony.loosen_heaps_near(line(360, 500, 360, 500), 18.0)
  for _ in 0..3 { colony.add_to_heap(spot) }

  take_one(edit colony, Fences())
  expect colony.piles == [Pile { spot, crumbs: 5 }, Pile { spot, crumbs: 2, is_heap: true }]
}

test "a heap that's out of reach, or behind a fence, doesn't keep an ant from a pinch" {
  (heap, fence_x) = each((at(380, 500), 600), (at(370, 500), 364))
  var colony = lone_ant(at(360, 500), is_rooted: true), fences = Fences()
  fences.build(line(fence_x, 400, fence_x, 600))
  colony.add_to_heap(heap)
  colony.drop_crumbs(at(360, 500), 250)

  take_one(edit colony, fences)
  expect colony.piles.map(pile => pile.crumbs) == [1, 249]
}

test "a heap that has been emptied starts again, apart from the pinch under it" {
  spot = at(360, 500)
  var colony = lone_ant(spot, is_rooted: true)
  colony.add_to_heap(spot)
  colony.drop_crumbs(spot, 250)
  take_one(edit colony, Fences())
  expect colony.heap_at(spot) == 0

  colony.add_to_heap(spot)
  expect colony.piles == [Pile { spot, crumbs: 250 }, Pile { spot, crumbs: 1, is_heap: true }]
  expect colony.dropped == 252
}

// A fence on this lattice leaves no gap that's narrower than 60 pixels. It may meet the paper's
// edge, or cross itself and make pens.
type Notch = Int where 0 <= it <= 12
type Notches = List<Notch> where 4 <= it.size <= 7

// It goes across and down by turns, as far as each notch.
fn lattice_fence(notches: Notches) -> Fences {
  var fences = Fences(), x = 60 * notches[0], y = 60 * notches[1]
  for index, notch in notches[2..] {
    (next_x, next_y) = if index % 2 == 0 { (60 * notch, y) } else { (x, 60 * notch) }
    fences.build(line(x, y, next_x, next_y))
    x = next_x
    y = next_y
  }

  fences
}

// Runs until a lone ant is home, or the time is up.
fn gets_home(edit colony: Colony, scent: Layer, fences: Fences, seconds: Int, seed: Int) -> Bool {
  var rng = random.new(seed)
  for _ in 0..seconds * ticks_per_second {
    colony.tick(scent, fences, edit rng)
    if colony.ants[0].errand == :searching { return true }
  }

  false
}

test "an ant that has a way home gets there, and any other keeps its crumb" (
  notches: Notches,
  nest: Spot,
  start: Spot,
  decoy: Segment,
  veers_right: Bool,
  seed: u8,
) {
  set_time_limit(120s)
  errand = each(Errand.carrying, Errand.giving_up)
  fences = lattice_fence(notches)
  var scent = Layer(), colony = lone_ant(start, errand, nest, veers_right)
  scent.paint(decoy, 1.0)

  has_way = not fences.cut_off_from(nest.cell())[start.cell().index()]
  expect gets_home(edit colony, scent, fences, 600, seed) == has_way
  dropped = colony.dropped
  expect counts(colony)
    == if has_way {
      Counts { in_nest: dropped, dropped }
    } else {
      Counts { in_jaws: dropped, dropped }
    }
}

test "an ant in a pen keeps its crumb, and brings it home once a gap is erased" {
  var fences = lattice_fence([4, 4, 8, 8, 4, 4]), rng = random.new(1)
  var colony = lone_ant(at(360, 360), :carrying, veers_right: each(true, false))
  scent = Layer()
  for _ in 0..each(10, 200) * ticks_per_second { colony.tick(scent, fences, edit rng) }
  expect counts(colony) == Counts { in_jaws: 1, dropped: 1 }

  for cell in line(360, 240, 360, 240).cells_within(18.0) { fences.clear_around(cell) }
  expect gets_home(edit colony, scent, fences, 45, 1)
    and counts(colony) == Counts { in_nest: 1, dropped: 1 }
}

test "an ant goes straight home if the fence that it's following is erased" {
  var colony = lone_ant(at(360, 360), :carrying, veers_right: each(true, false))
  expect not gets_home(edit colony, Layer(), lattice_fence([4, 2, 4, 8, 8, 2]), 6, 1)
  expect colony.ants[0].detour is not none
  expect gets_home(edit colony, Layer(), Fences(), 6, 1)
}

test "an ant that's feeling its way round a fence makes straight for a nest that has moved" {
  fences = lattice_fence([4, 2, 4, 8, 8, 2])
  var colony = lone_ant(at(360, 360), :carrying, veers_right: each(true, false))
  expect not gets_home(edit colony, Layer(), fences, 6, 1)
  expect colony.ants[0].detour is not none

  // This is in the ant's own dead end, so the fence is no longer in its way.
  colony.move_nest(at(360, 400))
  expect gets_home(edit colony, Layer(), fences, 4, 1)
    and counts(colony) == Counts { in_nest: 1, dropped: 1 }
}

test "the ants that are inside come out of a nest that has moved" {
  var rng = random.new(1)
  var colony = Colony(at(100, 100), 40, edit rng)
  (scent, fences) = (Layer(), Fences())
  for _ in 0..4 * ticks_per_second { colony.tick(scent, fences, edit rng) }
  inside = colony.ants.count(ant => not ant.is_outside())
  expect 10 < inside < 30

  colony.move_nest(at(600, 600))
  expect colony.ants.count(ant => ant.spot == at(600, 600)) == inside
  for _ in 0..4 * ticks_per_second { colony.tick(scent, fences, edit rng) }
  expect colony.ants.all(ant => ant.is_outside())
}
