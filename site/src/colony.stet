// The ants, their nest and every crumb.
import math { tau }
import random { Rng }
import ./ant { Ant, ticks_per_second }
import ./fences { Fences, strides_keep_their_side }
import ./grid { Segment, Spot }
import ./instinct { blind_turn, follows_instinct, luck_of }
import ./layer { Layer }
import ./senses { sense }

// In pixels.
pub const nest_radius = 14.0
pub const pile_radius = 20.0

// The ants leave a few at a time, over this long.
const ticks_to_turn_out = 8 * ticks_per_second

// Most ants walk right over a crumb. Otherwise the nearest pile would stop them all, and none
// would get to the rest of the drawing.
pub const chance_of_noticing = 0.01

pub const heap_limit = 50

// A heap is the pile that a cracker sheds onto.
pub data Pile { spot: Spot, crumbs: Int, is_heap: Bool = false }

pub type Colony {
  pub readonly nest: Spot,
  pub readonly ants: List<Ant>,
  pub readonly piles: List<Pile> = [],
  pub readonly in_nest: Int = 0,
  pub readonly dropped: Int = 0,
}
  claim @dropped == @piles.sum(pile => pile.crumbs) + @ants.count(ant => ant.has_crumb()) + @in_nest
  // The sum is never made to work by a debt.
  claim @in_nest >= 0 and every pile in @piles { pile.crumbs > 0 }
  claim every spot: Spot { heaped_at(@piles, spot) <= 50 }
  // A crumb that's in jaws is on the paper, where it can be seen.
  claim every ant in @ants { ant.is_outside() or not ant.has_crumb() }
  // An ant that hasn't come out yet is in the nest, wherever that is.
  claim every ant in @ants { ant.is_outside() or ant.spot == @nest }
  claim every method except [move_nest] { @nest == old @nest }

pub fn Colony.new(nest: Spot, size: Size, edit rng: Rng) -> Colony {
  claim result.dropped == 0 and result.nest == nest
  claim result.ants.size == size and every ant in result.ants { ant.spot == nest }

  var ants = List<Ant>()
  for _ in 0..size {
    ants.push(Ant {
      spot: nest,
      heading: tau * rng.float(),
      pace: 18.0 + 8.0 * rng.float(),
      veers_right: rng.chance(0.5),
      is_scout: rng.chance(0.25),
      ticks_of_rest: 1 + rng.below(ticks_to_turn_out),
    })
  }

  Colony { nest, ants }
}

pub fn Colony.on_ground(self) -> Int { @piles.sum(pile => pile.crumbs) }
pub fn Colony.in_jaws(self) -> Int { @ants.count(ant => ant.has_crumb()) }

pub fn Colony.heap_at(self, spot: Spot) -> Int {
  claim result == heaped_at(@piles, spot)

  @piles.sum(pile => if pile.is_heap and pile.spot == spot { pile.crumbs } else { 0 })
}

// The crumbs on a patch of paper, whether they're on the ground, in jaws or in the nest.
pub spec fn Colony.crumbs_in(self, patch: [Bool]) -> Int {
  piled_in(@piles, patch)
    + @ants.count(ant => ant.has_crumb() and ant.spot.cell().is_in(patch))
    + (if @nest.cell().is_in(patch) { @in_nest } else { 0 })
}

spec fn piled_in(piles: [Pile], patch: [Bool]) -> Int {
  piles.sum(pile => if pile.spot.cell().is_in(patch) { pile.crumbs } else { 0 })
}

// No crumb has been carried, picked up or handed in through the fence of any pen.
pub spec fn pens_keep_their_crumbs(before: Colony, after: Colony, fences: Fences) -> Bool {
  every pen: List<Bool> {
    if fences.surrounds(pen) { after.crumbs_in(pen) == before.crumbs_in(pen) }
  }
}

// The piles at each spot lose a crumb only for each ant that touches them and has just got one.
pub spec fn piles_shrink_only_by_touch(before: Colony, after: Colony, fences: Fences) -> Bool {
  before.ants.size == after.ants.size and every spot: Spot {
    0
      <= piled_at(before.piles, spot) - piled_at(after.piles, spot)
      <= takers(before.ants, after.ants, after.ants.size, spot, fences)
  }
}

pub spec fn piled_at(piles: [Pile], spot: Spot) -> Int {
  piles.sum(pile => if pile.spot == spot { pile.crumbs } else { 0 })
}

pub spec fn heaped_at(piles: [Pile], spot: Spot) -> Int {
  piles.sum(pile => if pile.is_heap and pile.spot == spot { pile.crumbs } else { 0 })
}

// The crumbs at this spot that are in ordinary piles.
pub spec fn loose_at(piles: [Pile], spot: Spot) -> Int {
  piled_at(piles, spot) - heaped_at(piles, spot)
}

// No heap has grown, and nor has any other pile.
spec fn has_no_growth(before: [Pile], after: [Pile]) -> Bool {
  every spot: Spot {
    heaped_at(after, spot) <= heaped_at(before, spot)
      and loose_at(after, spot) <= loose_at(before, spot)
  }
}

// How many of the first `count` ants have picked up a crumb while they touched a pile at this spot.
pub spec fn takers(before: [Ant], after: [Ant], count: Int, spot: Spot, fences: Fences) -> Int {
  require 0 <= count <= before.size and count <= after.size

  range_list(0, count).sum(index => crumbs_taken(before[index], after[index], spot, fences))
}

// The 20 pixels are written out, so that a slip in pile_radius or is_at can't change the rule too.
spec fn crumbs_taken(before: Ant, after: Ant, spot: Spot, fences: Fences) -> Int {
  touches =
    after.spot.distance_to(spot) < 20.0 and fences.has_shortest_way(after.spot.cell(), spot.cell())
  if touches and after.has_crumb() and not before.has_crumb() { 1 } else { 0 }
}

// These are the four numbers that the page shows.
pub proof fn crumbs_add_up(colony: Colony) {
  claim colony.on_ground() + colony.in_jaws() + colony.in_nest == colony.dropped
}

pub fn Colony.drop_crumbs(edit self, spot: Spot, crumbs: Int) {
  require crumbs > 0
  claim @dropped == old @dropped + crumbs and @on_ground() == old @on_ground() + crumbs
  claim identical(@ants, old @ants)

  @piles.push(Pile { spot, crumbs })
  @dropped += crumbs
}

// Adds one crumb to the heap at this spot. An empty heap isn't among the piles.
pub fn Colony.add_to_heap(edit self, spot: Spot) {
  require @heap_at(spot) < heap_limit
  claim @dropped == old @dropped + 1 and identical(@ants, old @ants)

  if @piles.find_where(pile => pile.is_heap and pile.spot == spot) is some(index) {
    @piles[index].crumbs += 1
  } else {
    @piles.push(Pile { spot, crumbs: 1, is_heap: true })
  }

  @dropped += 1
}

// Makes ordinary piles of the heaps whose centers are less than `radius` pixels from the segment.
pub fn Colony.loosen_heaps_near(edit self, segment: Segment, radius: F64) {
  for edit pile in @piles {
    if segment.distance_to(pile.spot) < radius { pile.is_heap = false }
  }
}

// The crumbs in the nest go with it, and so do the ants that haven't come out yet.
pub fn Colony.move_nest(edit self, spot: Spot) {
  claim identical(self, Colony { ..old self, nest: spot, ants: @ants })
  claim are_rehoused(old @ants, @ants, spot)

  @nest = spot
  for edit ant in @ants {
    if not ant.is_outside() { ant.spot = spot }

    // A detour is measured from the old place, and would keep the ant at its fence for nothing.
    ant.detour = none
  }
}

// The ants that are inside are at the new nest. No other has moved, and none is on a detour.
pub spec fn are_rehoused(before: [Ant], after: [Ant], nest: Spot) -> Bool {
  after.size == before.size and every index, ant in before {
    spot = if ant.is_outside() { ant.spot } else { nest }
    identical(after[index], Ant { ..ant, spot, detour: none })
  }
}

// Gives every ant one turn.
pub fn Colony.tick(edit self, scent: Layer, fences: Fences, edit rng: Rng) {
  claim @dropped == old @dropped and @in_nest >= old @in_nest
  claim @in_nest == old @in_nest + deliveries(old @ants, @ants, @ants.size)
  claim is_one_stride(old @ants, @ants, fences)
  claim pens_keep_their_crumbs(old self, self, fences)
  claim piles_shrink_only_by_touch(old self, self, fences) and has_no_growth(old @piles, @piles)
  claim every index, ant in @ants {
    follows_instinct(ant, index, old self, scent, fences, old rng)
  }

  for index in 0..@ants.size {
    invariant @in_nest == old @in_nest + deliveries(old @ants, @ants, index)
    invariant has_no_new_pile(old @piles, @piles)
    invariant every spot: Spot {
      0
        <= piled_at(old @piles, spot) - piled_at(@piles, spot)
        <= takers(old @ants, @ants, index, spot, fences)
    }

    invariant every later in index..@ants.size { identical(@ants[later], old @ants[later]) }
    invariant identical(rng, luck_of(index, old self, scent, fences, old rng))
    invariant every done in 0..index {
      follows_instinct(@ants[done], done, old self, scent, fences, old rng)
    }

    @give_turn(index, scent, fences, edit rng)

    // Without this step, the proof needs the longer search.
    prove follows_instinct(@ants[index], index, old self, scent, fences, old rng)
  }
}

fn Colony.give_turn(edit self, index: Int, scent: Layer, fences: Fences, edit rng: Rng) {
  require 0 <= index < @ants.size
  claim @dropped == old @dropped and @in_nest >= old @in_nest
  claim @ants.size == old @ants.size
  claim @in_nest == old @in_nest + crumbs_let_go(old @ants[index], @ants[index])
  claim every other in 0..@ants.size { other == index or identical(@ants[other], old @ants[other]) }
  claim fences.allows(old @ants[index].spot.cell(), @ants[index].spot.cell())
  claim pens_keep_their_crumbs(old self, self, fences) and has_no_new_pile(old @piles, @piles)
  claim every spot: Spot {
    0
      <= piled_at(old @piles, spot) - piled_at(@piles, spot)
      <= crumbs_taken(old @ants[index], @ants[index], spot, fences)
  }

  claim has_no_growth(old @piles, @piles)

  // An ant that touches a heap leaves every other pile alone.
  claim if touches_heap(@ants[index].spot, old @piles, fences) {
    every spot: Spot { loose_at(@piles, spot) == loose_at(old @piles, spot) }
  }

  spec turn = blind_turn(old @ants[index], old @nest, scent, fences, old rng)
  claim identical(rng, turn.rng) and turn.may_end_as(@ants[index], old @piles, fences)

  var ant = @ants[index]
  take_step(edit ant, @nest, scent, fences, 2.0 * rng.float() - 1.0)
  if ant.errand != :searching and is_at(ant.spot, @nest, nest_radius, fences) {
    if ant.has_crumb() { @in_nest += 1 }
    ant.begin(:searching)
    ant.heading = tau * rng.float()
  } else if not ant.has_crumb() and take_crumb(edit @piles, ant, fences, edit rng) {
    ant.begin(:carrying)
  }

  proof strides_keep_their_side(fences, @ants[index].spot.cell(), ant.spot.cell())
  @ants[index] = ant
}

// How many of the first `count` ants have let go of a crumb.
pub spec fn deliveries(before: [Ant], after: [Ant], count: Int) -> Int {
  require 0 <= count <= before.size and count <= after.size

  range_list(0, count).sum(index => crumbs_let_go(before[index], after[index]))
}

spec fn crumbs_let_go(before: Ant, after: Ant) -> Int {
  if before.has_crumb() and not after.has_crumb() { 1 } else { 0 }
}

spec fn touches_heap(spot: Spot, piles: [Pile], fences: Fences) -> Bool {
  opaque  // Looking inside this slows the proof of Colony.tick.

  any pile in piles { pile.is_heap and is_at(spot, pile.spot, 20.0, fences) }
}

spec fn has_no_new_pile(before: [Pile], after: [Pile]) -> Bool {
  every pile in after {
    any earlier in before { earlier.spot == pile.spot }
  }
}

// No ant has come or gone, and each has made at most one stride, which no fence was in the way of.
pub spec fn is_one_stride(before: [Ant], after: [Ant], fences: Fences) -> Bool {
  after.size == before.size and every index in 0..after.size {
    fences.allows(before[index].spot.cell(), after[index].spot.cell())
  }
}

fn take_step(edit ant: Ant, nest: Spot, scent: Layer, fences: Fences, whim: F64) {
  if ant.is_outside() {
    ant.steer(sense(ant.spot, ant.heading, nest, scent, fences), whim)
    ant.walk(fences)
  } else {
    ant.ticks_of_rest -= 1
  }
}

// Returns false if there's no pile here, or if the ant overlooks it or is still in the nest.
fn take_crumb(edit piles: List<Pile>, ant: Ant, fences: Fences, edit rng: Rng) -> Bool {
  if not rng.chance(chance_of_noticing) or not ant.is_outside() { return false }

  spot = ant.spot
  first = piles.find_where(pile => is_at(spot, pile.spot, pile_radius, fences)) else return false
  heap = piles.find_where(pile => pile.is_heap and is_at(spot, pile.spot, pile_radius, fences))
  index = heap else first
  if piles[index].crumbs == 1 { _ = piles.remove(index) } else { piles[index].crumbs -= 1 }
  true
}

// Being close isn't enough, or crumbs would be passed through a fence.
fn is_at(spot: Spot, place: Spot, radius: F64, fences: Fences) -> Bool {
  spot.distance_to(place) < radius and fences.has_direct_way(spot.cell(), place.cell())
}
