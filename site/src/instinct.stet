// The rule for an ant's whole turn, which Colony.tick is proved to follow. The page never runs it.
// It's given no piles and no drawing, so nothing that follows it can steer by those. Keep it apart
// from the colony's code, or one slip would change both.
import math { tau }
import random { Rng }
import ./ant { Ant }
import ./colony { Colony, Pile, chance_of_noticing, nest_radius, pile_radius }
import ./fences { Fences }
import ./grid { Cell, Spot }
import ./layer { Layer }
import ./senses { could_smell, sense, senses_are_local }

pub data Turn {
  ant: Ant,
  // Whether it will pick up a crumb, if it turns out to be standing at a pile.
  is_looking_down: Bool,
  // The random numbers that are left for the next ant.
  rng: Rng,
}

pub fn blind_turn(before: Ant, nest: Spot, scent: Layer, fences: Fences, luck: Rng) -> Turn {
  var ant = before, rng = luck
  whim = 2.0 * rng.float() - 1.0
  if ant.is_outside() {
    ant.steer(sense(before.spot, before.heading, nest, scent, fences), whim)
    ant.walk(fences)
  } else {
    ant.ticks_of_rest -= 1
  }

  if ant.errand != :searching and can_touch(ant.spot, nest, nest_radius, fences) {
    ant.begin(:searching)
    ant.heading = tau * rng.float()
    return Turn { ant, is_looking_down: false, rng }
  }

  is_looking_down = not ant.has_crumb() and rng.chance(chance_of_noticing) and ant.is_outside()
  Turn { ant, is_looking_down, rng }
}

fn can_touch(spot: Spot, place: Spot, radius: F64, fences: Fences) -> Bool {
  spot.distance_to(place) < radius and fences.has_direct_way(spot.cell(), place.cell())
}

fn with_crumb(take ant: Ant) -> Ant {
  ant.begin(:carrying)
  ant
}

// The one difference that a pile can make is that an ant which touches it picks up a crumb.
pub spec fn Turn.may_end_as(self, ant: Ant, piles: [Pile], fences: Fences) -> Bool {
  finds_crumb = @is_looking_down
    and any pile in piles { can_touch(@ant.spot, pile.spot, pile_radius, fences) }
  identical(ant, @ant) or (finds_crumb and identical(ant, with_crumb(@ant)))
}

// The random numbers that are left for the ant with this index, by those that go before it.
pub spec fn luck_of(index: Int, colony: Colony, scent: Layer, fences: Fences, rng: Rng) -> Rng {
  require 0 <= index <= colony.ants.size

  if index == 0 { return rng }
  luck = luck_of(index - 1, colony, scent, fences, rng)
  blind_turn(colony.ants[index - 1], colony.nest, scent, fences, luck).rng
}

// Whether a tick may turn the colony's ant with this index into `ant`.
pub spec fn follows_instinct(
  ant: Ant,
  index: Int,
  colony: Colony,
  scent: Layer,
  fences: Fences,
  rng: Rng,
) -> Bool {
  require 0 <= index < colony.ants.size

  luck = luck_of(index, colony, scent, fences, rng)
  turn = blind_turn(colony.ants[index], colony.nest, scent, fences, luck)
  turn.may_end_as(ant, colony.piles, fences)
}

// Scent that an ant couldn't smell makes no difference to any part of its turn.
pub proof fn turns_are_local(
  ant: Ant,
  nest: Spot,
  fences: Fences,
  rng: Rng,
  scent: Layer,
  other: Layer,
) {
  require every cell: Cell {
    if could_smell(ant.spot, cell, fences) { identical(scent.at(cell), other.at(cell)) }
  }

  claim identical(
    blind_turn(ant, nest, scent, fences, rng),
    blind_turn(ant, nest, other, fences, rng),
  )

  // The scent comes into a turn only by way of the senses.
  senses_are_local(ant.spot, ant.heading, nest, fences, scent, other)
}
