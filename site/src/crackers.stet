// The crackers on the paper. Their heaps are among the colony's piles, and no ant is told of them.
import ./ant { ticks_per_second }
import ./colony { Colony, heap_limit, heaped_at, loose_at }
import ./grid { Segment, Spot, cell_count }

const packet_size = 12

// In pixels, from center to center.
const least_gap = 40.0

const ticks_between_turns = ticks_per_second / 2

// `last_shed` is the tick of its latest crumb, or 0 if it hasn't shed one.
pub data Cracker { spot: Spot, last_shed: Int = 0 }

pub type CrackerRefusal = too_close | none_left

// The limits are written out in the claims, so that a slip in a constant can't change the rule too.
pub type Crackers { pub readonly all: List<Cracker> = [] }
  claim @all.size <= 12
  claim every later in 0..@all.size {
    every earlier in 0..later {
      not (@all[earlier].spot.distance_to(@all[later].spot) < 40.0)
    }
  }

pub fn Crackers.new() -> Crackers { Crackers {} }

pub fn Crackers.spots(self) -> List<Spot> { @all.map(cracker => cracker.spot) }

// Why a cracker can't be put down here, or none if it can.
pub fn Crackers.refusal_at(self, spot: Spot) -> CrackerRefusal? {
  spec is_taken = any cracker in @all { cracker.spot.distance_to(spot) < 40.0 }
  claim (result == :too_close) == is_taken
  claim (result == :none_left) == (not is_taken and @all.size == 12)

  if @all.any(cracker => cracker.spot.distance_to(spot) < least_gap) { return :too_close }
  if @all.size >= packet_size { :none_left } else { none }
}

pub fn Crackers.put_down(edit self, spot: Spot) {
  if @refusal_at(spot) is none { @all.push(Cracker { spot }) }
}

pub fn Crackers.remove_near(edit self, segment: Segment, radius: F64) {
  @all.retain(cracker => not (segment.distance_to(cracker.spot) < radius))
}

// Gives each cracker its turn, if the colony's clock has just reached a half second.
pub fn Crackers.shed(edit self, edit colony: Colony, ticks: Int, is_sheltered: [Bool]) {
  proved require is_sheltered.size == cell_count
  proved require every cracker in @all { cracker.last_shed < ticks }
  claim @have_taken_turns(old self, colony, ticks, is_sheltered)
  claim @account_for(old colony, colony, ticks)

  if ticks % ticks_between_turns != 0 { return }

  for index in 0..@all.size {
    spot = @all[index].spot
    if not is_sheltered[spot.cell().index()] and colony.heap_at(spot) < heap_limit {
      colony.add_to_heap(spot)
      @all[index].last_shed = ticks
    }
  }
}

// Each cracker stays where it was. It has shed only if it's unsheltered and this tick is a half
// second, and then nothing but a full heap has stopped it.
pub spec fn Crackers.have_taken_turns(
  self,
  earlier: Crackers,
  colony: Colony,
  ticks: Int,
  is_sheltered: [Bool],
) -> Bool {
  @all.size == earlier.all.size and every index, cracker in @all {
    may_shed = ticks % 30 == 0 and not cracker.spot.cell().is_in(is_sheltered)
    if cracker.last_shed == ticks {
      may_shed and cracker.spot == earlier.all[index].spot
    } else {
      cracker == earlier.all[index]
        and (not may_shed or heaped_at(colony.piles, cracker.spot) == 50)
    }
  }
}

// The colony differs only by one crumb on the heap of each cracker that has shed in this tick.
spec fn Crackers.account_for(self, before: Colony, after: Colony, ticks: Int) -> Bool {
  identical(after.ants, before.ants)
    and after.nest == before.nest
    and after.in_nest == before.in_nest
    and after.dropped == before.dropped + @shed_in_all(ticks)
    and (every patch: List<Bool> {
      after.crumbs_in(patch) == before.crumbs_in(patch) + @shed_in(patch, ticks)
    })
    and every spot: Spot {
      heaped_at(after.piles, spot) == heaped_at(before.piles, spot) + @shed_at(spot, ticks)
        and loose_at(after.piles, spot) == loose_at(before.piles, spot)
    }
}

// These count the crumbs that were shed in one tick, which has to be the latest.
pub spec fn Crackers.shed_in_all(self, ticks: Int) -> Int {
  @all.count(cracker => cracker.last_shed == ticks)
}

pub spec fn Crackers.shed_in(self, patch: [Bool], ticks: Int) -> Int {
  @all.count(cracker => cracker.last_shed == ticks and cracker.spot.cell().is_in(patch))
}

pub spec fn Crackers.shed_at(self, spot: Spot, ticks: Int) -> Int {
  @all.count(cracker => cracker.last_shed == ticks and cracker.spot == spot)
}
