// The crackers on the paper. Their heaps are among the colony's piles, and no ant is told of them.
import ./grid { Spot }

const packet_size = 12

// In pixels, from center to center.
const least_gap = 40.0

pub data Cracker { spot: Spot }

pub type Refusal = too_close | none_left

// The limits are written out in the claims, so that a slip in a constant can't change the rule too.
pub type Crackers { pub readonly all: List<Cracker> = [] }
  claim @all.size <= 12
  claim every later in 0..@all.size {
    every earlier in 0..later {
      not (@all[earlier].spot.distance_to(@all[later].spot) < 40.0)
    }
  }

pub fn Crackers.new() -> Crackers { Crackers {} }

pub fn Crackers.spots(self) -> List<Spot> { @all.map(cracker => cracker.spot) }

// Why a cracker can't be put down here, or none if it can.
pub fn Crackers.refusal_at(self, spot: Spot) -> Refusal? {
  spec is_taken = any cracker in @all { cracker.spot.distance_to(spot) < 40.0 }
  claim (result == :too_close) == is_taken
  claim (result == :none_left) == (not is_taken and @all.size == 12)

  if @all.any(cracker => cracker.spot.distance_to(spot) < least_gap) { return :too_close }
  if @all.size >= packet_size { :none_left } else { none }
}

pub fn Crackers.put_down(edit self, spot: Spot) {
  if @refusal_at(spot) is none { @all.push(Cracker { spot }) }
}
