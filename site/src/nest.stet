// Where the nest may be moved to.
import ./fences { Fences }
import ./grid { Spot, grains_across, grains_per_pixel }

// In grains, from the nest's center to the paper's edge.
const least_margin = 30 * grains_per_pixel

pub type NestRefusal = no_room | fenced_off

// Why the nest can't be moved to this spot, or none if it can. A move into or out of a pen would
// take ants and crumbs through its fence, and end the shelter of what's beyond that.
pub fn refusal_to_move(nest: Spot, spot: Spot, fences: Fences) -> NestRefusal? {
  // The limits are written out, so that a slip in least_margin can't change the rule too.
  spec has_room = 30 * 16 <= spot.x <= 690 * 16 and 30 * 16 <= spot.y <= 690 * 16
  claim (result == :no_room) == not has_room
  claim (result == :fenced_off) == (has_room and fences.separates(nest.cell(), spot.cell()))

  margin = min(min(spot.x, spot.y), grains_across - max(spot.x, spot.y))
  if margin < least_margin { return :no_room }
  if fences.cut_off_from(nest.cell())[spot.cell().index()] { :fenced_off } else { none }
}
