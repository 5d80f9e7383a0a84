// How a fence that ends just short of the paper's edge is carried to it.
import ./grid { Segment, Spot, grains_across, grains_per_pixel }
import ./sketch { Mark }

// An end was meant to reach the edge if it's within this many grains.
const edge_gap = 12 * grains_per_pixel

// Returns the segments that this adds to the fence.
pub fn reach_edges(edit fence: Mark) -> List<Segment> {
  spec drawn = old fence
  claim fence.tool == drawn.tool
  claim fence.corners() == way_to_edge(drawn.start) + drawn.corners() + way_to_edge(drawn.end())

  (start, end) = (carried_to_edge(fence.start), carried_to_edge(fence.end()))
  var added = List<Segment>()
  if end != fence.end() { added.push(fence.go_on_to(end)) }
  if start != fence.start { added.push(fence.begin_at(start)) }

  added
}

// The corner that a fence gains beyond this end, if it gains one.
pub spec fn way_to_edge(end: Spot) -> [Spot] {
  if carried_to_edge(end) == end { [] } else { [carried_to_edge(end)] }
}

// A spot that isn't near an edge stays where it is.
pub fn carried_to_edge(spot: Spot) -> Spot {
  claim if is_near_edge(spot) { is_on_edge(result) } else { result == spot }
  claim leaves_no_sliver(result)

  // It goes straight to the nearest edge, which in a tie is the left or the right one.
  claim (result.x - spot.x).abs() + (result.y - spot.y).abs() <= grains_to_edge(spot)
  claim if min(spot.x, grains_across - spot.x) == grains_to_edge(spot) {
    result.y == spot.y
  } else {
    result.x == spot.x
  }

  (across, down) = (min(spot.x, grains_across - spot.x), min(spot.y, grains_across - spot.y))
  if min(across, down) > edge_gap { return spot }

  far_edge = grains_across - 1
  if across <= down {
    Spot { ..spot, x: if spot.x == across { 0 } else { far_edge } }
  } else {
    Spot { ..spot, y: if spot.y == down { 0 } else { far_edge } }
  }
}

// Whether a fence that ends here doesn't stop just short of the edge.
pub spec fn leaves_no_sliver(end: Spot) -> Bool { is_on_edge(end) or not is_near_edge(end) }

spec fn is_on_edge(spot: Spot) -> Bool {
  min(spot.x, spot.y) == 0 or max(spot.x, spot.y) == grains_across - 1
}

spec fn is_near_edge(spot: Spot) -> Bool { grains_to_edge(spot) <= 12 * grains_per_pixel }

spec fn grains_to_edge(spot: Spot) -> Int {
  min(min(spot.x, spot.y), grains_across - max(spot.x, spot.y))
}
