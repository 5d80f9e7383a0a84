// How a ring is closed if it runs on past its start.
import ./grid { Segment, Spot }
import ./posts { Post, posts_along }
import ./sketch { Mark, closing_gap }

// A drag has left its start once it's more than this many pixels away.
const leaving_distance = 54.0

// The fence from where the hand passed nearest to its start, back to that start. The trail has every
// spot where the hand was seen, and the pass may lie anywhere between two of them.
pub fn find_join(trail: Mark) -> Segment? {
  start = trail.start
  left_at = try trail.points.find_where(spot => spot.distance_to(start) > leaving_distance)
  pass = try trail.segments()[left_at + 2..].min_by(segment => segment.distance_to(start))
  if pass.distance_to(start) >= closing_gap { return none }

  // A fence is a staircase, so a join to the straight line itself could stop a post short of it.
  nearest = pass.nearest_to(start)
  post = try posts_along(pass).min_by(post => post.spot().distance_to(nearest))
  Segment { from: post.spot(), to: start }
}
