// The two ways to close a ring: from its end, or by a join if it runs on past its start. A `route`
// is the line through every spot where the hand was seen.
import ./grid { Segment }
import ./polyline { Polyline }
import ./posts { Post, posts_along }
import ./sketch { Mark }

// A fence that comes back within this many pixels of its start was meant to be a ring.
const closing_gap = 36.0

// A drag has left its start once it's more than this many pixels away.
const leaving_distance = 54.0

// If the fence has come most of the way back to its start, this adds the segment that closes it.
pub fn close_from_end(edit fence: Mark) -> Segment? {
  claim fence.grew_by(result, old fence)
  claim if result is not none { fence.line().is_ring() }

  start = fence.start
  gap = fence.end().distance_to(start)
  has_come_back = fence.points.any(point => point.distance_to(start) > 1.5 * gap)
  if gap < closing_gap and has_come_back { fence.go_on_to(start) } else { none }
}

// Puts the join before the fence, and returns it. A mark is one line, so if its start was carried
// to an edge, it goes out to there from the join, and comes back over the same rails.
pub fn add_join(edit fence: Mark, join: Segment) -> Segment {
  if fence.start != join.to { _ = fence.begin_at(join.to) }
  fence.begin_at(join.from)
}

// The fence from where the hand passed nearest to its start, back to that start.
pub fn find_join(route: Polyline) -> Segment? {
  claim (result is not none) == any index in 0..=route.points.size { is_pass(route, index) }
  claim if result is some(join) {
    any index in 0..=route.points.size {
      is_nearest_pass(route, index) and meets(join, route, index)
    }
  }

  pass = route.segments()[try nearest_pass(route)]
  nearest = pass.nearest_to(route.start)

  // A fence is a staircase, so a join to the straight line itself could stop a post short of it.
  post = try posts_along(pass).min_by(post => post.spot().distance_to(nearest))
  Segment { from: post.spot(), to: route.start }
}

// A quick hand may pass between two of its spots, so this looks at whole segments.
fn nearest_pass(route: Polyline) -> Int? {
  claim match result {
    some(index) => 0 <= index <= route.points.size and is_nearest_pass(route, index)
    none => every index in 0..=route.points.size { not is_pass(route, index) }
  }

  var nearest: Int? = none, smallest_gap = closing_gap, has_left = false
  for index, segment in route.segments() {
    invariant has_left == has_left_within(route, index)
    invariant match nearest {
      some(found) =>
        0 <= found < index and is_pass(route, found) and smallest_gap == gap_at(route, found)
      none => smallest_gap == 36.0
    }

    invariant every done in 0..index {
      if is_pass(route, done) { smallest_gap <= gap_at(route, done) and nearest is not none }
    }

    if segment.from.distance_to(route.start) > leaving_distance { has_left = true }
    gap = segment.distance_to(route.start)
    if has_left and gap < smallest_gap {
      nearest = index
      smallest_gap = gap
    }
  }

  nearest
}

// The 54 and 36 pixels are written out, so that a slip in a constant can't change the rule too.
spec fn has_left_within(route: Polyline, segments: Int) -> Bool {
  require 0 <= segments <= route.points.size + 1

  any index in 0..segments { route.segment_at(index).from.distance_to(route.start) > 54.0 }
}

spec fn is_pass(route: Polyline, index: Int) -> Bool {
  require 0 <= index <= route.points.size

  has_left_within(route, index + 1) and gap_at(route, index) < 36.0
}

spec fn gap_at(route: Polyline, index: Int) -> F64 {
  require 0 <= index <= route.points.size

  route.segment_at(index).distance_to(route.start)
}

spec fn is_nearest_pass(route: Polyline, index: Int) -> Bool {
  require 0 <= index <= route.points.size

  is_pass(route, index) and every other in 0..=route.points.size {
    if is_pass(route, other) { gap_at(route, index) <= gap_at(route, other) }
  }
}

// Whether the join runs to the route's start, from a post of the fence along this segment.
pub spec fn meets(join: Segment, route: Polyline, index: Int) -> Bool {
  require 0 <= index <= route.points.size

  join.to == route.start and posts_along(route.segment_at(index)).has(Post.nearest(join.from))
}
