// How a ring is closed if it runs on past its start. A trail has every spot where the hand was
// seen.
import ./grid { Segment }
import ./posts { Post, posts_along }
import ./sketch { Mark, closing_gap }

// A drag has left its start once it's more than this many pixels away.
const leaving_distance = 54.0

// The fence from where the hand passed nearest to its start, back to that start.
pub fn find_join(trail: Mark) -> Segment? {
  claim (result is not none) == any index in 0..=trail.points.size { is_pass(trail, index) }
  claim if result is some(join) {
    any index in 0..=trail.points.size {
      is_nearest_pass(trail, index) and meets(join, trail, index)
    }
  }

  pass = trail.segments()[try nearest_pass(trail)]
  nearest = pass.nearest_to(trail.start)

  // A fence is a staircase, so a join to the straight line itself could stop a post short of it.
  post = try posts_along(pass).min_by(post => post.spot().distance_to(nearest))
  Segment { from: post.spot(), to: trail.start }
}

// A quick hand may pass between two of its spots, so this looks at whole segments.
fn nearest_pass(trail: Mark) -> Int? {
  claim match result {
    some(index) => 0 <= index <= trail.points.size and is_nearest_pass(trail, index)
    none => every index in 0..=trail.points.size { not is_pass(trail, index) }
  }

  var nearest: Int? = none, smallest_gap = closing_gap, has_left = false
  for index, segment in trail.segments() {
    invariant has_left == has_left_within(trail, index)
    invariant match nearest {
      some(found) =>
        0 <= found < index and is_pass(trail, found) and smallest_gap == gap_at(trail, found)
      none => smallest_gap == 36.0
    }

    invariant every done in 0..index {
      if is_pass(trail, done) { smallest_gap <= gap_at(trail, done) and nearest is not none }
    }

    if segment.from.distance_to(trail.start) > leaving_distance { has_left = true }
    gap = segment.distance_to(trail.start)
    if has_left and gap < smallest_gap {
      nearest = index
      smallest_gap = gap
    }
  }

  nearest
}

// The 54 and 36 pixels are written out, so that a slip in a constant can't change the rule too.
spec fn has_left_within(trail: Mark, segments: Int) -> Bool {
  require 0 <= segments <= trail.points.size + 1

  any index in 0..segments { trail.segment_at(index).from.distance_to(trail.start) > 54.0 }
}

spec fn is_pass(trail: Mark, index: Int) -> Bool {
  require 0 <= index <= trail.points.size

  has_left_within(trail, index + 1) and gap_at(trail, index) < 36.0
}

spec fn gap_at(trail: Mark, index: Int) -> F64 {
  require 0 <= index <= trail.points.size

  trail.segment_at(index).distance_to(trail.start)
}

spec fn is_nearest_pass(trail: Mark, index: Int) -> Bool {
  require 0 <= index <= trail.points.size

  is_pass(trail, index) and every other in 0..=trail.points.size {
    if is_pass(trail, other) { gap_at(trail, index) <= gap_at(trail, other) }
  }
}

// Whether the join runs to the trail's start, from a post of the fence along this segment.
pub spec fn meets(join: Segment, trail: Mark, index: Int) -> Bool {
  require 0 <= index <= trail.points.size

  join.to == trail.start and posts_along(trail.segment_at(index)).has(Post.nearest(join.from))
}
