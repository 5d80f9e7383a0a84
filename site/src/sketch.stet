// What the doodler did, mark by mark. The ants never change it, so it can be given to them again.
import json { Json }
import ./grid { Segment, Spot, grains_across, grains_per_pixel }
import ./joins { find_join }
import ./posts { Post }

// `spacing` is how many pixels a drag goes before it marks another point. A fence may do so sooner.
// It's none for a tool that marks only where it's pressed.
pub table Tool | label: Str | spacing: F64? {
  scent        | "Scent"    | 3.0
  crumbs       | "Crumbs"   | 60.0
  cracker      | "Cracker"  | none
  fence        | "Fence"    | 3.0
  eraser       | "Eraser"   | 3.0
  nest         | "Nest"     | none
}

// A fence that comes back within this many pixels of its start was meant to be a ring.
pub const closing_gap = 36.0

// The end of any other fence was meant to reach the paper's edge, if it's within this many grains.
const edge_gap = 12 * grains_per_pixel

// One press and drag of a tool.
pub data Mark { tool: Tool, start: Spot, points: List<Spot> = [] }

// `nest` is where the nest was before any mark moved it.
pub data Sketch { nest: Spot, marks: List<Mark> = [] }

Tool is Json
Mark is Json
Sketch is Json

pub fn Sketch.blank() -> Sketch { Sketch { nest: Spot.from_pixels(360.0, 640.0) } }

// Where the nest was last put.
pub fn Sketch.latest_nest(self) -> Spot {
  claim if @marks.all(mark => mark.tool != :nest) { result == @nest }
  claim every index, mark in @marks {
    is_last = every later in index + 1..@marks.size { @marks[later].tool != :nest }
    if mark.tool == :nest and is_last { result == mark.start }
  }

  @marks.last_where(mark => mark.tool == :nest)?.start else @nest
}

fn Mark.end(self) -> Spot { @points.last() else @start }

// Where the drag had got to after this many points.
pub spec fn Mark.corner(self, index: Int) -> Spot {
  require 0 <= index <= @points.size

  if index == 0 { @start } else { @points[index - 1] }
}

pub spec fn Mark.segment_at(self, index: Int) -> Segment {
  require 0 <= index <= @points.size

  Segment { from: @corner(max(index - 1, 0)), to: @corner(index) }
}

pub spec fn Mark.is_ring(self) -> Bool { @corner(@points.size) == @start }

// Whether this is the earlier mark with that segment added at its end, or with nothing added.
pub spec fn Mark.grew_by(self, added: Segment?, earlier: Mark) -> Bool {
  segment = added else return self == earlier
  @tool == earlier.tool
    and @start == earlier.start
    and @points == earlier.points + [segment.to]
    and segment == @segment_at(@points.size)
}

// The first has no length, so that a press without a drag leaves a dot or a pile.
pub fn Mark.segments(self) -> List<Segment> {
  claim result.size == @points.size + 1
  claim every index, segment in result { segment == @segment_at(index) }

  var segments: List<Segment> = [Segment { from: @start, to: @start }]
  for index, to in @points { segments.push(Segment { from: segments[index].to, to }) }

  segments
}

// Returns the segment that was added, or none if the drag hasn't gone far enough yet.
pub fn Mark.extend(edit self, to: Spot) -> Segment? {
  claim @grew_by(result, old self)
  claim if @tool is :cracker | :nest { result is none }

  // However slowly the hand moves, a fence gets as far as it does, and as near to the edge.
  claim if @tool == :fence { Post.nearest(@corner(@points.size)) == Post.nearest(to) }
  claim if @tool == :fence {
    Post.nearest(carried_to_edge(@corner(@points.size))) == Post.nearest(carried_to_edge(to))
  }

  spacing = @tool.spacing else return none
  is_new_post = @tool == :fence and posts_for(to) != posts_for(@end())
  if is_new_post or @end().distance_to(to) >= spacing { @add(to) } else { none }
}

// The post that a fence has reached, and the one that it would be carried to if it ended there.
fn posts_for(end: Spot) -> (Post, Post) { (Post.nearest(end), Post.nearest(carried_to_edge(end))) }

// Ends the drag, and returns the segments that this adds to the mark. `trail` is the same drag with
// no spot left out.
pub fn Mark.finish(edit self, trail: Mark) -> List<Segment> {
  require trail.start == @start

  spec found = find_join(trail)

  // The corner at which the drag's own fence begins, after any join.
  spec first = if found is none {
    0
  } else if carried_to_edge(old @start) == old @start {
    1
  } else {
    2
  }

  // A fence that doesn't end at its start never stops just short of the paper's edge.
  claim if @tool == :fence and @end() != old @start {
    leaves_no_sliver(@corner(first)) and leaves_no_sliver(@end())
  }

  claim if @tool == :fence and @end() != old @start {
    @corner(first) == carried_to_edge(old @start) and @end() == carried_to_edge(old @end())
  }

  claim if @tool == :fence and @end() != old @start and found is some(segment) {
    @segment_at(1) == segment and result.has(segment)
  }

  // The whole drag is kept, after whatever was put before it.
  spec lead = first + (if carried_to_edge(old @start) == old @start { 0 } else { 1 })
  claim if @tool == :fence and @end() != old @start {
    every index in 0..=(old @points).size { @corner(lead + index) == (old self).corner(index) }
  }

  claim @tool == old @tool
  claim if @tool != :fence { identical(self, old self) and result.is_empty() }

  if @close_ring() is some(closing) { return [closing] }
  if @tool != :fence or @end() == @start { return [] }

  var added = @reach_edges()
  join = find_join(trail) else return added

  // A mark is one line, so from the join it goes out to any edge that the start was carried to, and
  // comes back over the same rails.
  if @start != join.to { _ = @begin_at(join.to) }
  added.push(@begin_at(join.from))
  added
}

fn Mark.reach_edges(edit self) -> List<Segment> {
  spec first = old @start
  spec last = old @end()
  claim @tool == old @tool and @start == carried_to_edge(first)
  claim @points
    == (if @start == first { [] } else { [first] })
      + old @points
      + (if carried_to_edge(last) == last { [] } else { [carried_to_edge(last)] })

  (start, end) = (carried_to_edge(@start), carried_to_edge(@end()))
  var added = List<Segment>()
  if end != @end() { added.push(@add(end)) }
  if start != @start { added.push(@begin_at(start)) }

  added
}

// A spot that isn't near an edge stays where it is.
fn carried_to_edge(spot: Spot) -> Spot {
  claim if is_near_edge(spot) { is_on_edge(result) } else { result == spot }

  // It goes straight to the nearest edge, which in a tie is the left or the right one.
  claim (result.x - spot.x).abs() + (result.y - spot.y).abs() <= grains_to_edge(spot)
  claim if min(spot.x, grains_across - spot.x) == grains_to_edge(spot) {
    result.y == spot.y
  } else {
    result.x == spot.x
  }

  (across, down) = (min(spot.x, grains_across - spot.x), min(spot.y, grains_across - spot.y))
  if min(across, down) > edge_gap { return spot }

  far_edge = grains_across - 1
  if across <= down {
    Spot { ..spot, x: if spot.x == across { 0 } else { far_edge } }
  } else {
    Spot { ..spot, y: if spot.y == down { 0 } else { far_edge } }
  }
}

spec fn leaves_no_sliver(end: Spot) -> Bool { is_on_edge(end) or not is_near_edge(end) }

spec fn is_on_edge(spot: Spot) -> Bool {
  min(spot.x, spot.y) == 0 or max(spot.x, spot.y) == grains_across - 1
}

spec fn is_near_edge(spot: Spot) -> Bool { grains_to_edge(spot) <= 12 * grains_per_pixel }

spec fn grains_to_edge(spot: Spot) -> Int {
  min(min(spot.x, spot.y), grains_across - max(spot.x, spot.y))
}

// If a fence has come most of the way back to its start, this adds the segment that closes it.
pub fn Mark.close_ring(edit self) -> Segment? {
  claim @grew_by(result, old self)
  claim if result is not none { @tool == :fence and @is_ring() }

  gap = @end().distance_to(@start)
  has_come_back = @points.any(point => point.distance_to(@start) > 1.5 * gap)
  if @tool == :fence and gap < closing_gap and has_come_back { @add(@start) } else { none }
}

fn Mark.add(edit self, to: Spot) -> Segment {
  from = @end()
  @points.push(to)
  Segment { from, to }
}

fn Mark.begin_at(edit self, from: Spot) -> Segment {
  to = @start
  @points.insert(0, to)
  @start = from
  Segment { from, to }
}
