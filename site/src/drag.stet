// How a press and drag of a tool becomes a mark. Each step returns the segments that it adds, which
// the caller applies to the sheet.
import ./closing { add_join, close_from_end, find_join }
import ./edges { carried_to_edge, leaves_no_sliver, reach_edges, way_to_edge }
import ./grid { Segment, Spot }
import ./polyline { Polyline }
import ./posts { Post }
import ./sketch { Mark, Tool }

// The mark leaves out a slow hand's smallest moves, and `seen` has them all.
pub type Drag { pub readonly mark: Mark, seen: List<Spot> = [] }

pub fn Drag.new(tool: Tool, start: Spot) -> Drag { Drag { mark: Mark { tool, start } } }

fn Drag.route(self) -> Polyline { Polyline { start: @mark.start, points: @seen } }

// Returns none if the hand hasn't gone far enough yet to add a segment.
pub fn Drag.extend(edit self, to: Spot) -> Segment? {
  claim @mark.grew_by(result, old @mark) and @seen == old @seen + [to]
  claim if @mark.tool is :cracker | :nest { result is none }

  // However slowly the hand moves, a fence gets as far as it does, and as near to the edge.
  claim if @mark.tool == :fence {
    Post.nearest(@mark.end()) == Post.nearest(to)
      and Post.nearest(carried_to_edge(@mark.end())) == Post.nearest(carried_to_edge(to))
  }

  @seen.push(to)
  spacing = @mark.tool.spacing else return none
  is_new_post = @mark.tool == :fence and posts_for(to) != posts_for(@mark.end())
  if is_new_post or @mark.end().distance_to(to) >= spacing { @mark.go_on_to(to) } else { none }
}

// The post that a fence has reached, and the one that it would be carried to if it ended there.
fn posts_for(end: Spot) -> (Post, Post) { (Post.nearest(end), Post.nearest(carried_to_edge(end))) }

// A finished mark, and the segments that finishing it added.
pub data Finished { mark: Mark, added: List<Segment> = [] }

// Only a fence gains anything. If it ends near its start, it's closed from there. Otherwise its
// ends are carried to any edge that they're near, and it's given a join if it ran past its start.
pub fn Drag.finish(self) -> Finished {
  claim result.mark.tool == @mark.tool
  claim if @mark.tool != :fence { identical(result.mark, @mark) and result.added.is_empty() }
  claim if @mark.tool == :fence and result.mark.end() != @mark.start {
    result.completes(@mark, find_join(@route()))
  }

  var mark = @mark
  if mark.tool != :fence { return Finished { mark } }
  if close_from_end(edit mark) is some(closing) { return Finished { mark, added: [closing] } }
  if mark.end() == mark.start { return Finished { mark } }

  var added = reach_edges(edit mark)
  if find_join(@route()) is some(join) { added.push(add_join(edit mark, join)) }

  Finished { mark, added }
}

// The fence is all that was drawn, between the corners that its ends have gained. It doesn't stop
// just short of the edge, and it begins with its join, if it has one.
spec fn Finished.completes(self, drawn: Mark, join: Segment?) -> Bool {
  @mark.corners() == lead_in(drawn.start, join) + drawn.corners() + way_to_edge(drawn.end())
    and leaves_no_sliver(@mark.end())
    and match join {
      some(segment) => @mark.line().segment_at(1) == segment and @added.has(segment)
      none => leaves_no_sliver(@mark.start)
    }
}

// The corners that come before the spot where the drag began.
spec fn lead_in(start: Spot, join: Segment?) -> [Spot] {
  edge = way_to_edge(start)
  match join {
    none => edge
    some(segment) if edge.is_empty() => [segment.from]
    some(segment) => [segment.from, start] + edge
  }
}
