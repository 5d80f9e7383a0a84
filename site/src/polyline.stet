// A line of straight segments, such as a mark's, or the one that the doodler's hand took.
import ./grid { Segment, Spot }

pub data Polyline { start: Spot, points: [Spot] }

// Where the line has got to after this many points.
pub spec fn Polyline.corner(self, index: Int) -> Spot {
  require 0 <= index <= @points.size

  if index == 0 { @start } else { @points[index - 1] }
}

pub spec fn Polyline.segment_at(self, index: Int) -> Segment {
  require 0 <= index <= @points.size

  Segment { from: @corner(max(index - 1, 0)), to: @corner(index) }
}

pub spec fn Polyline.is_ring(self) -> Bool { @corner(@points.size) == @start }

// The first has no length, so that a press without a drag leaves a dot or a pile.
pub fn Polyline.segments(self) -> List<Segment> {
  claim result.size == @points.size + 1
  claim every index, segment in result { segment == @segment_at(index) }

  var segments: List<Segment> = [Segment { from: @start, to: @start }]
  for index, to in @points { segments.push(Segment { from: segments[index].to, to }) }

  segments
}
