// What the doodler did, mark by mark. The ants never change it, so it can be given to them again.
import json { Json }
import ./grid { Segment, Spot }
import ./polyline { Polyline }

// `spacing` is how many pixels a drag goes before it marks another point. A fence may do so sooner.
// It's none for a tool that marks only where it's pressed.
pub table Tool | label: Str | spacing: F64? {
  scent        | "Scent"    | 3.0
  crumbs       | "Crumbs"   | 60.0
  cracker      | "Cracker"  | none
  fence        | "Fence"    | 3.0
  eraser       | "Eraser"   | 3.0
  nest         | "Nest"     | none
}

// One press and drag of a tool.
pub data Mark { tool: Tool, start: Spot, points: List<Spot> = [] }

// `nest` is where the nest was before any mark moved it.
pub data Sketch { nest: Spot, marks: List<Mark> = [] }

Tool is Json
Mark is Json
Sketch is Json

pub fn Sketch.blank() -> Sketch { Sketch { nest: Spot.from_pixels(360.0, 640.0) } }

// Where the nest was last put.
pub fn Sketch.latest_nest(self) -> Spot {
  claim if @marks.all(mark => mark.tool != :nest) { result == @nest }
  claim every index, mark in @marks {
    is_last = every later in index + 1..@marks.size { @marks[later].tool != :nest }
    if mark.tool == :nest and is_last { result == mark.start }
  }

  @marks.last_where(mark => mark.tool == :nest)?.start else @nest
}

pub fn Mark.line(self) -> Polyline {
  claim result.start == @start and result.points == @points

  Polyline { start: @start, points: @points }
}

pub fn Mark.end(self) -> Spot {
  claim result == @line().corner(@points.size)

  @points.last() else @start
}

pub fn Mark.segments(self) -> List<Segment> {
  claim result.size == @points.size + 1
  claim every index, segment in result { segment == @line().segment_at(index) }

  @line().segments()
}

// These two make the mark a segment longer, and return that segment.
pub fn Mark.go_on_to(edit self, to: Spot) -> Segment {
  from = @end()
  @points.push(to)
  Segment { from, to }
}

pub fn Mark.begin_at(edit self, from: Spot) -> Segment {
  to = @start
  @points.insert(0, to)
  @start = from
  Segment { from, to }
}

pub spec fn Mark.corners(self) -> [Spot] { [@start] + @points }

// Whether this is the earlier mark with that segment added at its end, or with nothing added.
pub spec fn Mark.grew_by(self, added: Segment?, earlier: Mark) -> Bool {
  segment = added else return self == earlier
  @tool == earlier.tool
    and @start == earlier.start
    and @points == earlier.points + [segment.to]
    and segment == @line().segment_at(@points.size)
}
