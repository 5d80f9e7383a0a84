// Why a ring that was dragged is a pen, whatever its shape, and even if it crosses itself.
import ./closing { meets }
import ./fences { Fences }
import ./grid { Cell, Segment, Spot, cell_count }
import ./polyline { Polyline }
import ./posts { Post, crossing, leak }
import ./sheet { Sheet }

// Whether there's an unbroken fence along every segment of the line.
pub spec fn is_fenced(line: Polyline, fences: Fences) -> Bool {
  every index in 0..=line.points.size { fences.runs_along(line.segment_at(index)) }
}

// How many times the ring goes round the cell's center, counterclockwise, once each of its points
// has been moved to the nearest post. It's 0 outside the ring.
pub spec fn turns_around(ring: Polyline, cell: Cell) -> Int {
  crossings(ring, ring.points.size, cell)
}

spec fn crossings(line: Polyline, last: Int, cell: Cell) -> Int {
  require 0 <= last <= line.points.size

  if last == 0 { return 0 }
  (start, end) = (Post.nearest(line.corner(last - 1)), Post.nearest(line.corner(last)))
  crossings(line, last - 1, cell) + crossing(start, end, end, cell)
}

// The other lemmas would say nothing if the count were always 0, so here it is for a plain box.
pub proof fn boxes_go_once_around(ring: Polyline, first: Spot, last: Spot, cell: Cell) {
  require first.x <= last.x and first.y <= last.y and ring.start == first
  require ring.points == [Spot { ..first, y: last.y }, last, Spot { ..last, y: first.y }, first]

  spec (low, high) = (Post.nearest(first), Post.nearest(last))
  spec is_inside = low.column <= cell.column < high.column and low.row <= cell.row < high.row
  claim turns_around(ring, cell) == if is_inside { 1 } else { 0 }

  is_level = low.row <= cell.row < high.row
  prove crossings(ring, 1, cell) == if is_level and low.column <= cell.column { 1 } else { 0 }
  prove crossings(ring, 2, cell) == crossings(ring, 1, cell)
  prove crossings(ring, 3, cell) == if is_inside { 1 } else { 0 }
}

// If a ring goes round one cell and not another, there's a pen that keeps them apart.
pub proof fn rings_make_pens(ring: Polyline, fences: Fences, one: Cell, another: Cell) {
  require ring.is_ring() and is_fenced(ring, fences)
  require turns_around(ring, one) != turns_around(ring, another)
  claim fences.separates(one, another)

  leaks_only_at_its_ends(ring, ring.points.size, fences)
  pen = range_list(0, cell_count)
    .map(index => turns_around(ring, Cell.at_index(index)) == turns_around(ring, one))
  prove every cell: Cell {
    cell.is_in(pen) == (turns_around(ring, cell) == turns_around(ring, one))
  }

  prove fences.surrounds(pen) and one.is_in(pen) != another.is_in(pen)
}

// So whatever is on the other side of a ring from the nest is sheltered.
pub proof fn rings_give_shelter(ring: Polyline, sheet: Sheet, cell: Cell) {
  require ring.is_ring() and is_fenced(ring, sheet.fences) and sheet.shelters_every_pen()
  require turns_around(ring, cell) != turns_around(ring, sheet.colony.nest.cell())
  claim cell.is_in(sheet.is_sheltered)

  rings_make_pens(ring, sheet.fences, cell, sheet.colony.nest.cell())
}

// The same count, for the ring that follows the route into this segment, and turns off at the join.
pub spec fn turns_with_join(route: Polyline, pass: Int, join: Segment, cell: Cell) -> Int {
  require 0 <= pass <= route.points.size

  before = max(pass - 1, 0)
  (from, to) = (Post.nearest(route.corner(before)), Post.nearest(route.corner(pass)))
  (turn, start) = (Post.nearest(join.from), Post.nearest(join.to))
  crossings(route, before, cell)
    + crossing(from, to, turn, cell)
    + crossing(turn, start, start, cell)
}

// Such a ring shelters whatever is on the other side of it from the nest, wherever its tail goes.
pub proof fn joins_give_shelter(
  route: Polyline,
  pass: Int,
  join: Segment,
  sheet: Sheet,
  cell: Cell,
) {
  require 0 <= pass <= route.points.size and meets(join, route, pass)
  require is_fenced(route, sheet.fences) and sheet.fences.runs_along(join)
  require sheet.shelters_every_pen()

  spec turns = turns_with_join(route, pass, join, cell)

  require turns != turns_with_join(route, pass, join, sheet.colony.nest.cell())

  claim cell.is_in(sheet.is_sheltered)

  pen = range_list(0, cell_count)
    .map(index => turns_with_join(route, pass, join, Cell.at_index(index)) == turns)
  prove every other: Cell {
    other.is_in(pen) == (turns_with_join(route, pass, join, other) == turns)
  }

  prove every a: Cell {
    every b: Cell {
      if is_open_step(sheet.fences, a, b) { a.is_in(pen) == b.is_in(pen) }
    }
  } by {
    joins_do_not_leak(route, pass, join, sheet.fences, a, b)
  }

  prove sheet.fences.surrounds(pen)
}

spec fn is_open_step(fences: Fences, a: Cell, b: Cell) -> Bool {
  fences.allows(a, b) and a.is_beside(b) and a.row <= b.row and a.column <= b.column
}

proof fn joins_do_not_leak(
  route: Polyline,
  pass: Int,
  join: Segment,
  fences: Fences,
  a: Cell,
  b: Cell,
) {
  require 0 <= pass <= route.points.size and meets(join, route, pass)
  require is_fenced(route, fences) and fences.runs_along(join)
  claim if is_open_step(fences, a, b) {
    turns_with_join(route, pass, join, a) == turns_with_join(route, pass, join, b)
  }

  leaks_only_at_its_ends(route, max(pass - 1, 0), fences)
  segment = route.segment_at(pass)
  prove fences.is_unbroken(
    Post.nearest(segment.from),
    Post.nearest(segment.to),
    Post.nearest(join.from),
  )
}

// Each segment begins where the last one ended, and stops its leak.
proof fn leaks_only_at_its_ends(line: Polyline, last: Int, fences: Fences) {
  require 0 <= last <= line.points.size and is_fenced(line, fences)
  claim every a: Cell {
    every b: Cell {
      change = crossings(line, last, b) - crossings(line, last, a)
      if a.row == b.row and a.column + 1 == b.column and fences.allows(a, b) {
        change == 0
      } else if a.column == b.column and a.row + 1 == b.row and fences.allows(a, b) {
        change == leak(Post.nearest(line.start), b) - leak(Post.nearest(line.corner(last)), b)
      }
    }
  }

  if last > 0 { leaks_only_at_its_ends(line, last - 1, fences) }
}
