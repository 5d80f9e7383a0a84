// Fences run along the lines between cells. So an ant is always on one side or the other, even if
// a fence is built right over it.
import ./grid { Cell, Segment, Spot, cell_count, pixels_per_cell, sideways }
import ./posts { Line, Post, crossing, leak, posts_across, posts_along }

const rail_count = 2 * posts_across * posts_across

// A rail is the length of fence from a post to the next one, either down or to the right.
fn rail_index(column: Line, row: Line, runs_down: Bool) -> Int {
  2 * (row * posts_across + column) + (if runs_down { 1 } else { 0 })
}

fn rail_middle(index: Int) -> Spot {
  (x, y) = (F64(index / 2 % posts_across), F64(index / 2 / posts_across))
  (right, down) = if index % 2 == 1 { (0.0, 0.5) } else { (0.5, 0.0) }
  Spot.from_pixels((x + right) * F64(pixels_per_cell), (y + down) * F64(pixels_per_cell))
}

pub type Fences { rails: List<Bool> }
  claim @rails.size == rail_count

pub fn Fences.new() -> Fences { Fences { rails: List.filled(rail_count, false) } }

fn Fences.is_left_of(self, column: Line, row: Line) -> Bool {
  @rails[rail_index(column, row, true)]
}

fn Fences.is_above(self, column: Line, row: Line) -> Bool { @rails[rail_index(column, row, false)] }

// Whether every rail of the earlier fences is still standing.
pub spec fn Fences.keeps(self, earlier: Fences) -> Bool {
  every index in 0..rail_count {
    if earlier.rails[index] { @rails[index] }
  }
}

// Whether one stride can go from the first cell to the second. A diagonal one needs all four rails
// at that corner to be missing, so that it can't clip the end of a fence.
pub fn Fences.allows(self, from: Cell, to: Cell) -> Bool {
  if (from.column - to.column).abs() > 1 or (from.row - to.row).abs() > 1 { return false }

  column = max(from.column, to.column)
  if from.column != to.column and (@is_left_of(column, from.row) or @is_left_of(column, to.row)) {
    return false
  }

  row = max(from.row, to.row)
  from.row == to.row or not (@is_above(from.column, row) or @is_above(to.column, row))
}

// These hold of a fence that's no part of a pen too.
pub proof fn fences_have_two_faces(fences: Fences, from: Cell, to: Cell) {
  claim fences.allows(from, to) == fences.allows(to, from)
}

pub proof fn corners_are_not_clipped(fences: Fences, from: Cell, corner: Cell, to: Cell) {
  require from != to and from.is_beside(corner) and corner.is_beside(to)
  claim if fences.allows(from, to) { fences.allows(from, corner) and fences.allows(corner, to) }
}

// Whether a walk that heads for the second cell at every stride gets there.
pub fn Fences.has_direct_way(self, from: Cell, to: Cell) -> Bool {
  claim if result { not @separates(from, to) }
  claim if result { @has_shortest_way(from, to) }

  var cell = from
  while cell != to {
    invariant if @has_shortest_way(cell, to) { @has_shortest_way(from, to) }

    next = Cell {
      column: cell.column + (to.column - cell.column).clamp(-1, 1),
      row: cell.row + (to.row - cell.row).clamp(-1, 1),
    }

    if not @allows(cell, next) { return false }
    proof strides_keep_their_side(self, cell, next)
    cell = next
  }

  true
}

// Whether it takes no more strides to get from one cell to the other than it would on open paper.
pub spec fn Fences.has_shortest_way(self, from: Cell, to: Cell) -> Bool {
  decreases strides_between(from, to)

  from == to or any next: Cell {
    strides_between(next, to) < strides_between(from, to)
      and @allows(from, next)
      and @has_shortest_way(next, to)
  }
}

spec fn strides_between(from: Cell, to: Cell) -> Int {
  max((from.column - to.column).abs(), (from.row - to.row).abs())
}

// Whether there's a rail wherever a cell of the pen lies beside a cell that isn't in it.
pub spec fn Fences.surrounds(self, pen: [Bool]) -> Bool {
  every a: Cell {
    every b: Cell {
      if a.is_in(pen) != b.is_in(pen) {
        (if a.row == b.row and a.column + 1 == b.column { @is_left_of(b.column, b.row) })
          and (if a.column == b.column and a.row + 1 == b.row { @is_above(b.column, b.row) })
      }
    }
  }
}

// Whether there's a pen that has one of the cells and not the other.
pub spec fn Fences.separates(self, a: Cell, b: Cell) -> Bool {
  any pen: List<Bool> { @surrounds(pen) and a.is_in(pen) != b.is_in(pen) }
}

// Whatever its shape, no stride that's allowed leads into a pen or out of it.
pub proof fn pens_hold(fences: Fences, pen: [Bool], from: Cell, to: Cell) {
  require fences.surrounds(pen) and fences.allows(from, to)
  claim from.is_in(pen) == to.is_in(pen)

  corner = Cell { column: to.column, row: from.row }
  prove from.is_in(pen) == corner.is_in(pen)
  prove corner.is_in(pen) == to.is_in(pen)
}

// The same, of all the pens at once.
pub proof fn strides_keep_their_side(fences: Fences, from: Cell, to: Cell) {
  claim if fences.allows(from, to) { not fences.separates(from, to) }

  prove every pen: List<Bool> {
    if fences.surrounds(pen) and fences.allows(from, to) { from.is_in(pen) == to.is_in(pen) }
  } by {
    pens_hold(fences, pen, from, to)
  }
}

// Builds an unbroken fence between the posts that are nearest to the segment's ends.
pub fn Fences.build(edit self, segment: Segment) {
  claim @keeps(old self) and @runs_along(segment)

  (start, end) = (Post.nearest(segment.from), Post.nearest(segment.to))
  posts = posts_along(segment)
  for index in 1..posts.size {
    invariant every done in 0..index { @is_unbroken(start, end, posts[done]) }

    (post, next) = (posts[index - 1], posts[index])
    runs_down = next.column == post.column
    @rails[rail_index(min(post.column, next.column), min(post.row, next.row), runs_down)] = true
  }
}

// Whether the fence is unbroken to its end, and to each post on the way, where another may join it.
pub spec fn Fences.runs_along(self, segment: Segment) -> Bool {
  (start, end) = (Post.nearest(segment.from), Post.nearest(segment.to))
  @is_unbroken(start, end, end)
    and every post in posts_along(segment) { @is_unbroken(start, end, post) }
}

// Whether the only way past the straight line, as far as `reached`, is round one of its two ends.
pub spec fn Fences.is_unbroken(self, start: Post, end: Post, reached: Post) -> Bool {
  every a: Cell {
    every b: Cell {
      change = crossing(start, end, reached, b) - crossing(start, end, reached, a)
      if a.row == b.row and a.column + 1 == b.column {
        change == 0 or @is_left_of(b.column, b.row)
      } else if a.column == b.column and a.row + 1 == b.row {
        change == leak(start, b) - leak(reached, b) or @is_above(b.column, b.row)
      }
    }
  }
}

// Takes down the rails on all four sides of a cell.
pub fn Fences.clear_around(edit self, cell: Cell) {
  claim every a: Cell {
    every b: Cell {
      if a.is_beside(b) {
        @allows(a, b) == (a == cell or b == cell or old @allows(a, b))
      }
    }
  }

  @rails[rail_index(cell.column, cell.row, true)] = false
  @rails[rail_index(cell.column + 1, cell.row, true)] = false
  @rails[rail_index(cell.column, cell.row, false)] = false
  @rails[rail_index(cell.column, cell.row + 1, false)] = false
}

// The middle of each rail, which is where a picture shows a stake.
pub fn Fences.stakes(self) -> List<Spot> {
  var stakes = List<Spot>()
  for index, is_built in @rails {
    if is_built { stakes.push(rail_middle(index)) }
  }

  stakes
}

// Whether the patch is the largest pen that `start` isn't in.
pub spec fn Fences.cuts_off_exactly(self, patch: [Bool], start: Cell) -> Bool {
  @surrounds(patch) and not start.is_in(patch) and @has_every_pen(patch, start)
}

spec fn Fences.has_every_pen(self, patch: [Bool], start: Cell) -> Bool {
  every pen: List<Bool> {
    every cell: Cell {
      if @surrounds(pen) and cell.is_in(pen) != start.is_in(pen) { cell.is_in(patch) }
    }
  }
}

// For each cell, whether the fences leave no way to walk there from `start`.
pub fn Fences.cut_off_from(self, start: Cell) -> List<Bool> {
  claim result.size == cell_count and @cuts_off_exactly(result, start)

  var is_cut_off = List.filled(cell_count, true)
  is_cut_off[start.index()] = false

  var frontier: List<Cell> = [start]
  while frontier.pop() is some(cell) {
    invariant is_cut_off.size == cell_count and not start.is_in(is_cut_off)

    // The search never gets into a pen.
    invariant @has_every_pen(is_cut_off, start)
    invariant every reached in frontier { not reached.is_in(is_cut_off) }

    // Only the frontier has a way on, so once that's empty, what's left is fenced all round.
    invariant every a: Cell {
      every b: Cell {
        if @leads_into(is_cut_off, a, b) { frontier.has(a) }
      }
    }

    for tried, (columns, rows) in sideways {
      invariant every a: Cell {
        every b: Cell {
          if @leads_into(is_cut_off, a, b) {
            frontier.has(a)
              or (a == cell and not sideways[..tried].has((b.column - a.column, b.row - a.row)))
          }
        }
      }

      next = cell.shifted(columns, rows) else continue
      if is_cut_off[next.index()] and @allows(cell, next) {
        is_cut_off[next.index()] = false
        frontier.push(next)
      }
    }
  }

  is_cut_off
}

// Whether a sideways stride goes from outside the patch to inside it.
spec fn Fences.leads_into(self, patch: [Bool], from: Cell, to: Cell) -> Bool {
  from.is_beside(to) and @allows(from, to) and not from.is_in(patch) and to.is_in(patch)
}
