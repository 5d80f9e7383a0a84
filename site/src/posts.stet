// The corners of the cells, and the way that a straight fence takes from one to another.
import ./grid { Cell, Segment, Spot, cells_across, grains_across, grains_per_cell }

pub const posts_across = cells_across + 1

pub type Line = Int where 0 <= it < posts_across

// The post at the top left corner of the cell that has the same column and row.
pub data Post { column: Line, row: Line }

pub fn Post.nearest(spot: Spot) -> Post {
  half = grains_per_cell / 2
  Post { column: (spot.x + half) / grains_per_cell, row: (spot.y + half) / grains_per_cell }
}

// The last posts are on the paper's edge, which is a grain past its last spot.
pub fn Post.spot(self) -> Spot {
  claim Post.nearest(result) == self

  last = grains_across - 1
  Spot { x: min(@column * grains_per_cell, last), y: min(@row * grains_per_cell, last) }
}

// The posts of a fence that's built along the segment, in order.
pub fn posts_along(segment: Segment) -> List<Post> {
  claim result.last() == Post.nearest(segment.to)
  claim is_staircase(result, Post.nearest(segment.from), Post.nearest(segment.to))

  (start, end) = (Post.nearest(segment.from), Post.nearest(segment.to))
  var post = start, posts: List<Post> = [start]
  while post != end {
    invariant posts.last() == post
      and is_on_course(post, start, end)
      and is_staircase(posts, start, end)

    post = next_post(post, start, end)
    posts.push(post)
  }

  posts
}

pub spec fn is_staircase(posts: [Post], start: Post, end: Post) -> Bool {
  posts.first() == start and every index in 1..posts.size {
    post = posts[index - 1]
    post != end and is_on_course(post, start, end) and posts[index] == next_post(post, start, end)
  }
}

// Goes one post toward the end, along whichever axis has fallen behind the straight line.
pub fn next_post(post: Post, start: Post, end: Post) -> Post {
  proved require post != end and is_on_course(post, start, end)
  claim is_on_course(result, start, end)
  claim (result.column - post.column).abs() + (result.row - post.row).abs() == 1

  // The staircase of rails has each cell on the same side as the straight line has its center.
  claim every cell: Cell {
    if result.row != post.row and cell.row == min(post.row, result.row) {
      is_east_of(start, end, cell) == (cell.column >= post.column)
    }
  }

  (columns, rows) = (end.column - start.column, end.row - start.row)
  progress_across = (2 * (post.column - start.column).abs() + 1) * rows.abs()
  progress_down = (2 * (post.row - start.row).abs() + 1) * columns.abs()
  if progress_across < progress_down {
    Post { ..post, column: post.column + columns.clamp(-1, 1) }
  } else {
    Post { ..post, row: post.row + rows.clamp(-1, 1) }
  }
}

// Whether the post lies between the two ends, and hasn't gone too far across for its row.
pub spec fn is_on_course(post: Post, start: Post, end: Post) -> Bool {
  (across, down) = ((post.column - start.column).abs(), (post.row - start.row).abs())
  (columns, rows) = ((end.column - start.column).abs(), (end.row - start.row).abs())
  min(start.column, end.column) <= post.column <= max(start.column, end.column)
    and min(start.row, end.row) <= post.row <= max(start.row, end.row)
    and (across == 0 or (2 * across - 1) * rows < (2 * down + 1) * columns)
}

// Whether the cell's center is east of the straight line between two posts, if it's level with some
// part of that line. A center that's right on the line goes with the side that the line slants to.
pub spec fn is_east_of(start: Post, end: Post, cell: Cell) -> Bool {
  center = (2 * (cell.column - start.column) + 1) * (end.row - start.row).abs()
  line = (2 * (cell.row - start.row) + 1).abs() * (end.column - start.column)
  if end.column < start.column { center > line } else { center >= line }
}

// This is 1 if the straight line passes to the west of the cell on its way down, and -1 if it does
// on its way up. Only the rows from `start` to `reached` count.
pub spec fn crossing(start: Post, end: Post, reached: Post, cell: Cell) -> Int {
  if not is_east_of(start, end, cell) { return 0 }
  if start.row <= cell.row < reached.row {
    1
  } else if reached.row <= cell.row < start.row {
    -1
  } else {
    0
  }
}

// This is 1 if the post is due west of the cell's top side. If a fence ends there, then a stride
// over that side goes round its end.
pub spec fn leak(post: Post, cell: Cell) -> Int {
  if post.row == cell.row and post.column <= cell.column { 1 } else { 0 }
}
