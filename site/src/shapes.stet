// Marks that are worked out, where a doodler's are drawn by hand. All positions are in pixels.
import math { pi, tau }
import ./grid { Spot }
import ./sketch { Mark, Tool }

pub fn at(x: Int, y: Int) -> Spot { Spot.from_pixels(F64(x), F64(y)) }

pub fn around(x: F64, y: F64, angle: F64, radius: F64) -> Spot {
  Spot.from_pixels(x + radius * angle.cos(), y + radius * angle.sin())
}

pub fn through(tool: Tool, spots: [Spot]) -> Mark {
  Mark { tool, start: spots[0], points: spots[1..] }
}

pub fn pinches(points: [(Int, Int)]) -> List<Mark> {
  points.map(((x, y)) => Mark { tool: :crumbs, start: at(x, y) })
}

pub fn crackers(points: [(Int, Int)]) -> List<Mark> {
  points.map(((x, y)) => Mark { tool: :cracker, start: at(x, y) })
}

pub fn corners(points: [(Int, Int)]) -> Mark { through(:scent, points.map(((x, y)) => at(x, y))) }

// A smooth line through the points, which is a Catmull-Rom spline.
pub fn curve(points: [(Int, Int)]) -> Mark {
  var spots = List<Spot>()
  for index in 1..points.size {
    (before, from) = (points[max(index - 2, 0)], points[index - 1])
    (to, after) = (points[index], points[min(index + 1, points.size - 1)])
    for step in 0..=8 {
      along = F64(step) / 8.0
      x = spline(before.0, from.0, to.0, after.0, along)
      spots.push(Spot.from_pixels(x, spline(before.1, from.1, to.1, after.1, along)))
    }
  }

  through(:scent, spots)
}

fn spline(before: Int, from: Int, to: Int, after: Int, along: F64) -> F64 {
  cubic = F64(3 * (from - to) + after - before)
  square = F64(2 * before - 5 * from + 4 * to - after)
  F64(from) + along * (F64(to - before) + along * (square + along * cubic)) / 2.0
}

// It winds inward, clockwise from the bottom.
pub fn spiral(x: F64, y: F64, radius: F64, turns: F64) -> Mark {
  spots = List.filled_by(141, step => {
    along = F64(step) / 150.0
    around(x, y, pi / 2.0 + along * turns * tau, radius * (1.0 - along))
  })

  through(:scent, spots)
}

pub fn ring_fence(x: F64, y: F64, half_width: F64, half_height: F64) -> Mark {
  spots = List.filled_by(49, step => {
    angle = tau * F64(step % 48) / 48.0
    Spot.from_pixels(x + half_width * angle.cos(), y + half_height * angle.sin())
  })

  through(:fence, spots)
}
