// An ant is drawn once in each pose and then stamped, which is much quicker than drawing hundreds.
import browser
import math { tau }
import ./ant { Ant }
import ./pens { Pen, fill_oval, scratch_pen }

const poses = 4

// A sprite covers this many of the paper's pixels, and has `detail` of its own for each of them.
const sprite_size = 16
const detail = 3
const tile = sprite_size * detail

// The first row's ants have empty jaws, and the second row's have crumbs.
pub fn draw_sprites() -> HTMLCanvasElement {
  pen = scratch_pen(poses * tile, 2 * tile)
  for row in 0..2 {
    for pose in 0..poses {
      pen.set_transform(detail, 0, 0, detail, pose * tile + tile / 2, row * tile + tile / 2)
      draw_legs(pen, (tau * F64(pose) / F64(poses)).sin())
      draw_body(pen, row == 1)
    }
  }

  pen.canvas
}

pub fn stamp_ant(pen: Pen, sprites: HTMLCanvasElement, ant: Ant) {
  (x, y) = ant.spot.pixels()
  left = ant.ticks_on_errand / 3 % poses * tile
  top = if ant.has_crumb() { tile } else { 0 }
  corner = -sprite_size / 2

  pen.save()
  pen.translate(x, y)
  pen.rotate(ant.heading)
  pen.draw_image(sprites, left, top, tile, tile, corner, corner, sprite_size, sprite_size)
  pen.restore()
}

// An ant swings the middle leg of one side together with the outer legs of the other.
fn draw_legs(pen: Pen, swing: F64) {
  pen.stroke_style = "#2a170e"
  pen.line_width = 0.4
  pen.begin_path()
  for side in [-1.0, 1.0] {
    for (reach, phase) in [(2.2, 0.9), (0.0, -0.9), (-2.6, 0.9)] {
      pen.move_to(0.3, 0)
      pen.line_to(0.3 + 0.4 * reach, 1.7 * side)
      pen.line_to(reach + swing * phase * side, 2.9 * side)
    }

    pen.move_to(2.6, 0)
    pen.line_to(3.3, 1.3 * side)
    pen.line_to(4.7, 1.5 * side)
  }

  pen.stroke()
}

fn draw_body(pen: Pen, has_crumb: Bool) {
  pen.fill_style = "#2a170e"
  fill_oval(pen, -2.4, 0.0, 1.8, 1.2)
  fill_oval(pen, 0.3, 0.0, 1.3, 0.65)
  fill_oval(pen, 2.3, 0.0, 1.0, 0.9)
  if not has_crumb { return }

  pen.fill_style = "#f5b335"
  pen.stroke_style = "#9a5f14"
  fill_oval(pen, 4.9, 0.0, 2.0, 2.3)
  pen.stroke()
}
