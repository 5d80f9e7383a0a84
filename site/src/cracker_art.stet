// Draws a cracker, and the flag on one that's neglected. All lengths are in the paper's pixels.
import browser
import math { pi }
import ./grid { Spot, pixels_across }
import ./pens { Pen, fill_oval }

// A side is a row of scallops. The whole cracker is about 32 pixels wide.
const scallops = 5
const scallop_radius = 2.7
const half_side = F64(scallops) * scallop_radius

// It's pale and a little see-through, so that its heap, the ants and their trail all show on it.
pub fn draw_cracker(pen: Pen, spot: Spot) { draw_baked(pen, spot, 1.0, "#fbe6b8cc") }

// In a portrait it's golden, or it would be lost at the gallery's size.
pub fn draw_small_cracker(pen: Pen, spot: Spot) { draw_baked(pen, spot, 0.75, "#f0b95a") }

fn draw_baked(pen: Pen, spot: Spot, scale: F64, color: Str) {
  (x, y) = spot.pixels()
  pen.save()
  pen.translate(x, y)
  pen.scale(scale, scale)
  pen.begin_path()
  for _ in 0..4 {
    for index in 0..scallops {
      pen.arc(F64(2 * index + 1) * scallop_radius - half_side, -half_side, scallop_radius, pi, 0)
    }

    pen.rotate(pi / 2.0)
  }

  pen.fill_style = color
  pen.fill()
  pen.stroke_style = "#b8732a"
  pen.line_width = 1.6
  pen.line_join = :round
  pen.stroke()

  pen.fill_style = "#b8732a"
  for across in [-8.5, 0.0, 8.5] {
    for down in [-8.5, 0.0, 8.5] { fill_oval(pen, across, down, 1.2, 1.2) }
  }

  pen.restore()
}

// An exclamation mark on a disc. It's at the corner that faces the middle of the paper, so that it
// shows even on a cracker at the edge.
pub fn draw_neglect(pen: Pen, spot: Spot) {
  (x, y) = spot.pixels()
  pen.save()
  pen.translate(toward_middle(x, 21.0), toward_middle(y, 21.0))
  pen.fill_style = "#fffbf2"
  fill_oval(pen, 0.0, 0.0, 14.0, 14.0)
  pen.fill_style = "#a5321c"
  fill_oval(pen, 0.0, 0.0, 12.5, 12.5)
  pen.fill_style = "#fffbf2"
  pen.fill_rect(-2, -8.5, 4, 10.5)
  fill_oval(pen, 0.0, 6.5, 2.4, 2.4)
  pen.restore()
}

fn toward_middle(from: F64, pixels: F64) -> F64 {
  if from < F64(pixels_across / 2) { from + pixels } else { from - pixels }
}
