// Draws portraits on canvases.
import browser
import ./cracker_art { draw_small_cracker }
import ./grid { pixels_across }
import ./inking { ink, portrait_size }
import ./pens { fill_oval, pen_of, put_pixels }
import ./portrait { Portrait }
import ./scene { draw_stakes }

pub fn print_portrait(canvas: HTMLCanvasElement, portrait: Portrait) {
  canvas.width = portrait_size
  canvas.height = portrait_size
  pen = pen_of(canvas)
  put_pixels(pen, ink(portrait))

  scale = F64(portrait_size) / F64(pixels_across)
  pen.scale(scale, scale)
  draw_stakes(pen, portrait.stakes)

  (x, y) = portrait.nest.pixels()
  pen.fill_style = "#c39a65"
  fill_oval(pen, x, y, 20.0, 20.0)
  pen.fill_style = "#20110a"
  fill_oval(pen, x, y, 10.0, 10.0)
  for cracker in portrait.crackers { draw_small_cracker(pen, cracker) }
}
