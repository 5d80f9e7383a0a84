// Draws a sheet as it looks from above. All lengths are in the paper's pixels.
import browser
import ./ant_sprites { draw_sprites, stamp_ant }
import ./colony { Pile, pile_radius }
import ./cracker_art { draw_cracker, draw_neglect }
import ./grid { Spot, cells_across, pixels_across }
import ./pens { Pen, fill_oval, pen_of, put_pixels, scratch_pen }
import ./sheet { Sheet, crumbs_per_pinch }
import ./wash { wash }

// Turning by this between one speck and the next scatters them evenly, like a sunflower's seeds.
const golden_angle = 2.39996

const crumbs_per_flake = 12

pub type Scene { pen: Pen, wash_pen: Pen, sprites: HTMLCanvasElement }

pub fn Scene.new(canvas: HTMLCanvasElement) -> Scene {
  Scene {
    pen: pen_of(canvas),
    wash_pen: scratch_pen(cells_across, cells_across),
    sprites: draw_sprites(),
  }
}

pub fn Scene.draw(self, sheet: Sheet, shows_scent: Bool) {
  scale = F64(@pen.canvas.width) / F64(pixels_across)
  @pen.set_transform(scale, 0, 0, scale, 0, 0)

  put_pixels(@wash_pen, wash(sheet, shows_scent))
  @pen.draw_image(@wash_pen.canvas, 0, 0, pixels_across, pixels_across)
  draw_nest(@pen, sheet.colony.nest)
  for cracker in sheet.crackers.all { draw_cracker(@pen, cracker.spot) }
  for pile in sheet.colony.piles { draw_pile(@pen, pile) }
  for cracker in sheet.crackers.all {
    if sheet.is_neglected(cracker) { draw_neglect(@pen, cracker.spot) }
  }

  for ant in sheet.colony.ants {
    if ant.is_outside() { stamp_ant(@pen, @sprites, ant) }
  }

  draw_stakes(@pen, sheet.fences.stakes())
}

// Where the speck with this index lies, if `count` of them fill a circle.
fn scatter(center: Spot, radius: F64, index: Int, count: Int) -> (F64, F64) {
  (x, y) = center.pixels()
  angle = golden_angle * F64(index) + x + y
  distance = radius * (F64(index) / F64(count)).sqrt() + 1.5 * (7.0 * angle).sin()
  (x + distance * angle.cos(), y + distance * angle.sin())
}

fn draw_nest(pen: Pen, nest: Spot) {
  (x, y) = nest.pixels()
  mound = pen.create_radial_gradient(x, y, 6, x, y, 34)
  mound.add_color_stop(0, "#7a4d29")
  mound.add_color_stop(0.45, "#c39a65")
  mound.add_color_stop(1, "#c39a6500")
  pen.fill_style = mound
  fill_oval(pen, x, y, 34.0, 34.0)

  pen.fill_style = "#7a4d29aa"
  for index in 0..110 {
    (sand_x, sand_y) = scatter(nest, 31.0, index, 110)
    pen.fill_rect(sand_x, sand_y, 1.2, 1.2)
  }

  pen.fill_style = "#20110a"
  fill_oval(pen, x, y, 10.0, 9.0)
}

fn draw_pile(pen: Pen, pile: Pile) {
  pen.stroke_style = "#a9701f"
  pen.line_width = 0.7
  for index in 0..pile.crumbs.ceil_div(crumbs_per_flake) {
    (x, y) = scatter(pile.spot, pile_radius - 2.0, index, crumbs_per_pinch / crumbs_per_flake)
    pen.fill_style = if index % 3 == 0 { "#e39b2d" } else { "#f7c65c" }
    pen.begin_path()
    for corner in 0..5 {
      angle = F64(index) + 1.25 * F64(corner)
      radius = 3.0 + (F64(index * 5 + corner * corner * 3)).sin()
      pen.line_to(x + radius * angle.cos(), y + radius * angle.sin())
    }

    pen.close_path()
    pen.fill()
    pen.stroke()
  }
}

pub fn draw_stakes(pen: Pen, stakes: [Spot]) {
  pen.fill_style = "#8fb98a"
  pen.stroke_style = "#2c5c44"
  pen.line_width = 1
  for stake in stakes {
    (x, y) = stake.pixels()
    fill_oval(pen, x, y, 2.4, 2.4)
    pen.stroke()
  }
}
