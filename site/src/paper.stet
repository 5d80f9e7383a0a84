// The sheet of paper on the page.
import browser
import ./grid { Spot, percent_of_paper, pixels_across }
import ./nib { Nib }
import ./scene { Scene }
import ./sheet { eraser_radius }
import ./hand
import ./studio
import ./words

pub view Paper() {
  var pointer: Spot? = none
  live advice = words.advice(studio.sheet, studio.has_lines)

  <div class="board">
    <div id="advice" role="status">
      if @advice is some(advice) { <p>{advice}</p> }
    </div>
    <div class="paper">
      <canvas
        id="paper"
        role="img"
        aria-label="The paper, with the ants on it"
        on.mount={await keep_drawn(element)}
        on.pointerdown={if event.button == 0 { hand.press(:pointer(event.id), spot_under(event)) }}
        on.pointermove={
          @pointer = spot_under(event)
          hand.move_to(:pointer(event.id), spot_under(event))
        }
        on.pointerup={hand.lift(:pointer(event.id))}
        on.pointercancel={hand.lift(:pointer(event.id))}
        on.pointerleave={@pointer = none}
      ></canvas>
      <Nib/>
      if hand.tool == :eraser and @pointer is some(spot) {
        (x, y) = spot.pixels()
        <div
          class="eraser"
          style.left="{percent_of_paper(x)}%"
          style.top="{percent_of_paper(y)}%"
          style.width="{percent_of_paper(2.0 * eraser_radius)}%"
        ></div>
      }
    </div>
  </div>
}

fn spot_under(event: PointerEvent) -> Spot {
  scale = F64(pixels_across) / event.width
  Spot.from_pixels(event.x * scale, event.y * scale)
}

fn keep_drawn(canvas: HTMLCanvasElement) {
  scene = Scene(canvas)
  var changes_drawn: Int? = none
  loop {
    if match_screen(canvas) or changes_drawn != studio.changes {
      scene.draw(studio.sheet, studio.shows_scent)
      changes_drawn = studio.changes
    }

    _ = await Window.next_frame()
  }
}

// Gives the canvas as many pixels as it has on the screen, so that the ants' legs are sharp.
// Returns true if that wiped it.
fn match_screen(canvas: HTMLCanvasElement) -> Bool {
  side = (F64(canvas.client_width) * window.device_pixel_ratio).to_int_clamped(360, 1600)
  if canvas.width == side { return false }

  canvas.width = side
  canvas.height = side
  true
}
