// The sheet of paper on the page.
import browser
import ./scene { Scene }
import ./studio

pub view Paper() {
  <canvas
    id="paper"
    role="img"
    aria-label="The paper, with the ants on it"
    on.mount={await keep_drawn(element)}
  ></canvas>
}

fn keep_drawn(canvas: HTMLCanvasElement) {
  scene = Scene(canvas)
  loop {
    match_screen(canvas)
    scene.draw(studio.sheet, false)
    _ = await Window.next_frame()
  }
}

// Gives the canvas as many pixels as it has on the screen, so that the ants' legs are sharp.
fn match_screen(canvas: HTMLCanvasElement) {
  side = (F64(canvas.client_width) * window.device_pixel_ratio).to_int_clamped(360, 1600)
  if canvas.width != side {
    canvas.width = side
    canvas.height = side
  }
}
