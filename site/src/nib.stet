// The keyboard's way to draw: a nib that shows on the paper while it has the focus.
import ./grid { Spot, percent_of_paper }
import ./sheet { eraser_radius }
import ./hand
import ./studio

// In the paper's pixels.
const nib_radius = 9.0
const long_step = 16.0
const short_step = 4.0

pub view Nib() {
  var spot = studio.sheet.colony.nest
  live is_down = hand.pressing == :keyboard
  live radius = if hand.tool == :eraser { eraser_radius } else { nib_radius }

  // A key on the view would do this too, but would lose the focus when the nib moves the nest.
  task follow_nest {
    restart on studio.sheet.colony.nest

    @spot = studio.sheet.colony.nest
  }

  fn hear_key(event: KeyEvent) {
    // A held Enter would click again and again, and drop a pinch each time.
    if event.key == "Enter" and event.repeat { event.prevent_default() }
    if event.alt or event.ctrl or event.meta { return }

    (across, down) = direction_of(event.key) else return
    event.prevent_default()
    step = if event.shift { short_step } else { long_step }
    (x, y) = @spot.pixels()
    @spot = Spot.from_pixels(x + across * step, y + down * step)
    hand.move_to(:keyboard, @spot)
  }

  <button
    aria-label="Draw with the keyboard"
    aria-describedby="nib-keys"
    aria-pressed={@is_down}
    style.left="{percent_of_paper(@spot.pixels().0)}%"
    style.top="{percent_of_paper(@spot.pixels().1)}%"
    style.width="{percent_of_paper(2.0 * @radius)}%"
    on.click={if @is_down { hand.lift(:keyboard) } else { hand.press(:keyboard, @spot) }}
    on.keydown={hear_key(event)}
    on.blur={hand.lift(:keyboard)}
  ></button>
  <p id="nib-keys">"Arrows move, and Shift slows them. Space presses down or lifts."</p>
}

table direction_of(key: Str) -> (F64, F64)? {
  "ArrowLeft"  => (-1.0, 0.0)
  "ArrowRight" => (1.0, 0.0)
  "ArrowUp"    => (0.0, -1.0)
  "ArrowDown"  => (0.0, 1.0)
  else         => none
}
