// The colony's clock: whether it's running, and how fast.
import ./ant { ticks_per_second }
import ./studio

// A hidden tab gets no frames, and the colony doesn't try to make up for a gap longer than this.
const longest_frame_ms = 250.0

pub table Speed | times: Int {
  stroll        | 1
  scurry        | 2
  stampede      | 5
}

pub var is_running =
  studio.sheet.ticks > 0 and not Window.matches_media("(prefers-reduced-motion: reduce)")

pub var speed = Speed.stroll

pub live is_released = @is_running or studio.sheet.ticks > 0

pub fn set_running(should_run: Bool) { @is_running = should_run }
pub fn toggle_running() { @is_running = not @is_running }
pub fn set_speed(chosen: Speed) { @speed = chosen }

task keep_time {
  run while @is_running

  var last_frame = await Window.next_frame(), ticks_due = 0.0
  loop {
    now = await Window.next_frame()
    ticks_due += min(now - last_frame, longest_frame_ms) / 1000.0
      * F64(ticks_per_second * @speed.times)
    last_frame = now
    while ticks_due >= 0.5 {
      studio.tick()
      ticks_due -= 1.0
    }
  }
}
