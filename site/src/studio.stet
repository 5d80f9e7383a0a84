// The page's state, and everything that a doodler can do to it.
import ./ant { ticks_per_second }
import ./samples { Sample }
import ./sheet { Sheet }

// A hidden tab gets no frames, and the colony doesn't try to make up for a gap longer than this.
const longest_frame_ms = 250.0

// The first screen opens this far into a run, so that there's already a picture to see.
const head_start_seconds = 14

pub var sheet = opening_sheet()

fn opening_sheet() -> Sheet {
  var opening = Sheet(Sample.cat.sketch(), 1)
  for _ in 0..head_start_seconds * ticks_per_second { opening.tick() }

  opening
}

task keep_time {
  var last_frame = await Window.next_frame(), ticks_due = 0.0
  loop {
    now = await Window.next_frame()
    ticks_due += min(now - last_frame, longest_frame_ms) / 1000.0 * F64(ticks_per_second)
    last_frame = now
    while ticks_due >= 0.5 {
      @sheet.tick()
      ticks_due -= 1.0
    }
  }
}
