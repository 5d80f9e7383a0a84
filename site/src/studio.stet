// The page's state, and everything that a doodler can do to it.
import ./ant { ticks_per_second }
import ./grid { Spot }
import ./samples { Sample }
import ./sheet { Sheet }
import ./sketch { Mark, Tool }

// A hidden tab gets no frames, and the colony doesn't try to make up for a gap longer than this.
const longest_frame_ms = 250.0

// The first screen opens this far into a run, so that there's already a picture to see.
const head_start_seconds = 14

// A mark that's still being made, and the pointer that's making it.
data Stroke { pointer: Int, mark: Mark }

pub var sheet = opening_sheet()
pub var tool = Tool.scent
var stroke: Stroke? = none

fn opening_sheet() -> Sheet {
  var opening = Sheet(Sample.cat.sketch(), 1)
  for _ in 0..head_start_seconds * ticks_per_second { opening.tick() }

  opening
}

task keep_time {
  var last_frame = await Window.next_frame(), ticks_due = 0.0
  loop {
    now = await Window.next_frame()
    ticks_due += min(now - last_frame, longest_frame_ms) / 1000.0 * F64(ticks_per_second)
    last_frame = now
    while ticks_due >= 0.5 {
      @sheet.tick()
      ticks_due -= 1.0
    }
  }
}

pub fn pick_up(chosen: Tool) { @tool = chosen }

// While one finger is drawing, any other is ignored, such as the side of a hand.
pub fn press(pointer: Int, spot: Spot) {
  if @stroke is some(stroke) and stroke.pointer != pointer { return }

  finish_stroke()
  mark = Mark { tool: @tool, start: spot }
  for segment in mark.segments() { @sheet.apply(mark.tool, segment) }
  @stroke = Stroke { pointer, mark }
}

pub fn drag(pointer: Int, spot: Spot) {
  if edit @stroke is some(stroke) and stroke.pointer == pointer {
    segment = stroke.mark.extend(spot) else return
    @sheet.apply(stroke.mark.tool, segment)
  }
}

pub fn lift(pointer: Int) {
  if @stroke?.pointer == pointer { finish_stroke() }
}

fn finish_stroke() {
  var mark = @stroke.take()?.mark else return
  if mark.close_ring() is some(segment) { @sheet.apply(mark.tool, segment) }
  @sheet.find_shelter()
}
