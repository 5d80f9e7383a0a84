// The page's state, and everything that a doodler can do to it.
import extra/undo { History }
import widgets/dialog
import ./ant { ticks_per_second }
import ./grid { Segment, Spot }
import ./samples { Sample }
import ./sheet { Sheet }
import ./sketch { Mark, Sketch, Tool }

// A hidden tab gets no frames, and the colony doesn't try to make up for a gap longer than this.
const longest_frame_ms = 250.0

// The first screen opens this far into a run, so that there's already a picture to see.
const head_start_seconds = 14

pub table Speed | times: Int {
  stroll        | 1
  scurry        | 2
  stampede      | 5
}

// A mark that's still being made, and the pointer that's making it.
data Stroke { pointer: Int, mark: Mark }

var sketch = Sample.cat.sketch()
var history = History<Sketch>.new(max_steps: 100)
pub var sheet = opening_sheet()
pub var tool = Tool.scent
var stroke: Stroke? = none

pub var is_running = not Window.matches_media("(prefers-reduced-motion: reduce)")
pub var speed = Speed.stroll
pub var shows_scent = false

// Counts the changes to how the paper looks, so that it isn't drawn again while it's still.
pub var changes = 0

pub live is_released = @is_running or @sheet.ticks > 0
pub live has_lines = @sketch.marks.any(mark => mark.tool == :scent)
pub live is_own_work = not @sketch.marks.is_empty() and Sample.all.all(it => it.sketch() != @sketch)

// Once the ants are out, a pinch can't be taken back, since they may have carried some of it off.
pub live can_undo = not @is_released and @history.can_undo()
pub live can_redo = not @is_released and @history.can_redo()

fn opening_sheet() -> Sheet {
  var opening = Sheet(Sample.cat.sketch(), 1)
  for _ in 0..head_start_seconds * ticks_per_second { opening.tick() }

  opening
}

task keep_time {
  run while @is_running

  var last_frame = await Window.next_frame(), ticks_due = 0.0
  loop {
    now = await Window.next_frame()
    ticks_due += min(now - last_frame, longest_frame_ms) / 1000.0
      * F64(ticks_per_second * @speed.times)
    last_frame = now
    while ticks_due >= 0.5 {
      tick()
      ticks_due -= 1.0
    }
  }
}

fn tick() {
  @sheet.tick()
  @changes += 1
}

pub fn toggle_running() { @is_running = not @is_running }
pub fn set_speed(chosen: Speed) { @speed = chosen }

pub fn toggle_lamp() {
  @shows_scent = not @shows_scent
  @changes += 1
}

// Lays the sketch out afresh, for a new colony that's waiting to be released.
pub fn rewind() {
  finish_stroke()
  @sheet = Sheet(@sketch, Random.below(1_000_000))
  @is_running = false
  @changes += 1
}

// With no sample, the sheet is blank, and the ants wait for the doodler.
pub action start_from(sample: Sample?) {
  skip if running

  finish_stroke()
  if @is_own_work and not await may_discard("your drawing") { return }

  @sketch = sample?.sketch() else Sketch.blank()
  @history.clear()
  @tool = :scent
  rewind()
  @is_running = sample is not none
}

fn may_discard(what: Str) -> Bool {
  await dialog.confirm("Discard {what}?", accept: "Discard", decline: "Keep", is_destructive: true)
}

pub fn undo() {
  finish_stroke()
  if @can_undo and @history.undo(edit @sketch) { rewind() }
}

pub fn redo() {
  finish_stroke()
  if @can_redo and @history.redo(edit @sketch) { rewind() }
}

pub fn pick_up(chosen: Tool) { @tool = chosen }

// While one finger is drawing, any other is ignored, such as the side of a hand.
pub fn press(pointer: Int, spot: Spot) {
  if @stroke is some(stroke) and stroke.pointer != pointer { return }

  finish_stroke()
  mark = Mark { tool: @tool, start: spot }
  for segment in mark.segments() { apply(mark.tool, segment) }
  @stroke = Stroke { pointer, mark }
}

pub fn drag(pointer: Int, spot: Spot) {
  if edit @stroke is some(stroke) and stroke.pointer == pointer {
    segment = stroke.mark.extend(spot) else return
    apply(stroke.mark.tool, segment)
  }
}

pub fn lift(pointer: Int) {
  if @stroke?.pointer == pointer { finish_stroke() }
}

fn finish_stroke() {
  var mark = @stroke.take()?.mark else return
  if mark.close_ring() is some(segment) { apply(mark.tool, segment) }
  @sheet.find_shelter()
  @history.record(@sketch)
  @sketch.marks.push(mark)
  @changes += 1
}

fn apply(used: Tool, segment: Segment) {
  @sheet.apply(used, segment)
  @changes += 1
}
