// The page's state, and everything that a doodler can do to it.
import router
import widgets/dialog
import widgets/toasts
import ./album { Album, Draft, is_sitting_time }
import ./ant { ticks_per_second }
import ./drawing
import ./grid { Segment, Spot }
import ./nest { refusal_to_move }
import ./portrait { Portrait }
import ./samples { Sample }
import ./sheet { Sheet }
import ./sketch { Mark, Sketch, Tool }
import ./words

// A hidden tab gets no frames, and the colony doesn't try to make up for a gap longer than this.
const longest_frame_ms = 250.0

// The first screen opens this far into a run, so that there's already a picture to see.
const head_start_seconds = 14

pub table Speed | times: Int {
  stroll        | 1
  scurry        | 2
  stampede      | 5
}

pub type Hand = pointer(id: Int) | keyboard

// A mark that's still being made, and what's making it. The mark leaves out a slow hand's smallest
// moves, and the trail has them all.
data Stroke { hand: Hand, mark: Mark, trail: Mark }

pub var sheet = opening_sheet(drawing.sketch)
pub var tool = Tool.scent
var stroke: Stroke? = none

pub var original = Frozen.of(Portrait.of_original(@sheet))
pub var album = Album()

pub var is_running =
  @sheet.ticks > 0 and not Window.matches_media("(prefers-reduced-motion: reduce)")

pub var speed = Speed.stroll
pub var shows_scent = false

// These count the changes to the paper and to the original, so that each is drawn only when needed.
pub var changes = 0
pub var sketch_changes = 0

pub live drawing_hand = @stroke?.hand
pub live is_released = @is_running or @sheet.ticks > 0
pub live has_lines = @original.drawn.levels.any(level => level > 0.0)
live has_unsaved_work = @album.is_unsaved or @drawing_hand is not none or drawing.is_unsaved

// Once the ants are out, a pinch can't be taken back, since they may have carried some of it off.
pub live can_undo = not @is_released and drawing.is_own_work
pub live can_undo_after_rewind = @is_released and drawing.is_own_work
pub live can_redo = not @is_released and drawing.has_undone_marks

// A doodler's own drawing opens with the ants still in their nest.
fn opening_sheet(first: Sketch) -> Sheet {
  var opening = Sheet(first, 1)
  if first != Sample.cat.sketch() { return opening }

  for _ in 0..head_start_seconds * ticks_per_second { opening.tick() }

  opening
}

task guard_unsaved_work {
  run while @has_unsaved_work

  await router.ask_before_leaving("Discard what hasn't been saved?")
}

task keep_time {
  run while @is_running

  var last_frame = await Window.next_frame(), ticks_due = 0.0
  loop {
    now = await Window.next_frame()
    ticks_due += min(now - last_frame, longest_frame_ms) / 1000.0
      * F64(ticks_per_second * @speed.times)
    last_frame = now
    while ticks_due >= 0.5 {
      tick()
      ticks_due -= 1.0
    }
  }
}

fn tick() {
  @sheet.tick()
  @changes += 1

  // A portrait that was taken of a sample without being asked for isn't worth a question.
  if is_sitting_time(@sheet.ticks) { @album.add(@sheet, would_be_missed: drawing.is_own_work) }
}

pub fn take_portrait() { @album.add(@sheet, would_be_missed: true) }
pub fn remove_portrait(ticks: Int) { @album.remove(ticks) }
pub fn note_saved(drafts: [Draft]) { @album.note_saved(drafts) }

pub fn toggle_running() { @is_running = not @is_running }
pub fn set_speed(chosen: Speed) { @speed = chosen }

pub fn toggle_lamp() {
  @shows_scent = not @shows_scent
  @changes += 1
}

pub action rewind() {
  skip if running

  finish_stroke()
  if not @album.is_unsaved or await may_discard("the unsaved portraits") { lay_out() }
}

// Lays the sketch out afresh, for a new colony that's waiting to be released.
fn lay_out() {
  @sheet = Sheet(drawing.sketch, Random.below(1_000_000))
  @is_running = false
  @album = Album()
  show_sketch()
}

fn show_sketch() {
  @original = Frozen.of(Portrait.of_original(@sheet))
  @sketch_changes += 1
  @changes += 1
}

// With no sample, the sheet is blank, and the ants wait for the doodler.
pub action start_from(sample: Sample?) {
  skip if running

  finish_stroke()
  has_work = drawing.is_own_work or @album.is_unsaved
  if has_work and not await may_discard("this drawing and its portraits") { return }

  drawing.discard_for(sample?.sketch() else Sketch.blank())
  @tool = :scent
  lay_out()
  @is_running = sample is not none
}

pub action open_other_drawing() {
  skip if running

  finish_stroke()
  if @has_unsaved_work and not await may_discard("what hasn't been saved") { return }

  if drawing.open_other() { lay_out() }
}

fn may_discard(what: Str) -> Bool {
  await dialog.confirm("Discard {what}?", accept: "Discard", decline: "Keep", is_destructive: true)
}

// `is_repeat` is for a key that's being held down.
pub fn undo(is_repeat: Bool = false) {
  finish_stroke()
  if @can_undo and drawing.undo(is_repeat) { lay_out() }
}

pub fn redo() {
  finish_stroke()
  if @can_redo and drawing.redo() { lay_out() }
}

pub fn pick_up(chosen: Tool) { @tool = chosen }

// While one finger is drawing, any other is ignored, such as the side of a hand.
pub fn press(hand: Hand, spot: Spot) {
  if @drawing_hand is some(:pointer(_)) and @drawing_hand != hand { return }

  finish_stroke()
  if reason_to_refuse(spot) is some(reason) {
    toasts.show(reason)
    return
  }

  mark = Mark { tool: @tool, start: spot }
  for segment in mark.segments() { apply(mark.tool, segment) }
  @stroke = Stroke { hand, mark, trail: mark }
}

fn reason_to_refuse(spot: Spot) -> Text? {
  match @tool {
    :cracker => words.explain_refusal(try @sheet.crackers.refusal_at(spot))
    :nest =>
      words.explain_nest_refusal(try refusal_to_move(@sheet.colony.nest, spot, @sheet.fences))
    :scent | :crumbs | :fence | :eraser => none
  }
}

pub fn drag(hand: Hand, spot: Spot) {
  if edit @stroke is some(stroke) and stroke.hand == hand {
    stroke.trail.points.push(spot)
    segment = stroke.mark.extend(spot) else return
    apply(stroke.mark.tool, segment)
  }
}

pub fn lift(hand: Hand) {
  if @drawing_hand == hand { finish_stroke() }
}

fn finish_stroke() {
  ended = @stroke.take() else return
  var mark = ended.mark
  for segment in mark.finish(ended.trail) { apply(mark.tool, segment) }
  @sheet.find_shelter()
  drawing.add(mark)
  show_sketch()
}

fn apply(used: Tool, segment: Segment) {
  @sheet.apply(used, segment)
  @changes += 1
}
