// The sheet that's on the page, and the portraits of it.
import ./album { Album, Draft, is_sitting_time }
import ./ant { ticks_per_second }
import ./drawing
import ./grid { Segment }
import ./portrait { Portrait }
import ./samples { Sample }
import ./sheet { Sheet }
import ./sketch { Mark, Sketch, Tool }

// The first screen opens this far into a run, so that there's already a picture to see.
const head_start_seconds = 14

pub var sheet = opening_sheet(drawing.sketch)
pub var original = Frozen.of(Portrait.of_original(@sheet))
pub var album = Album()
pub var shows_scent = false

// These count the changes to the paper and to the original, so that each is drawn only when needed.
pub var changes = 0
pub var sketch_changes = 0

pub live has_lines = @original.drawn.levels.any(level => level > 0.0)

// A doodler's own drawing opens with the ants still in their nest.
fn opening_sheet(first: Sketch) -> Sheet {
  var opening = Sheet(first, 1)
  if first != Sample.cat.sketch() { return opening }

  for _ in 0..head_start_seconds * ticks_per_second { opening.tick() }

  opening
}

// Lays the open drawing out afresh, for a colony that has no portraits yet.
pub fn start_new_colony() {
  @sheet = Sheet(drawing.sketch, Random.below(1_000_000))
  @album = Album()
  show_sketch()
}

pub fn apply(tool: Tool, segment: Segment) {
  @sheet.apply(tool, segment)
  @changes += 1
}

// Adds a mark to the drawing, once each of its segments has been applied to the sheet.
pub fn keep_mark(mark: Mark) {
  @sheet.find_shelter()
  drawing.add(mark)
  show_sketch()
}

fn show_sketch() {
  @original = Frozen.of(Portrait.of_original(@sheet))
  @sketch_changes += 1
  @changes += 1
}

pub fn tick() {
  @sheet.tick()
  @changes += 1

  // A portrait that was taken of a sample without being asked for isn't worth a question.
  if is_sitting_time(@sheet.ticks) { @album.add(@sheet, would_be_missed: drawing.is_own_work) }
}

pub fn take_portrait() { @album.add(@sheet, would_be_missed: true) }
pub fn remove_portrait(ticks: Int) { @album.remove(ticks) }
pub fn note_saved(drafts: [Draft]) { @album.note_saved(drafts) }

pub fn toggle_lamp() {
  @shows_scent = not @shows_scent
  @changes += 1
}
