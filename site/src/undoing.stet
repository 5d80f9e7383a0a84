// Undo and Redo on the page. history.stet has the rule for which mark they take.
import ./drawing
import ./hand
import ./studio
import ./timekeeping

// Once the ants are out, a pinch can't be taken back, since they may have carried some of it off.
pub live can_undo = not timekeeping.is_released and drawing.is_own_work
pub live can_undo_after_rewind = timekeeping.is_released and drawing.is_own_work
pub live can_redo = not timekeeping.is_released and drawing.has_undone_marks

// `is_repeat` is for a key that's being held down.
pub fn undo(is_repeat: Bool = false) {
  hand.finish_stroke()
  if @can_undo and drawing.undo(is_repeat) { studio.start_new_colony() }
}

pub fn redo() {
  hand.finish_stroke()
  if @can_redo and drawing.redo() { studio.start_new_colony() }
}
