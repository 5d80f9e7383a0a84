// The drawing that's open, which is stored whenever it changes.
import ./history { History }
import ./samples { Sample }
import ./sketch { Mark, Sketch }
import ./storing

var history = History(storing.shelf.sketches.last() else Sample.cat.sketch())

pub live sketch = @history.sketch
pub live is_own_work = @history.has_own_marks()
pub live has_undone_marks = @history.can_redo()

live is_on_shelf = storing.shelf.sketches.has(@sketch)
pub live is_unsaved = @is_own_work and (storing.has_failed or not @is_on_shelf)
pub live has_other = storing.shelf.oldest_besides(@sketch) is not none

pub fn add(mark: Mark) {
  before = @sketch
  @history.add(mark)
  store_in_place_of(before)
}

// Returns false if there was no mark to take back.
pub fn undo(is_repeat: Bool) -> Bool {
  before = @sketch
  if not @history.undo(is_repeat) { return false }

  store_in_place_of(before)
  true
}

// Returns false if there was no mark to bring back.
pub fn redo() -> Bool {
  before = @sketch
  if not @history.redo() { return false }

  store_in_place_of(before)
  true
}

pub fn discard_for(next: Sketch) {
  if @is_on_shelf { storing.revise(@sketch, none) }
  @history = History(next)
}

// The drawing that's open now stays on the shelf. Returns false if there's no other.
pub fn open_other() -> Bool {
  other = storing.shelf.oldest_besides(@sketch) else return false
  @history = History(other)
  store_in_place_of(other)
  true
}

// A blank sheet or a sample isn't worth keeping.
fn store_in_place_of(before: Sketch) {
  storing.revise(before, if @is_own_work { @sketch } else { none })
}
