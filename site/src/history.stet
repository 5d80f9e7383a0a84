// The open drawing, and what Undo and Redo can do to it.
import extra/undo
import ./sketch { Mark, Sketch }

pub type History { pub readonly sketch: Sketch, steps: undo.History<Sketch> }

pub fn History.new(opened: Sketch) -> History {
  History { sketch: opened, steps: undo.History<Sketch>.new(max_steps: 100) }
}

pub fn History.can_undo(self) -> Bool { @steps.can_undo() }
pub fn History.can_redo(self) -> Bool { @steps.can_redo() }

pub fn History.add(edit self, take mark: Mark) {
  @steps.record(@sketch)
  @sketch.marks.push(mark)
}

// `is_repeat` is for a key that's being held down. Returns false if nothing was undone.
pub fn History.undo(edit self, is_repeat: Bool) -> Bool { @steps.undo(edit @sketch) }

pub fn History.redo(edit self) -> Bool { @steps.redo(edit @sketch) }
