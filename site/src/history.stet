// The open drawing, and what Undo and Redo can do to it. A drawing is its own list of steps, so
// Undo needs nothing more to be saved.
import ./samples { marks_from_sample }
import ./sketch { Mark, Sketch }

pub type History {
  pub readonly sketch: Sketch,
  // How many of the first marks are a sample's.
  given: Int,
  // How many of the first marks, counting any that Redo would bring back, were there when it
  // opened.
  inherited: Int,
  // The one that Redo would bring back is last.
  undone: List<Mark> = [],
}
  // Nothing takes away a sample's own marks.
  claim 0 <= @given <= @inherited and @given <= @sketch.marks.size
  claim every pub method {
    @given == old @given
      and @sketch.nest == old @sketch.nest
      and @sketch.marks[..@given] == (old @sketch.marks)[..@given]
  }
  // A mark from before the drawing was opened is still that after Undo and Redo.
  claim every pub method except [add] { @inherited == old @inherited }

pub fn History.new(opened: Sketch) -> History {
  claim result.sketch == opened and not result.can_redo()
  claim result.given == marks_from_sample(opened) and result.inherited == opened.marks.size

  History { sketch: opened, given: marks_from_sample(opened), inherited: opened.marks.size }
}

pub fn History.has_own_marks(self) -> Bool { @sketch.marks.size > @given }
pub fn History.can_redo(self) -> Bool { not @undone.is_empty() }

pub fn History.add(edit self, take mark: Mark) {
  claim @sketch.marks == old @sketch.marks + [old mark] and not @can_redo()
  claim @inherited == min(old @inherited, old @sketch.marks.size)

  @inherited = min(@inherited, @sketch.marks.size)
  @sketch.marks.push(mark)
  @undone.clear()
}

// `is_repeat` is for a key that's being held down. Returns false if nothing was undone.
pub fn History.undo(edit self, is_repeat: Bool) -> Bool {
  spec marks = old @sketch.marks
  claim result == if is_repeat { marks.size > @inherited } else { old @has_own_marks() }
  claim if result {
    @sketch.marks == marks[..marks.size - 1] and @undone == old @undone + [marks[marks.size - 1]]
  } else {
    identical(self, old self)
  }

  if @sketch.marks.size <= (if is_repeat { @inherited } else { @given }) { return false }
  @undone.push(@sketch.marks.remove(@sketch.marks.size - 1))
  true
}

pub fn History.redo(edit self) -> Bool {
  spec waiting = old @undone
  claim result == old @can_redo()
  claim if result {
    @sketch.marks == old @sketch.marks + [waiting[waiting.size - 1]]
      and @undone == waiting[..waiting.size - 1]
  } else {
    identical(self, old self)
  }

  mark = @undone.pop() else return false
  @sketch.marks.push(mark)
  true
}
