// The drawings that the browser remembers, with the one that was last worked on at the end. All
// tabs share it, so there can be one from each. This is the list and its text, and storing.stet
// keeps it in the browser.
import json { Json, RawJson }
import ./sketch { Sketch }

const stored_version = 2

// An unreadable drawing may be a later version's, so it's kept as it was written.
pub data Shelf { sketches: List<Sketch> = [], unreadable: List<RawJson> = [] }

pub Shelf is Json {
  is_saved = true
  version = stored_version
  skip unreadable

  fn upgrade(take old: Sketch) -> Shelf {
    Shelf { sketches: if old.marks.is_empty() { [] } else { [old] } }
  }
}

// A Shelf's JSON, in which both kinds of drawing share one list, and none has been read yet.
data Stored is Json { stet_version: Int where it == stored_version, sketches: List<RawJson> }

// It's none only if the text isn't even a list of drawings. The slot then keeps a copy of it.
pub fn read_shelf(text: Str) -> Shelf? {
  if json.try_decode<Shelf>(text) is some(whole) { return whole }

  sort_out((try json.try_decode<Stored>(text)).sketches)
}

fn sort_out(drawings: [RawJson]) -> Shelf {
  // Each drawing is either opened or kept, whatever is wrong with the others.
  claim every drawing in drawings {
    match json.try_decode<Sketch>(drawing.text()) {
      some(sketch) => result.sketches.has(sketch)
      none => result.unreadable.has(drawing)
    }
  }

  var shelf = Shelf {}
  for drawing in drawings {
    match json.try_decode<Sketch>(drawing.text()) {
      some(sketch) => shelf.sketches.push(sketch)
      none => shelf.unreadable.push(drawing)
    }
  }

  shelf
}

pub fn write_shelf(shelf: Shelf) -> Text {
  // Encoding a Stored would take the spaces out of an unreadable drawing.
  unreadable = shelf.unreadable.map(drawing => Text(drawing.text()))
  drawings = unreadable + shelf.sketches.map(sketch => json.encode(sketch))
  "\{\"stet_version\":{stored_version},\"sketches\":[{drawings.join(",")}]}"
}

// A tab has changed its drawing from `before` to `after`, or discarded it if that's none.
pub fn Shelf.revise(edit self, before: Sketch, after: Sketch?) {
  // No other drawing is lost, and none appears.
  claim every other: Sketch {
    if other != before and other != after { @sketches.has(other) == old @sketches.has(other) }
  }

  claim identical(@unreadable, old @unreadable)
  claim if after is some(kept) { @sketches.last() == kept }
  claim if before != after { not @sketches.has(before) }

  @sketches.retain(other => other != before and other != after)
  if after is some(kept) { @sketches.push(kept) }
}

// Opening this one puts it at the end, so doing that again and again goes through them all.
pub fn Shelf.oldest_besides(self, open: Sketch) -> Sketch? {
  @sketches.first_where(other => other != open)
}
