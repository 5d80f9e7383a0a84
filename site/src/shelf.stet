// The drawings that the browser remembers, with the one that was last worked on at the end. All
// tabs share it, so there can be one from each.
import json { Json }
import ./sketch { Sketch }

pub data Shelf { sketches: List<Sketch> = [] }

pub Shelf is Json {
  is_saved = true
  version = 2

  fn upgrade(take old: Sketch) -> Shelf {
    Shelf { sketches: if old.marks.is_empty() { [] } else { [old] } }
  }
}

pub fn read_shelf(text: Str) -> Shelf? { json.try_decode<Shelf>(text) }
pub fn write_shelf(shelf: Shelf) -> Text { json.encode(shelf) }

// A tab has changed its drawing from `before` to `after`, or discarded it if that's none.
pub fn Shelf.revise(edit self, before: Sketch, after: Sketch?) {
  // No other drawing is lost, and none appears.
  claim every other: Sketch {
    if other != before and other != after { @sketches.has(other) == old @sketches.has(other) }
  }

  claim if after is some(kept) { @sketches.last() == kept }
  claim if before != after { not @sketches.has(before) }

  @sketches.retain(other => other != before and other != after)
  if after is some(kept) { @sketches.push(kept) }
}

// Opening this one puts it at the end, so doing that again and again goes through them all.
pub fn Shelf.oldest_besides(self, open: Sketch) -> Sketch? {
  @sketches.first_where(other => other != open)
}
