import ./helpers { mark }
import ./stored_text { shelf_text }

// Each has something wrong with it that a drawing of this version can't have.
table Damage    | text: Str {
  unknown_tool  | `{"nest":{"x":9,"y":9},"marks":[{"tool":"honey","start":{"x":9,"y":9}}]}`
  off_the_paper | `{"nest":{"x":-1,"y":9},"marks":[]}`
  huge_number   | `{"nest": {"x": 1e999, "y": 9}}`
  no_nest       | `{"marks":[]}`
  two_nests     | `{"nest":{"x":9,"y":9},"nest":{"x":8,"y":8}}`
  half_a_letter | `{"title":"\ud83d"}`
  only_text     | `"a cat"`
  nothing       | `null`
  list          | `[[],7]`
}

// There are few of them, so that a save often names one that's stored.
type Pinches = Int where 1 <= it <= 5
type Entry = whole(Pinches) | damaged(Damage)

fn pinched(pinches: Pinches) -> Sketch {
  Sketch { ..Sketch.blank(), marks: List.filled(pinches, mark(:crumbs, [(100, 100)])) }
}

fn Entry.text(self) -> Text {
  match self {
    :whole(pinches) => json.encode(pinched(pinches))
    :damaged(damage) => damage.text
  }
}

// As the page has it, for which the shelf is empty if its text can't be read.
fn opened(text: Str) -> Shelf { read_shelf(text) else Shelf {} }

test "whatever is damaged, the other drawings open, and no save loses a drawing of either kind" (
  entries: List<Entry>,
  saves: List<(Pinches, Pinches?)>,
) {
  var stored = shelf_text(entries.map(it => it.text()))
  var expected = entries.filter_map(it => if it is :whole(pinches) { some(pinches) } else { none })
  expect opened(stored).sketches == expected.map(it => pinched(it))

  for (before, after) in saves {
    var shelf = opened(stored)
    shelf.revise(pinched(before), after.map(it => pinched(it)))
    stored = write_shelf(shelf)
    expected.retain(it => it != before and it != after)
    if after is some(kept) { expected.push(kept) }

    expect opened(stored).sketches == expected.map(it => pinched(it))
    expect entries.all(it => it is :whole(_) or stored.contains(it.text()))
  }
}

test "a shelf that can all be read is stored as plain JSON, with its version" (
  shelf: List<Pinches>,
) {
  whole = Shelf { sketches: shelf.map(it => pinched(it)) }
  expect write_shelf(whole) == json.encode(whole)
}
