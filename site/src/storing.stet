// The shelf in the browser's storage. No other file reads or writes what's stored.
import crc
import storage
import widgets/toasts
import ./shelf { Shelf, read_shelf, write_shelf }
import ./sketch { Sketch }

const shelf_key = "sketch"

// This has a checksum of each unreadable text that the doodler has been told about.
const reported_key = "sketch.reported"

live slot = storage.slot(shelf_key, Shelf {}, from_text: read_shelf, to_text: write_shelf)

pub live shelf = @slot.value
pub live has_failed = @slot.has_failed

// Stores `after` in place of `before`, or just discards `before` if that's none.
pub fn revise(before: Sketch, after: Sketch?) { @slot.change(it => it.revise(before, after)) }

task report_unreadable {
  restart on @slot.is_unreadable, @shelf.unreadable

  // It's said only once, so it waits until someone can see it.
  while not Window.is_visible() { _ = await Window.next_frame() }

  checksums = unreadable_texts().map(text => crc.crc32(0, text).hex(8))
  reported = Storage.get(:local, reported_key) else ""
  if checksums.any(checksum => not reported.contains(checksum)) {
    toasts.show("A saved drawing couldn't be opened.", kind: :warning)
  }

  // If there's no room for this, the doodler is just told again.
  record: Text? = if checksums.is_empty() { none } else { checksums.join(" ") }
  _ = Storage.set(:local, reported_key, record)
}

// That's the whole stored text if it isn't a shelf, or else each drawing that can't be read.
fn unreadable_texts() -> List<Text> {
  if @slot.is_unreadable and Storage.get(:local, shelf_key) is some(text) { return [text] }

  @shelf.unreadable.map(drawing => drawing.json())
}
