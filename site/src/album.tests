import ./helpers { run, without_ants }

// Portraits at 0:01, 0:02 and so on, each of which would be missed or not.
fn album_of(missed: [Bool]) -> Album {
  var album = Album(), sheet = without_ants([])
  for would_be_missed in missed {
    run(edit sheet, 1)
    album.add(sheet, would_be_missed)
  }

  album
}

test "an album is unsaved from a portrait that would be missed until its last one is removed" {
  expect not album_of([false, false]).is_unsaved
  var album = album_of([true, false])
  album.remove(60)
  expect album.is_unsaved
  album.remove(120)
  expect not album.is_unsaved
}

test "a strip saves the album only if it has the latest portrait" {
  var album = album_of([true, true])
  drafts = album.drafts
  album.note_saved(drafts[..1])
  expect album.is_unsaved
  album.note_saved(drafts)
  expect not album.is_unsaved
}
