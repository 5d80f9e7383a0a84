// The portraits that have been taken of one colony's work, oldest first.
import ./ant { ticks_per_second }
import ./portrait { Portrait, Revision }
import ./sheet { Sheet }

// With the original, that makes a strip of eight.
const most_drafts = 7

// A portrait is taken at each of these times without being asked for.
const sitting_seconds: List<Int> = [30, 60, 90, 120, 180]

pub data Draft { key ticks: Int, portrait: Frozen<Portrait>, revision: Revision }

pub type Album { pub readonly drafts: List<Draft> = [] }
  claim @drafts.size <= most_drafts
  claim every index in 1..@drafts.size { @drafts[index - 1].ticks < @drafts[index].ticks }

pub fn Album.new() -> Album { Album {} }

pub fn Album.is_full(self) -> Bool { @drafts.size >= most_drafts }

// There's no point in two portraits of the same moment.
pub fn Album.can_add(self, ticks: Int) -> Bool {
  not @is_full() and ticks > (@drafts.last()?.ticks else 0)
}

pub fn Album.add(edit self, sheet: Sheet) -> Bool {
  if not @can_add(sheet.ticks) { return false }

  portrait = Portrait.of_colony(sheet)
  revision = portrait.revision()
  @drafts.push(Draft { ticks: sheet.ticks, portrait: Frozen.of(portrait), revision })
  true
}

pub fn Album.remove(edit self, ticks: Int) {
  if @drafts.find_where(draft => draft.ticks == ticks) is some(index) { _ = @drafts.remove(index) }
}

pub fn is_sitting_time(ticks: Int) -> Bool {
  sitting_seconds.any(seconds => seconds * ticks_per_second == ticks)
}

// The times of the portraits that are still to come, and that there's room for.
pub fn Album.sittings_after(self, seconds: Int) -> List<Int> {
  var sittings = sitting_seconds.filter(it => it > seconds)
  sittings.truncate(min(sittings.size, most_drafts - @drafts.size))
  sittings
}
