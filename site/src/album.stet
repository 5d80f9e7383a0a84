// The portraits that have been taken of one colony's work, oldest first.
import ./ant { ticks_per_second }
import ./portrait { Portrait, Revision }
import ./sheet { Sheet }

// With the original, that makes a strip of eight.
const most_drafts = 7

// A portrait is taken at each of these times without being asked for.
const sitting_seconds: List<Int> = [30, 60, 90, 120, 180]

pub data Draft { key ticks: Int, portrait: Frozen<Portrait>, revision: Revision }

pub spec fn Draft.shows(self, sheet: Sheet) -> Bool {
  @ticks == sheet.ticks
    and @portrait.seconds == sheet.ticks / ticks_per_second
    and identical(@portrait.scent, sheet.scent)
    and identical(@portrait.drawn, sheet.drawn)
    and @portrait.nest == sheet.colony.nest
    and @portrait.stakes == sheet.fences.stakes()
    and @portrait.crackers == sheet.crackers.all.map(cracker => cracker.spot)
    and @revision == @portrait.revision()
}

pub type Album {
  pub readonly drafts: List<Draft> = [],
  // This is true from when a portrait that the doodler would miss is added, until the strip is
  // saved or its last portrait is removed.
  pub readonly is_unsaved: Bool = false,
}
  claim if @drafts.is_empty() { not @is_unsaved }
  claim @drafts.size <= most_drafts
  claim every index in 1..@drafts.size { @drafts[index - 1].ticks < @drafts[index].ticks }
  // A portrait stays as it was taken, until it's removed.
  claim every method except [remove] {
    every index, draft in old @drafts { index < @drafts.size and identical(@drafts[index], draft) }
  }

pub fn Album.new() -> Album { Album {} }

pub fn Album.is_full(self) -> Bool { @drafts.size >= most_drafts }

// There's no point in two portraits of the same moment.
pub fn Album.can_add(self, ticks: Int) -> Bool {
  not @is_full() and ticks > (@drafts.last()?.ticks else 0)
}

pub fn Album.add(edit self, sheet: Sheet, would_be_missed: Bool) {
  spec is_added = old @can_add(sheet.ticks)
  claim @drafts.size == old @drafts.size + (if is_added { 1 } else { 0 })
  claim if is_added { @drafts[@drafts.size - 1].shows(sheet) }
  claim @is_unsaved == (old @is_unsaved or (is_added and would_be_missed))

  if not @can_add(sheet.ticks) { return }

  portrait = Portrait.of_colony(sheet)
  revision = portrait.revision()
  @drafts.push(Draft { ticks: sheet.ticks, portrait: Frozen.of(portrait), revision })
  if would_be_missed { @is_unsaved = true }
}

pub fn Album.remove(edit self, ticks: Int) {
  claim identical(@drafts, (old @drafts).filter(draft => draft.ticks != ticks))
  claim @is_unsaved == (old @is_unsaved and not @drafts.is_empty())

  if @drafts.find_where(draft => draft.ticks == ticks) is some(index) { _ = @drafts.remove(index) }
  if @drafts.is_empty() { @is_unsaved = false }
}

// Another portrait may have been taken while the strip was being looked at.
pub fn Album.note_saved(edit self, saved: [Draft]) {
  if saved.last()?.ticks == @drafts.last()?.ticks { @is_unsaved = false }
}

pub fn is_sitting_time(ticks: Int) -> Bool {
  sitting_seconds.any(seconds => seconds * ticks_per_second == ticks)
}

// The times of the portraits that are still to come, and that there's room for.
pub fn Album.sittings_after(self, seconds: Int) -> List<Int> {
  var sittings = sitting_seconds.filter(it => it > seconds)
  sittings.truncate(min(sittings.size, most_drafts - @drafts.size))
  sittings
}
