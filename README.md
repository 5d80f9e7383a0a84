# Ants Edit Your Drawing

Draw in scent, and 700 ants retrace the picture as traffic. They strengthen the lines that feed
them, let the others fade, and gradually cut your corners.

It's a web page written in Stet, whose pages are experimental. It has been tried only in Chromium.

    stet run --watch    # serves the page, and needs Node 22.15 or later
    stet test           # the page tests need Chromium
    stet prove
    stet release        # writes the site to site/dist

## How to use it

The page opens on a cat that the ants are already at work on. Add to it, or press **Draw your own**.

1. Draw with **Scent**, starting at the nest. It glistens at first, and dries invisible once the
   ants are out. **Show scent** turns on a lamp that reveals it. If you draw somewhere else, press
   with **Nest** to move the nest there. The ants do best when it's on one of your lines.
2. Drop **Crumbs** on the parts that matter, 250 to a pinch. A pinch is soon gone, so to mark a part
   for good, put down a **Cracker**. It sheds two crumbs a second for as long as the ants keep
   coming. The Castle has five.
3. Ring a favorite detail with a **Fence**, in one stroke, and leave the nest outside. A ring that
   nearly meets, or runs on past its start, is closed for you, and its inside turns green. A fence
   that ends just short of the paper's edge is carried to it.
4. **Release the ants.** Every tool still works while they run.
5. Portraits are taken at 0:30, 1:00, 1:30, 2:00 and 3:00, and whenever you ask, up to seven. Black
   is what was kept, blue was cut, and red is the ants' own. **Save strip** downloads them as a PNG.

**Rewind** gives all your marks to a new colony. Undo works only while the ants are in the nest,
and the eraser leaves crumbs alone, so that no crumb goes missing from a running colony. **Undo**
takes back any of your marks, even after a reload.

The browser remembers each of your drawings until you discard it, but not its run or portraits. The
page opens on the one that you last worked on. If work in several tabs has left more than one,
**Open another of your drawings** goes through them.

A drag that leaves the paper runs along its edge, with any tool.

To draw with a keyboard, Tab to the paper. The arrows move a nib, by less if Shift is held, and
Space or Enter presses it down or lifts it. The nib goes to the nest whenever that changes place.
**How it works** lists the keys for the rest.

At every width, the advice has a place of its own above the paper, which is kept for it while
there's none. Choosing a tool doesn't move the paper, by touch or mouse, from 320 pixels wide up.

## The rules

A few words are used throughout.
- A *mark* is one press or drag of a tool.
- A *tick* is a sixtieth of a second on the colony's clock, in which each ant has one turn.
- A *cell* is a square of paper, 4 pixels wide. Fences run between cells.
- A *pen* is a patch of paper, of any shape, that has a fence wherever it meets the rest.
- Paper is *sheltered* if the fences leave no way to it from the nest.

The proofs are about what the tools and the ants do, and not about the page that shows it. So for
every rule, these are only tested:
- that each press and drag reaches the right tool, and that a refused press shows its reason and
  makes no mark
- that the page shows the right counts, advice and pictures
- that Undo, Redo, Rewind and reloading bring back the same drawing, apart from what's said below
  about a new colony
- the measuring of a distance in pixels.

No proof rules out a panic, which is an error that stops whatever the page was doing.

**Crumbs on the ground, in jaws and in the nest always add up to the number dropped.**
A pinch is 250 crumbs, and a new colony gets every pinch of its drawing.
- Proved: the counts add up, and none is negative. The number dropped changes only by a whole pinch,
  or by a crumb that a cracker sheds. A new colony starts with a pinch's worth for each pinch.
- Proved: an ant has no crumb until it has left the nest, and the nest gains only the crumbs that
  ants let go of.
- Only tested: that a pinch is 250, that a new colony's pinches lie where they were dropped, and that
  ants do pick crumbs up.

**A pile loses a crumb only to an ant that touches it.**
To touch a pile, an ant must be within 20 pixels, with no fence that makes the walk there longer. So
it can reach just past the end of a fence.
- Proved: the piles at a spot lose at most one crumb for each ant that touches them and has just
  picked one up. No tool takes a crumb from a pile.

**A cracker sheds only on its turn, only onto its own heap, never past 50, and never while it's
sheltered.**
A cracker isn't crumbs, comes with none, and never runs out. Its turn is each half second on the
colony's clock, after the ants have moved. It then sheds one crumb onto its *heap*, at its center,
and that crumb counts as dropped. A turn that it skips is never made up. A heap is a pile, under all
the rules for piles. A pinch on the same spot stays separate, and an ant that touches both takes
from the heap. Ants can't smell or see a cracker, and it doesn't block them.
- Proved: an unsheltered cracker sheds on each turn unless its heap has 50, and no cracker sheds at
  any other time. The crumb goes onto its own heap, no other pile grows with time, and no heap ever
  has more than 50.
- Proved: in its turn, an ant that touches a heap takes nothing from an ordinary pile. Putting down
  a cracker changes no pile, scent or fence, and no ant steers by one.
- Only tested: that the colony's clock follows the speed, and that crackers keep their lines alive
  for five minutes (on one line and the Castle, with three seeds each).

**There are at most twelve crackers, at least 40 pixels apart.**
A press puts down one, and a drag adds no more. A press that's refused says why, and isn't a mark.
The eraser removes a cracker when it passes less than 18 pixels from its center. The heap stays, as
an ordinary pile that no later cracker adopts. A new colony gets the crackers that weren't erased,
with empty heaps.
- Proved: both limits, that a press is refused just when it would break one, and which reason it
  gets. A drag adds nothing to the press.
- Proved: only the eraser removes a cracker, and it removes just those that it passes that near.
  What they shed stays where it is, and never becomes another cracker's heap. A new colony has no
  heap.
- Only tested: which crackers a new colony gets.

**A neglected cracker is flagged.**
That's one which isn't sheltered, and whose heap has been full for the last 15 seconds. The advice
says so if no other applies. For all other advice, a cracker counts as a pile and as crumbs dropped,
even when its heap is empty. The flag is an exclamation mark at the cracker's corner. Time spent
full in a shelter counts, so a cracker may be flagged as soon as its fence is opened.
- Proved: a cracker is neglected just when it's unsheltered, its heap has 50, and it last shed at
  least 15 seconds ago. There's always some advice while one is neglected, and the advice never
  mentions neglect otherwise.
- Only tested: that its heap really was full all that time, which advice comes first, and the flag.

**Only the Nest tool moves a colony's nest, and that changes no line, pile, cracker or count.**
A press moves the nest's center there, and a drag does no more. The crumbs in the nest go with it,
and so do the ants that haven't come out yet. The others carry on from where they stand, and at once
take the new place for home, so one that was feeling its way round a fence gives up that detour. A
move is a mark, and a new colony starts where the nest was last put.
- Proved: neither time nor any other tool moves the nest. A press that isn't refused puts it on that
  spot with the ants that are inside, moves no other ant, and ends every detour. It changes nothing
  else on the paper, and none of the four counts. A drag adds nothing to the press.
- Proved: a new colony's nest and ants are where the drawing's last move put them, or where the
  drawing began if it has none.
- Only tested: that crumbs are then handed in at the new place, that a star is redrawn less with
  the nest on it (on three seeds), and the nib.

**The nest isn't moved to less than 30 pixels from the paper's edge, or into or out of a pen.**
Such a press is refused with its reason, and isn't a mark. If both apply, the reason is the edge.
Without the limit on pens, a move would take the nest's ants and crumbs through a fence, or end the
shelter of a detail that's fenced off. It applies before the release too. A fence with any way round
it is no obstacle, so erasing a gap lets the nest through.
- Proved: a move is refused just when it would break one of those limits, which reason it gets, and
  that it then changes nothing.

**No ant crosses a fence.**
The rule is about an ant's center, so its legs may overlap a fence on the screen.
- Proved: ants start in the nest. No tool moves one that has come out, or takes any into or out of a
  pen. In a tick, an ant goes no farther than a neighboring cell, and never through a fence or across
  the corner of one.
- Proved: neither time nor any tool but the eraser takes a fence down, and that does so only beside
  the cells that it passed over.
- Proved: a drag builds an unbroken fence, along the nearest sides of cells. One that ends exactly
  at its start makes a pen of what it rings, even if it crosses itself.
- Proved: a new colony gets every fence that was drawn since the eraser was last used.
- Only tested: that it gets what's left of the earlier fences, and that no fence is built away from
  the drag.

**A fence that comes back to its start, or past it, shelters what it rings, if the nest is outside.**
Draw a ring in one stroke, since one fence doesn't snap to another. It's closed when the drag ends,
as part of the same mark, however quickly the hand moved. A saved drawing opens as it was.
- A drag that ends less than 36 pixels from its start, having been more than half as far again, is
  closed from its end.
- Any other drag that goes more than 54 pixels from its start, and later passes less than 36 from
  it, gets one straight *join*, from the start to where it passed nearest, or to the first such
  place in a tie. The tail stays. The join ends on the fence itself, so it may be a few pixels from
  where the hand was.
- Proved: a join is found just when the drag meets those limits, and runs to the start from the
  fence of the nearest pass, between two spots where the hand was seen. Unless the fence ends at its
  own start, the join becomes part of the mark, and the tail stays.
- Proved: once the drag and its join are built, their ring shelters whichever side of it the nest
  isn't on, wherever the tail goes.
- Only tested: when a drag is closed from its end, where on the nearest pass the join lands, that
  nothing else is added, and that the page builds it all.

**A fence that ends within 12 pixels of the paper's edge is carried to it.**
When the drag ends, each such end goes straight to the nearest edge, or to the left or right one in
a tie, as part of the same mark. A ring that's closed from its end gets no such addition, and nor
does a press without a drag. A ring with a join does. A saved drawing opens as it was.
- Proved: unless a fence ends at its own start, each such end is carried like that, and the rest of
  the drag is kept. Other tools' marks are left as they are.
- Only tested: that a ring which is closed from its end is left alone, and that the page builds the
  addition.

**No crumb goes through a fence.**
- Proved: a tick leaves each pen with as many crumbs as it had, counting those on the ground, in
  jaws and in the nest, plus those that its own crackers have just shed. No tool takes a crumb
  into or out of a pen, or moves any but those in the nest.
- Only tested: that a fence which makes no pen stops a crumb from being handed in at the nest.

A fence doesn't divide a pile. A pile, a cracker or the nest goes with its center, though it may be
drawn on both sides of a fence.

**Ants steer only by the scent just ahead of them and their own sense of home.**
An ant also wobbles at random, turns aside when it bumps into a fence or the paper's edge, turns
round when it gives up or picks up a crumb, and leaves the nest in a random direction. On its way
home it remembers its bumps, and which way home lay, as the next rule says.
- Proved: no ant steers by the piles or the original drawing. The only difference that a pile can
  make is that an ant which touches it picks up a crumb. The proof compares each turn with a model
  in instinct.stet, and assumes that the model doesn't panic.
- Proved: scent that's more than three cells (12 pixels) away from an ant, or beyond the fence of a
  pen, makes no difference to its turn.
- Proved: given the same senses and memories, an ant steers the same way wherever it is.
- Proved: a stride tells an ant only whether it bumped, and nothing stops one but the paper's edge
  or a fence that it would cross or clip.
- Proved: a pile has no smell. A pinch leaves the scent alone, and a tick adds scent only under an
  ant that has a crumb.
- Only tested: that an ant smells only ahead, and not through a fence which makes no pen, that a
  distant fence makes no difference, that the marks don't affect which way a new ant faces, and that
  an ant turns toward scent and home.

**An ant that has a way home gets there, with its crumb.**
If it bumps into something on its way home, it turns to face the nest. If that way is blocked, it
feels its way along the fence until it's nearer home than it was at the bump. For the rest of that
errand, it follows no line that leads away from home. A detour may take as long as the errand has
so far, and 15 seconds more, and then the ant tries the other way round. An ant with no way home
patrols its pen, and keeps its crumb.
- The limit: not every maze is solved. An ant can't tell a fence from the paper's edge, so if they
  meet, it may set off round the paper, and each such wall can cost it a minute or more. A spiral
  can take a few minutes. If the only way is a gap of a cell or two (4 to 8 pixels), or lies
  through a tangle of fences, an ant may take many minutes, or never find it.
- Only tested: all of this, with whole colonies on three drawings, and with lone ants among fences
  of up to five straight sides, whose gaps are at least 60 pixels wide.

**A detail that's fenced off stays as it is.**
SPEC.md doesn't say what a fence does to scent. Here, sheltered lines never fade, and are shown in
green. Shelter begins when the fence's drag ends, even if its ring closed sooner, and is lost as
soon as the eraser opens a way in.
- Proved: the search for shelter finds all the paper that's fenced off from the nest, and no other.
  So a closed ring shelters whichever side of it the nest isn't on.
- Proved: a tick never changes sheltered scent, or lets an ant in or out. A tool changes scent only
  under the brush or the eraser, and moving the nest leaves the same paper sheltered.
- Proved: while more than half of the paper is sheltered, as by a small ring round the nest, the
  advice is that the nest is fenced in, ahead of any other. It's never that otherwise.
- Only tested: that the page makes that search when a drag ends.

**Scent stays between 0 and 1.**
This is proved of every cell. The amounts by which it's laid and faded are checked as the page runs.

**A portrait stays as it was taken.**
Rewind discards the portraits. The **Original** isn't one of them. It's brought up to date as each
mark ends, so it has the present nest. Each picture shows its crackers, small.
- Proved: a portrait holds the scent, drawing, nest, crackers and time of its moment. Taking or
  removing one leaves the others as they were.
- Only tested: that a portrait is taken when it's due or asked for, that its fences are in the right
  places, and that crackers don't change its percentages.

**Undo takes back the doodler's marks, latest first, and never takes a crumb from a running colony.**
It works while the ants are in the nest, however many marks there are and whenever they were made,
and stops at a blank sheet or a sample's own marks. A held Ctrl+Z, or a held Enter on the button,
doesn't repeat onto marks from before the drawing was opened, even ones that Redo has brought back.
Each of those takes a press of its own. Redo lasts until the next mark, or until a drawing is
opened. "Rewind to undo a mark." shows just while the ants are out and there's a mark to take back.
- Proved: a press of Undo takes back just the latest mark, unless only a sample's are left, and a
  repeat does so just when that mark is newer than the opening. Redo brings back the latest that was
  taken. Nothing changes the marks that were found to be a sample's.
- Only tested: finding which marks are a sample's, telling a repeat from a press, the hint, and that
  Undo and Redo do nothing while the ants are out.

**A drawing isn't lost without a question.**
- Proved: saving or discarding one drawing leaves every different one in the list of drawings.
- Only tested: storing that list in the browser and reading it back, and that the browser asks before
  it leaves an unsaved drawing or portrait.
- The limits: two drawings that become identical, as by Undo, are kept as one. If two tabs save
  within a few milliseconds of each other, the browser may lose one save.

Only the drawings are kept, so portraits don't outlast a reload. Nothing asks before losing a
sample's automatic portraits, a portrait to its ✕, a title when its dialog closes, or the steps of
Redo. Undo is saved at once, so a drawing whose marks have all been undone is no longer stored.

**A drawing that can't be read never costs another.**
The others open as usual, and its text stays in the stored list, for a version of the page that can
read it. If the stored text isn't a list that this version knows, the page opens on the cat, and the
next save moves that text to "sketch.unread", or to a numbered key after it. Either way, the page
says "A saved drawing couldn't be opened." It says so once for each such text, in a tab that's in
view, and not again after a reload.
- Proved: each drawing in the list is either opened or kept as unreadable, and saving or discarding
  a drawing leaves the unreadable ones alone.
- Only tested: splitting the stored text into drawings, writing them back, and the message.
- The limit: if the browser has no room to copy text that isn't a list, it stays where it is, and
  the page says that new marks couldn't be saved.

**The rest is only tested:** that useful lines grow stronger and neglected ones fade (on a few
drawings and seeds), that corners are cut (on one drawing, over 40 seeds), a portrait's colors and
percentages, the controls, and the layout.

## The code

It's all in site/src.

| Part | Files |
|-|-|
| The rules, with no vars or views | grid, posts, fences, layer, stride, senses, ant, colony, crackers, nest, sketch, joins, sheet, history, shelf |
| Only for the proofs | instinct, rings |
| Samples, portraits and words, also pure | shapes, samples, portrait, album, words |
| Pixels, and drawing on a canvas | color, wash, inking, pens, ant_sprites, cracker_art, scene, prints, strip |
| The page's state | studio, keys |
| Views | app, paper, nib, toolbox, playback, starters, ledger, gallery, saving, help |

It uses Stet's look, icons, dialog, toasts, tooltips and shortcuts. It leaves out extra/zoomable,
because a drag on the paper has to draw, and the strip's preview only needs to scroll sideways. It
leaves out extra/undo, which keeps a whole copy for each step, and knows nothing from before a
reload.
