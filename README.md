# Ants Edit Your Drawing

This is a web page for doodling with a colony of ants. You draw in scent, and drop crumbs on the
parts that matter. Then 700 ants retrace your picture as traffic. They strengthen the lines that
feed them, let the others fade, and gradually cut your corners. You can fence off a favorite detail,
and save a strip of portraits that shows how they revised your work.

## Your first strip

The page is written in Stet, so you need that, and Node 22.15 or later. Run this command in the
project's folder, and open http://127.0.0.1:8080 in your browser.

    stet run --watch

The page opens on a cat that the ants are already at work on. To make a strip of your own:

1. Press **Draw your own**. You get a blank sheet, with the nest near the bottom.
2. Drag from the nest straight up to the middle of the paper. The line glistens until the ants are
   out, and then dries invisible.
3. Choose **Crumbs**, and click once on the top of your line. The page counts 250 crumbs dropped.
4. Choose **5×**, and press **Release the ants**. They find the line, and carry the crumbs home.
5. After about six seconds the clock passes 0:30, and a portrait appears. Press **Pause**.
6. Press **Save strip**, and then **Download**. You get ants-edit-your-drawing.png, which shows your
   original beside that portrait. Black is what was kept, blue was cut, and red is the ants' own.

Every tool works while the ants are out. A **Cracker** marks a part for good. A **Fence** keeps a
detail as it is, if you ring it in one stroke and leave the nest outside. The **Eraser** rubs out
anything but crumbs and the nest. The ants do best if you put the **Nest** on one of your lines.
**Show scent** reveals the lines, and **Rewind** gives your drawing to a new colony.

To draw with a keyboard, Tab to the paper. The arrows move a nib, by less if Shift is held, and
Space or Enter presses it down or lifts it. **How it works** lists the other keys.

## What's proved, in short

It's proved, for every drawing, that the crumbs add up, that no ant crosses a fence, and that time
never changes a detail once it's fenced off. It's also proved that no ant steers by the piles, by
your original drawing or by distant scent.

It's only tested that ants smell just ahead of them, find their way home, strengthen useful lines
and cut corners. The page's controls, pictures, layout and storage are only tested too.

## The rules

- A *mark* is one press or drag of a tool. A drag that leaves the paper runs along its edge.
- A *tick* is a sixtieth of a second on the colony's clock, in which each ant has one turn.
- A *cell* is a square of paper, 4 pixels wide. Fences run between cells.
- A *pen* is a patch of paper, of any shape, that has a fence wherever it meets the rest.
- Paper is *sheltered* if the fences leave no way to it from the nest.

The proofs are about what the tools and the ants do. For every rule, it's only tested that a press
reaches the right tool, that a refused one shows its reason and makes no mark, and that the page
shows the right counts, advice and pictures. The measuring of distances is only tested. So is that
Undo, Redo, Rewind and reloading bring back the same drawing, except where a proof below covers a
new colony. No proof rules out a panic, which is an error that stops whatever the page was doing.

### Crumbs and crackers

**Crumbs on the ground, in jaws and in the nest always add up to the number dropped.**
A pinch is 250 crumbs. An ant takes one only from a pile that it *touches*, which means within 20
pixels, with no fence that makes the walk there longer.
- Proved: the counts add up, and none is negative. The number dropped changes only by a whole pinch,
  or by a crumb that a cracker sheds. A new colony starts with a pinch's worth for each pinch.
- Proved: the piles at a spot lose at most one crumb for each ant that touches them and has just
  picked one up, and none to a tool. An ant has no crumb until it has left the nest, and the nest
  gains only what ants let go of.
- Only tested: that a pinch is 250, that a new colony's pinches lie where they were dropped, and
  that ants do pick crumbs up.

**There are at most twelve crackers, at least 40 pixels apart.**
A press puts down one, and a new colony gets those that weren't erased.
- Proved: both limits, that a press is refused just when it would break one, and which reason it
  gets. A drag adds nothing to the press.
- Proved: only the eraser removes a cracker, just when it passes less than 18 pixels from its
  center. What it shed stays, as an ordinary pile that no later cracker adopts.
- Only tested: which crackers a new colony gets.

**A cracker sheds a crumb each half second, unless it's sheltered or its heap has 50.**
It comes with no crumbs, and never runs out. It sheds after the ants have moved, and never makes up
a turn that it skips. Its *heap* is a pile at its center, which stays apart from any pinch there.
Ants can't smell or see a cracker, and it doesn't block them.
- Proved: a cracker sheds just then, and onto its own heap. No heap has more than 50, no other pile
  grows with time, and a new colony has no heap.
- Proved: an ant that touches a heap takes nothing from an ordinary pile in that turn. Putting down
  a cracker changes no pile, scent or fence, and no ant steers by one.
- Only tested: that the colony's clock follows the speed, and that crackers keep their lines alive
  for five minutes (on one line and the Castle, with three seeds each).

**An unsheltered cracker is flagged as neglected once its heap has been full for 15 seconds.**
Time spent full in a shelter counts. The flag is an exclamation mark, and the advice explains it if
no other applies. For all other advice, a cracker counts as a pile and as crumbs dropped, even when
its heap is empty.
- Proved: a cracker is neglected just when it's unsheltered, its heap has 50, and it last shed at
  least 15 seconds ago. There's always some advice then, and it never mentions neglect otherwise.
- Only tested: that its heap really was full all that time, which advice comes first, and the flag.

### The ants and their nest

**Ants steer only by the scent just ahead of them and their own sense of home.**
An ant also wobbles at random, turns aside when it bumps into a fence or the paper's edge, turns
round when it gives up or picks up a crumb, and leaves the nest in a random direction. On its way
home it remembers its bumps, and which way home lay, as the next rule says.
- Proved: no ant steers by the piles or the original drawing. The only difference that a pile can
  make is that an ant which touches it picks up a crumb. The proof compares each turn with a model
  in instinct.stet, and assumes that the model doesn't panic.
- Proved: scent that's more than three cells (12 pixels) away from an ant, or beyond the fence of a
  pen, makes no difference to its turn.
- Proved: given the same senses and memories, an ant steers the same way wherever it is.
- Proved: a stride tells an ant only whether it bumped, and nothing stops one but the paper's edge
  or a fence that it would cross or clip.
- Only tested: that an ant smells only ahead, and not through a fence which makes no pen, that a
  distant fence makes no difference, that the marks don't affect which way a new ant faces, and that
  an ant turns toward scent and home.

**An ant that has a way home gets there, with its crumb.**
If it bumps into something on its way home, it turns to face the nest. If that way is blocked, it
feels its way along the fence until it's nearer home than it was at the bump. For the rest of that
errand, it follows no line that leads away from home. A detour may take as long as the errand has
so far, and 15 seconds more, and then the ant tries the other way round. An ant with no way home
patrols its pen, and keeps its crumb. Mazes are among the [limits](#limits).
- Only tested: all of this, with whole colonies on three drawings, and with lone ants among fences
  of up to five straight sides, whose gaps are at least 60 pixels wide.

**Ants that carry crumbs refresh the scent, and the rest of it fades.**
- Proved: a pile has no smell. A pinch leaves the scent alone, and a tick adds scent only under an
  ant that has a crumb.
- Proved: the scent in every cell stays between 0 and 1. The amounts by which it's laid and faded
  are checked as the page runs.
- Only tested: that useful lines grow stronger and neglected ones fade (on a few drawings and
  seeds), and that corners are cut (on one drawing, over 40 seeds).

**The nest isn't moved to less than 30 pixels from the paper's edge, or into or out of a pen.**
Otherwise a press with Nest moves its center there. Its crumbs go with it, and so do the nib and the
ants that haven't come out yet. The others at once take the new place for home. The limit on pens
applies even before the release, but a fence with any way round it is no obstacle. If a press breaks
both limits, the reason that it's given is the edge.
- Proved: a move is refused just when it would break a limit, which reason it gets, and that it then
  changes nothing. Neither time nor any other tool moves the nest.
- Proved: any other press puts the nest there with the ants that are inside, moves no other ant, and
  ends every detour. It changes nothing else on the paper, and no count. A drag adds nothing to it.
- Proved: a new colony starts where the nest was last put, or where the drawing began.
- Only tested: that crumbs are then handed in at the new place, that a star is redrawn less with
  the nest on it (on three seeds), and the nib.

### Fences

**No ant or crumb crosses a fence.**
An ant, a pile, a cracker or the nest goes with its center, though it may be drawn on both sides.
- Proved: ants start in the nest. In a tick, an ant goes no farther than a neighboring cell, and
  never through a fence or across the corner of one.
- Proved: a tick leaves each pen with as many crumbs as it had, counting those on the ground, in
  jaws and in the nest, plus those that its own crackers have just shed.
- Proved: no tool takes an ant or a crumb into or out of a pen, or moves any but those in the nest.
- Only tested: that a fence which makes no pen stops a crumb from being handed in at the nest.

**A fence stands where it was dragged, until it's erased.**
- Proved: a drag builds an unbroken fence, along the nearest sides of cells.
- Proved: neither time nor any tool but the eraser takes a fence down, and that does so only beside
  the cells that it passed over.
- Proved: a new colony gets every fence that was drawn since the eraser was last used.
- Only tested: that it gets what's left of the earlier fences, and that no fence is built away from
  the drag.

**When its drag ends, a fence is closed if it's nearly a ring, and carried to an edge that's near.**
What it gains is part of the same mark, however quickly the hand moved. One fence doesn't snap to
another, and opening a saved drawing adds nothing to its fences.
1. A drag that ends less than 36 pixels from its start, having been more than half as far again, is
   closed from its end. It gains nothing else, and nor does a press without a drag.
2. Any other has each end that's within 12 pixels of the paper's edge carried straight to the
   nearest edge, or to the left or right one in a tie.
3. If that drag went more than 54 pixels from its start, and later passed less than 36 from it, it
   also gets one straight *join*. This runs from the start to where it passed nearest, or to the
   first such place in a tie, and the tail stays. The join ends on the fence itself, so it may be a
   few pixels from where the hand was.

- Proved: unless a fence ends at its own start, its mark is the whole drag, with each such end
  carried like that, its join if it has one, and nothing else. Other tools' marks gain nothing.
- Proved: a join is found just when the drag meets those limits, and runs to the start from the
  fence of the nearest pass, between two spots where the hand was seen.
- Proved: once it's built, a ring shelters whichever side of it the nest isn't on, whether it ends
  exactly at its start or has a join. It may cross itself, and its tail may go anywhere.
- Only tested: when a drag is closed from its end, that it then gains nothing else, where on the
  nearest pass a join lands, and that the page builds it all.

**A detail that's fenced off stays as it is.**
Sheltered lines never fade, and are shown in green. Shelter begins when the fence's drag ends, even
if its ring closed sooner, and is lost as soon as the eraser opens a way in.
- Proved: the search for shelter finds all the paper that's fenced off from the nest, and no other.
- Proved: a tick never changes sheltered scent, or lets an ant in or out. A tool changes scent only
  under the brush or the eraser, and moving the nest leaves the same paper sheltered.
- Proved: while more than half of the paper is sheltered, as by a small ring round the nest, the
  advice is that the nest is fenced in, ahead of any other. It's never that otherwise.
- Only tested: that the page makes that search when a drag ends.

### The page

**A portrait stays as it was taken.**
Portraits are taken at 0:30, 1:00, 1:30, 2:00 and 3:00, and whenever you ask, up to seven. Rewind
discards them. The **Original** isn't one of them. It's brought up to date as each mark ends, so it
has the present nest. Each picture shows its crackers, small.
- Proved: a portrait holds the scent, drawing, nest, crackers and time of its moment. Taking or
  removing one leaves the others as they were.
- Only tested: that a portrait is taken when it's due or asked for, its colors and percentages, that
  its fences are in the right places, and that crackers don't change its percentages.

**Undo takes back the doodler's marks, latest first, while the ants are in the nest.**
So no crumb goes missing from a running colony. "Rewind to undo a mark." shows just while the ants
are out and there's a mark to take back. Undo works on any number of marks, even after a reload, and
stops at a blank sheet or a sample's own marks. A held Ctrl+Z, or a held Enter on the button,
doesn't repeat onto marks from before the drawing was opened, even ones that Redo has brought back.
Each of those takes a press of its own. Redo lasts until the next mark, or until a drawing is
opened. Undo is saved at once, so a drawing whose marks have all been undone is no longer stored.
- Proved: a press of Undo takes back just the latest mark, unless only a sample's are left, and a
  repeat does so just when that mark is newer than the opening. Redo brings back the latest that was
  taken. Nothing changes the marks that were found to be a sample's.
- Only tested: finding which marks are a sample's, telling a repeat from a press, the hint, and that
  Undo and Redo do nothing while the ants are out.

**A drawing or a portrait isn't lost without a question.**
The browser remembers each of your drawings until you discard it, but not its run or portraits. The
page opens on the one that you last worked on. If work in several tabs has left more than one,
**Open another of your drawings** goes through them. Nothing asks before losing a sample's automatic
portraits, a portrait to its ✕, a title when its dialog closes, or the steps of Redo.
- Proved: saving or discarding one drawing leaves every different one in the list of drawings.
- Only tested: storing that list in the browser and reading it back, and that the page or the
  browser asks before it leaves an unsaved drawing or portrait.

**A drawing that can't be read never costs another.**
The others open as usual, and its text stays in the stored list, for a version of the page that can
read it. If the stored text isn't a list that this version knows, the page opens on the cat, and the
next save moves that text to "sketch.unread", or to a numbered key after it. Either way, the page
says "A saved drawing couldn't be opened." It says so once for each such text, in a tab that's in
view, and not again after a reload.
- Proved: each drawing in the list is either opened or kept as unreadable, and saving or discarding
  a drawing leaves the unreadable ones alone.
- Only tested: splitting the stored text into drawings, writing them back, and the message.

**The paper stays still.**
At every width, the advice has a place of its own above the paper, which is kept for it while
there's none. Choosing a tool doesn't move the paper, by touch or mouse, from 320 pixels wide up.
- Only tested: all of this, like the rest of the layout and the controls.

## Limits

- Stet's pages are experimental, and this one has been tried only in Chromium.
- A phone on its side shows only part of the paper, and a very short window needs a scroll to reach
  the controls.
- On a phone, repeated refusals stack up over the tools.
- A click with Fence builds nothing, but is a mark, and ends Redo.
- The nib keeps its tool while it's down, and can walk out of a small window. The Original waits for
  it to lift.
- The last 2 pixels of an eraser's drag may erase nothing.
- A portrait of a sheet with no lines says 100% kept.
- Not every maze is solved. An ant can't tell a fence from the paper's edge, so if they meet, it may
  set off round the paper, and each such wall can cost it a minute or more. A spiral can take a few
  minutes. If the only way is a gap of a cell or two (4 to 8 pixels), or lies through a tangle of
  fences, an ant may take many minutes, or never find it.
- Two drawings that become identical, as by Undo, are kept as one.
- If two tabs save within a few milliseconds of each other, the browser may lose one save.
- If the browser has no room to copy stored text that isn't a list, the text stays where it is, and
  the page says that new marks couldn't be saved.
- The page never brings back text from "sketch.unread".

## The code and the tests

`stet prove` proves the claims, and `stet release` writes the site to site/dist. `stet test` needs
Chromium, and takes about a quarter of an hour, so give it a file while you work.

Everything is in site/src. The first five rows have no vars or views, and hold all the claims.

| Part | Files |
|-|-|
| The paper and the colony | grid, layer, posts, fences, ant, senses, stride, colony, crackers, nest, sheet |
| Drawings, Undo's steps and the saved list | sketch, polyline, history, shelf |
| Making a mark, and ending a fence | drag, closing, edges |
| Samples, portraits and words | shapes, samples, portrait, album, words |
| Only for the proofs | instinct, rings |
| The page's state | storing (the browser's storage), drawing (the open one), studio (its sheet and portraits), timekeeping (the clock), hand (the tool and its drag), undoing, discarding (Rewind, and changing the drawing) |
| Views and shortcuts | app, paper, nib, toolbox, playback, starters, ledger, gallery, saving, help, keys |
| Drawing on a canvas | color, wash, inking, pens, ant_sprites, cracker_art, scene, prints, strip |

A rule's tests are beside its module, as in colony.tests, and traffic.tests runs whole colonies past
fences. app.tests has the page's opening, the example above and random steps. The other page tests
are in page_tests, which has a file for each behavior: advice, crackers, crumbs, discarding, fences,
keys, layout, nest, nib, playback, pointer, portraits, scent, storage, strip and undo. The shared
helpers are in helpers.tests, stored_text.tests and page_tests/doodling.tests.

The page uses Stet's look, icons, dialog, toasts, tooltips and shortcuts. It leaves out
extra/zoomable, because a drag on the paper has to draw, and the strip's preview only needs to
scroll sideways. It leaves out extra/undo, which keeps a whole copy for each step, and knows nothing
from before a reload.
