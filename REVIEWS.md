# Reviews

## 2027-01-08, of c01f184

Positions are in the paper's pixels, on a blank sheet, in a window of 1600 by 820 unless one is given.

**Tried in Chromium:** the Nest tool by pointer and nib; Undo during a press; shortcuts behind
dialogs; double clicks; two tabs; a tab of the previous build left open; full and unreadable storage;
18 widths from 280 to 1280; and large drawings. With 1,500 lines (3 MB), a load or an Undo takes
under a second. With 1,000 pinches, the page runs at about 12 frames a second.

**Tried on the rules alone:** 28 moves of the nest in the four running samples, and nine moves onto
a fence, behind walls, and into cups, narrow gaps and a spiral. In 150 random sessions with all six
tools, the crumbs always added up, and a new colony got the same lines, fences, shelter, crackers
and nest. I found no fault in any of that.

### Bugs

1. **A ring that runs on past its start isn't closed, and the detail inside it is lost.**
   - Input: draw Scent from (120, 300) to (240, 300). Drag one Fence through (180, 200), (280, 200),
     (280, 400), (80, 400), (80, 196) and (220, 196), so that it passes 4 pixels from its start and
     goes on for 40. Drop Crumbs at (360, 560), and release the ants.
   - Right answer: the line is sheltered, and stays. README.md says "A ring that nearly meets is
     closed for you", and running past the start is an ordinary way to finish a ring by hand. A ring
     of the same size that stops 30 pixels short is closed.
   - What it did: the stakes overlap, so no gap shows, but the inside isn't sheltered. The only sign
     is that it doesn't turn green. The line fades, and the portrait at 1:30 shows all of it as cut.
     The same happens with a circle whose radius drifts from 80 to 92 over 395 degrees.

2. **In a wide window, the advice can all but hide a neglected cracker's flag.** This is minor.
   - Input: draw Scent from (360, 640) to (200, 600), and a Fence from (0, 400) to (700, 400). Put
     crackers at (300, 20) and (340, 175), release the ants, and look at 0:45.
   - Right answer: both flags can be seen. README.md says "A neglected cracker is flagged".
   - What it did: the advice moves down, clear of the first flag and right onto the second, which
     is left as a faint pink spot behind the words.

### For the owner to decide

I saw each of these. They may be deliberate, or need something unusual to have happened.

- **One unreadable drawing hides them all.** With a good drawing stored beside one whose tool is
  unknown, as a rollback could leave, the page opens on the cat and says nothing. The next mark
  replaces the list. The old text is kept under "sketch.unread", which the page never offers. A tab
  of the previous build that was left open did not overwrite a newer drawing.
- **Full storage isn't announced.** New marks aren't saved, and nothing says so until the browser
  asks about leaving. They're saved with the next mark once there's room.
- **Undo can absorb another tab's drawing.** Drop a pinch in tab A, and open tab B. Drop a second
  pinch in A. In B, drop one, undo it, and close B. Two drawings are now stored. Undo and Redo in A
  leave only A's, with no question. The lost one is the same as an earlier state of A's.
- **A phone on its side is hard to scroll.** At 667 by 340, the paper is 640 pixels square and can
  fill the screen, with no control or advice in sight. A swipe on it draws a line, which leaves only
  a margin of 14 pixels at each side to scroll by.
- **The nest can't be moved into a closed fence,** even before the release. README.md already asks
  about this. Erasing a gap, as the refusal says to, also ends that detail's shelter.
- **The Original waits for the nib to lift.** After one Space with the Nest tool, the nest has moved
  and new portraits show it there, but the Original has the old place until the nib is lifted.
- **In a wide window, the advice washes out a nest near the top,** such as one at (360, 30).
- **A nest in a maze is slow to reach,** as README.md warns. Two minutes after it was moved into a
  spiral of three turns, 65 ants had been heading home for a minute or more. After four, 2 had.

## 2027-01-08, second review, of 0a9d53e

The code is the same as in the review above, so this one looks elsewhere. Positions and the window
are as they were there.

**Tried in Chromium, on the released site:** touch, with a second finger and a cancelled drag; mouse
chords and drags off the paper; the downloaded strip, with a title of Arabic, emoji and markup, and
with Enter right after typing on a slowed machine; blocked storage; Back after another tab's edit;
reduced motion and forced colors; a stroke of 4,000 points; and about 1,000 random steps, with keys
pressed in mid-drag. There was no error, and the crumbs always added up.

**Tried on the rules alone:** each sample for 30 minutes, and 14 odd drawings for 8. They included
paper that's all scent, circles round the nest, crackers in the corners and on the nest, 40 pinches
on one spot, fences crossed on the nest, and rings and walls with one erased gap. At each look, no
ant with a way home had been heading there for three minutes, and at most 9 had for one. Drawing a
line to a neglected cracker, as the advice says, cleared its flag.

### Bugs

I found only this one, which is minor.

1. **On a phone of a common width, choosing Fence shifts the paper.**
   - Input: in a window of 390 by 760, with touch emulated, tap Scent, then Fence, then Eraser.
   - Right answer: the paper stays where it is, as it does with a mouse. app.tests has that rule,
     "choosing a tool doesn't move the paper", and the ticket asks the same of the advice.
   - What it did: the paper and the controls under it jump down 23 of the screen's pixels for Fence,
     and back up for any other tool. It happens at widths from 370 to 405, and not at 360 or 412.

### For the owner to decide

I saw each of these. They may be deliberate.

- **After a reload, a misplaced pinch is there for good.** Drop Crumbs at (100, 100), and reload.
  Undo is disabled, and the eraser leaves the pinch even before the release, so only discarding the
  whole drawing gets rid of it. Undo also stops after 100 marks. README.md gives neither limit.
- **"Rewind to undo a mark." shows when there's nothing to undo.** Release the ants on that reloaded
  drawing, and do as it says. The run and its portraits are given up, and Undo is still disabled.
- **A held Undo can lose a whole drawing with no question.** Draw five lines, hold Ctrl+Z until
  they've gone, and reload. The page opens on the cat, and nothing is stored. README.md does say
  that nothing asks before the steps of Redo are lost. They're also lost to a click with Fence,
  which builds nothing but counts as a mark.
- **A ring of two strokes has to meet exactly.** Drag a Fence through (180, 200), (80, 200),
  (80, 400) and (180, 400), and another through (184, 200), (280, 200), (280, 400) and (180, 400).
  The gap is one stake wide, and nothing is sheltered. You ruled that fences don't snap together,
  but the page doesn't say to draw a ring in one stroke.
- **The nib keeps its old tool while it's down.** On the paper, press E, Space, S and then the
  arrows. The toolbox shows Scent, and the nib goes on erasing.
- **The nib can walk off the screen.** At 800 by 410, as with a zoom of 200%, 30 presses of Up leave
  it 250 pixels above the window. The page doesn't scroll after it.
- **On a phone, refusals cover the tools.** At 390 by 760, repeated taps beside a cracker stack three
  copies of "There's a cracker there already.", which hide five of the six tools while they last.
- **A drag goes on if the mouse's release is never reported.** The pointer then draws with no button
  held, until the next click. I saw this only by withholding that event, and couldn't try a real
  cause, such as a context menu that opens in mid-drag.
