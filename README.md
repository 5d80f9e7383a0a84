# Ants Edit Your Drawing

Draw in scent, and 700 ants retrace the picture as traffic. They strengthen the lines that feed
them, let the others fade, and gradually cut your corners.

It's a web page written in Stet, whose pages are experimental. It has been tried only in Chromium.

    stet run --watch    # serves the page, and needs Node 22.15 or later
    stet test           # the page tests need Chromium
    stet prove
    stet release        # writes the site to site/dist

## How to use it

The page opens on a cat that the ants are already at work on. Add to it, or press **Draw your own**.

1. Draw with **Scent**, starting at the nest. It glistens at first, and dries invisible once the
   ants are out. **Show scent** turns on a lamp that reveals it.
2. Drop **Crumbs** on the parts that matter, 250 to a pinch.
3. Ring a favorite detail with a **Fence**. A ring that nearly meets is closed for you.
4. **Release the ants.** Every tool still works while they run.
5. Portraits are taken at 0:30, 1:00, 1:30, 2:00 and 3:00, and whenever you ask, up to seven. Black
   is what was kept, blue was cut, and red is the ants' own. **Save strip** downloads them as a PNG.

**Rewind** gives all your marks to a new colony. Undo works only while the ants are in the nest,
and the eraser leaves crumbs alone, so that no crumb goes missing from a running colony. The
browser remembers the drawing that you last worked on, in whichever tab, but not the run or its
portraits. Drawing takes a mouse, a pen or a finger. **How it works** lists the keys for the rest.

## The rules

**Crumbs on the ground, in jaws and in the nest always add up to the number dropped.**
This is proved of every colony. It's also proved that none of those counts is negative, and that
the number dropped grows by 250 with each pinch, and isn't changed by another tool or by time.
That the page shows those numbers is tested.

**No ant crosses a fence.**
It's proved that no tool moves an ant, that a tick moves each by at most one stride with no fence
in its way, and that no such stride leads into or out of a fenced patch of any shape. Turning a
drag into an unbroken fence, and drawing it in the right place, are only tested. The rule is about
an ant's center, so its legs may overlap a fence on the screen.

**Ants steer only by the scent just ahead of them and their own sense of home.**
`Ant.steer` is given three sniffs, the bearing of the nest and a random number, and nothing else
but the ant's own state. It's proved that scent more than three cells (12 pixels) away makes no
difference to those senses. That the sniffs point ahead, and don't pass through fences, is only
tested. An ant also turns aside when it bumps into a fence or the paper's edge, turns round when
it picks up a crumb, and leaves the nest in a random direction.

**A detail that's fenced off stays as it is.**
The brief doesn't say what a fence does to scent. Here, paper that can't be reached from the nest
is sheltered, and its lines are shown in green. It's proved that a tick never changes the scent
there. Finding which paper is sheltered is only tested.

The rest is only tested: that useful lines grow stronger, neglected ones fade and corners are cut
(on a few drawings and seeds), that no crumb is taken through a fence, a portrait's colors and
percentages, the saved strip, and the controls.

## The code

It's all in site/src.

| Part | Files |
|-|-|
| The rules, with no vars or views | grid, fences, layer, stride, senses, ant, colony, sketch, sheet |
| Samples, portraits and words, also pure | shapes, samples, portrait, album, words |
| Pixels, and drawing on a canvas | color, wash, inking, pens, ant_sprites, scene, prints, strip |
| The page's state | studio, keys |
| Views | app, paper, toolbox, playback, starters, ledger, gallery, saving, help |

It uses Stet's look, icons, dialog, toasts, tooltips, shortcuts and extra/undo. It leaves out
extra/zoomable, because a drag on the paper has to draw, and the strip's preview only needs to
scroll sideways.
