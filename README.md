# The Flaw in the Sapphire

A puzzle about light in a gem. A flat sapphire has a few flaws, and its facets bend and mirror the
view, so that one flaw can appear in five places. You see only specks along the stone's edge.

1. **Look** through the loupes round the stone. Pointing at one shows where its light will go.
2. **Trace** a speck by clicking it. Its flaw is somewhere on that line, perhaps after a bounce.
3. **Mark** each flaw where the lines really meet. A mark fills in the specks that it explains, and
   a red × shows where a wrong mark would have been seen.
4. **Cut** once, in a straight line. The clean piece is weighed, priced and compared with the best.

The tray has eight designs, with one to five flaws, and there's always another lot of each. A clean
piece earns a star for being 97% of the best, one for having every flaw marked, and one for marking
them all with no more looks than par. Your work and your stars are kept in the browser. It can be
played with a mouse, a finger or the keyboard.

    stet run --watch    # serves it at http://127.0.0.1:8080
    stet test           # needs Node 22.15 or later, and Chromium
    stet prove
    stet release        # writes the site to site/dist

It's written in Stet, whose pages are experimental. It has only been tried in Chromium.

## What the brief left open

- A view is a bundle of parallel sight lines from one of eight points of the compass. Each stone
  allows three to six of them. All of those may be used, and going over par only costs a star.
- Sapphire's refractive index is taken as 1.77. Only total internal reflection makes an image, and
  only up to two reflections. Flaws don't hide one another.
- "Clearly different directions" means lines from two views that cross at the flaw at 30° or more.
- A flaw is a point to the eye, and has a radius of 2 to the saw. A stone's radius is at most 100.
- The piece that's appraised is whichever is clean, even if it's the smaller. If neither is, the
  stone is worth nothing. A cut can be made only if each piece has a corner more than 1 from it.
- A mark has found a flaw if it's within 4 of it.
- Weights are rounded down to a hundredth of a carat. The share of the best is then rounded to a whole
  percent before it's compared with 97%, so that star begins at 96.5%.

## The rules, and how they're kept

**Every speck is the image of a real flaw, along a correctly bent or reflected path.**
It's proved that each speck's sight line is traced from an allowed view and passes within a millionth
of a flaw. It's proved that a line is refracted where it enters, and that it then turns only by
reflection, at a facet that traps it. For directions of length 1, it's proved that refraction follows
Snell's law and that reflection keeps the angle, to within a billionth. It's only tested that those
directions do have length 1, that the trapping angle is right, that each leg runs along its direction
from one facet to the next, that distances are measured correctly, and that no image is missed.

**The number of flaws is stated exactly.**
It's proved that the number which the game gives out is the number of flaws, and that those are inside
the stone and well apart. That the page prints it is tested.

**Two allowed views reveal each flaw from clearly different directions.**
This is checked whenever a stone is made, and it's proved that there's no way to make one that fails
the check. That the dealer always finds such a stone is only tested. So is that the specks alone lead
to the flaws and nowhere else, and that par can be made.

**There's one cut, and only a clean piece is paid for.**
It's proved that no look, mark or second cut changes a game once it's cut, that specks are given out
only for loupes that were used, and that there are never more marks than flaws. It's proved that every
flaw is wholly on the other side of the cut from the piece that's appraised, that a stone with no such
piece gets no money and no star, and that a heavier piece is never priced lower. The piece's shape
and area, and the search for the best cut, are only tested.

**Results aren't lost.**
It's proved that updating a design's saved entry never lowers its stars or its best price, goes back a
lot, or undoes a cut. Saving and loading that entry are only tested.

Everything on the screen is only tested: the drawing, the figures, the advice, the red crosses,
snapping, and the gestures, including interrupted ones.

## The code

All of it is in site/src.

| Where | What |
|-|-|
| rules/ | The optics, the puzzle, the saw and the appraisal, with no vars or views. Start at puzzle.stet |
| bench.stet | The state of the page, and the Scene that the canvas is painted from |
| gestures.stet, keys.stet | What the pointer and the keys do on the canvas |
| advice.stet | What the player is told |
| paint/ | The canvas |
| views/ | The markup and its styles |

A saved game is a lot number and the player's moves, so a change to the dealer or to a design changes
the stones in saved games.

The page uses Stet's look, dialogs, toasts and icons. It leaves these parts:

- extra/zoomable, because a drag on the stone moves a mark or the saw, and marks snap without zooming.
- widgets/shortcuts, because the only keys are those that aim while the canvas has the focus.
- extra/data_table, because the certificate is five labeled figures, and not rows to sort.
- extra/undo, because a mark is undone by a click, and looks and the cut are meant to be final.
