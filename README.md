# The Flaw in the Sapphire

A puzzle about light in a gem. A flat sapphire has a few flaws, and its facets bend and mirror the
view, so that one flaw can appear in five places. You see only specks along the stone's edge.

1. **Look** through the loupes round the stone. Pointing at one shows where its light will go.
2. **Trace** a speck by clicking it. Its flaw is somewhere on that line, perhaps after a bounce.
3. **Mark** each flaw where the lines really meet. A mark fills in the specks that it explains, and
   a red × shows where a wrong mark would have been seen. A mark is tagged if your looks show that
   it's wrong, or if it isn't just where two of its lines cross.
4. **Cut** once, in a straight line. The clean piece is weighed, priced and compared with the best.

The tray has eight designs, with one to five flaws, and there's always another lot of each. A clean
piece earns a star for being 97% of the best, one for having every flaw marked, and one for marking
them all with no more looks than par. Your work and your stars are kept in the browser. It can be
played with a mouse, a finger or the keyboard.

    stet run --watch    # serves it at http://127.0.0.1:8080
    stet test           # needs Node 22.15 or later, and Chromium
    stet prove
    stet release        # writes the site to site/dist

It's written in Stet, whose pages are experimental. It has only been tried in Chromium.

## Lot numbers

A design's lot is the same stone for every player. Type its number in the tray and choose the design, and
it's played like any other. The box is empty whenever the tray opens.

- A lot number is a whole number from 1. It may have spaces round it, leading zeros, and commas between
  thousands. The tray's lots end at 1,000,000, where the seasons' begin, and a higher one is refused.
- Lots may be taken in any order. Naming the one that's waiting brings it back as it was left.
- A waiting stone that has had no look gives way, and loses its marks and planned cut. One that has had
  a look must be cut first.
- A lot that the player has cut isn't given again. In a game that was saved before lots could be typed,
  that includes every lot before the design's latest.
- After a cut, the design carries on with the next lot up that can be given. If there's none up to
  1,000,000, it goes round to the lowest.
- If what's typed can't be given, the tray stays open and says why, and nothing changes.

These must always hold:

- A design's lot is the same stone, whether it's typed or reached by cutting.
- No stone earns twice and no look is taken back, whichever tab asks.
- After a reload, a lot counts as cut just when its cut was saved, however full the storage was.
- Old saves load, and no star or best price is lost.

## Seasons

The tray's stones are free. It also offers seasons, in which you trade from a purse and can lose.

- A season is eight stones, one of each design, in the tray's order. Season N's are lot 1,000,000 + N.
  Each season begins with $30,000, and has to be finished before the next. Seasons give no stars.
- A stone's asking price is what all of it would fetch if it were clean, divided by two more than its
  number of flaws, and rounded down.
- On each stone the first look costs $300, the second $600, and so on. Tracing, marking and planning
  are free.
- A check costs $250, and needs a look and a mark. It gives the red ×s, and says which marks are wrong
  or guesses. Without one, nothing judges a mark beyond the specks that it fills in. It lasts until the
  marks change or there's another look, and can't be bought again meanwhile.
- Making the cut buys the stone, and then sells the clean piece, so the sale can't pay for the stone.
  Or you may pass, for free, and see its flaws and its best cut. Fees are never refunded.
- Every price is shown before it's paid. What the purse can't cover is refused, with the reason. If a
  tab that's behind showed too low a price, its move is dropped.
- After the eighth stone there's a statement, and the tray shows the best final purse.
- A browser has one season, which its tabs share. It waits through reloads and visits to the tray's
  stones, and never changes those or their results.

These must always hold:

- The purse is $30,000 plus sales, less fees and stones bought, and is never below zero. Each counts
  exactly once, despite reloads, double clicks and tabs that are behind.
- Until a season's stone is cut or passed, all that the page tells of its flaws comes from their number
  and the looks and checks paid for. No warning depends on where they really are.
- A stone that's cut or passed never comes back, and no move lowers the best final purse.

## Limits

- Par takes a little luck. Some two loupes are always enough, but about one pair in 20 leaves a flaw to
  be guessed (one in 8 on Rough), and a player can't tell which beforehand.
- A false crossing can fit every view by chance, as on Emerald lot 6, and then only the number of flaws
  rules it out.
- A check, free or paid for, goes only by the looks taken, and even two can be fooled: a whole set of marks
  can fit though some are false. Then no mark is tagged, and a season's check finds nothing. So after just
  one look at a stone with more than one flaw, where the page would say that all is well, it says that
  another look could prove the marks false, and it asks before the cut. True marks get that warning too.
  After two looks there's none.
- All of the tray's designs share one saved record. If any part of it can't be read, as after an edit by
  hand, every design starts afresh, though lots that were cut may stay barred, and the player isn't
  told. The same goes for the season and the best final purse. They're saved beside that record, so that
  a tab which still has the page from before there were seasons can't erase them.
- The history of which lots were cut is saved beside it too, for the same reason. If that can't be read,
  the game is taken for an old save. A tab that still has the page from before lots could be typed always
  gives the next lot up, even one that was cut or is a season's. This page passes over a cut lot that
  comes back that way, unless it has had a look there. It doesn't pass over a season's.
- A browser has no lock on its storage, so if two tabs move within a few milliseconds, one move may be
  lost. If storage is full, the page says so and the game goes on, but a reload undoes what wasn't
  saved, even a cut. Nothing stops a player from clearing or editing what's saved.

## What the brief left open

- A view is a bundle of parallel sight lines from one of eight points of the compass. Each stone
  allows three to six of them. All of those may be used, and going over par only costs a star.
- Sapphire's refractive index is taken as 1.77. Only total internal reflection makes an image, and
  only up to two reflections. Flaws don't hide one another.
- "Clearly different directions" means lines from two views that cross at the flaw at 30° or more.
- A speck that would overlap one that's already showing stands off from the edge, on a stalk. In the
  eyepiece, specks take turns in three rows, or more if two would touch.
- Pressing a speck traces that speck, and never costs a look or money. If a mark lies over it, a press on
  the speck goes to whichever has the nearer middle, and the mark can be taken by its ring.
- In any window from 320 pixels each way, every loupe shows whole, and neither it nor its price covers a
  speck or the stone. In a small window the loupes keep their size, and the stone and the panel shrink.
- A flaw is a point to the eye, and has a radius of 2 to the saw. A stone's radius is at most 100.
- The piece that's appraised is whichever is clean, even if it's the smaller. If neither is, the
  stone is worth nothing. A cut can be made only if each piece has a corner more than 1 from it.
- A mark has found a flaw if it's within 4 of it, and fills in a speck if it's within 0.6 of its line.
  But the saw comes to rest only 0.1 clear of a mark. So the page calls a mark a guess, and asks before
  cutting, unless it's exactly where two lines of its own cross. Marks snap there once those are traced.
- Weights are rounded down to a hundredth of a carat. The share of the best is then rounded to a whole
  percent before it's compared with 97%, so that star begins at 96.5%.
- A browser has one game of each design, which its tabs share. A look, a mark, a move of the saw or a
  cut in one tab shows in any other that's on that design, and so does taking out another lot.
- If several marks are wrong, each shares a number with its red ×s. If every mark is placed and fits,
  but a speck is left over, they're all called guesses, since any may be a false crossing.
- In a season, the page asks before any cut whose marks haven't been checked. A check ends as soon as a
  mark moves, even if it's then put back. A stone that's cut or passed stays on the bench until the
  player moves on, and the statement stays until they start the next season. Where the panel is beside
  the stone, the statement goes above the last certificate. The page goes to its top when the statement
  comes up, so at 1366 wide and any height from 625, all of it and its button are in view. A reload
  keeps any scrolling that the player has done since.

## The rules, and how they're kept

The proofs are about what a move does to the game, from any tab that has this page, however far behind
that tab is. These gaps apply to all of them:

- Saving and loading are only tested. So is that the page makes each move on the newest saved game, and
  that every tab shows the result. The compiler checks that only five functions, all in bench.stet, save
  anything.
- No proof covers what Limits says of full or damaged storage, two moves at once, or an older page's tab.
- A proof says nothing of a call that panics, and figures hold to within a billionth or so, for rounding.

The claims spell out the numbers below, so changing a constant in the code can't move a rule. Distances
are in units in which a stone's radius is at most 100.

**Every speck is the image of a real flaw, along a correctly bent or reflected path.**

- Proved: each speck's sight line comes from an allowed view, and passes within a millionth of a flaw.
  It enters by Snell's law, and runs straight from the line of one facet to the line of another. It turns
  only by reflection, at the angle at which it arrived, and does so wherever it meets a facet past the
  critical angle, up to twice.
- Checked on every call: corners and sight lines stay within 1,000 of the middle each way, and no line
  runs backward. A bad corner would panic, and a bad line would be left out.
- Only tested: stones are convex, so that a line turns on the facet itself, and on the first that it
  meets. A line enters where its place in the eyepiece says. No image is missed.

**The number of flaws is stated exactly.**

- Proved: the number which the game gives out is the number of flaws. Each flaw is at least 12 inside the
  stone's edge, and 20 from any other flaw.
- Only tested: the page prints that number.

**Two allowed views reveal each flaw from clearly different directions.**

- Checked whenever a stone is made: lines from two views cross at each flaw at 30° or more. It's proved
  that there's no way to make a stone that fails this, and that a fair one isn't refused.
- Checked on every deal: some one pair of loupes does that for all of the flaws. It's proved that no
  lot is dealt without such a pair, and that par is at least two.
- Only tested, on the first lots and on random ones: a stone is always dealt. The specks of all its
  loupes settle the flaws with no guess, and so do those of some two, so par can be made.

**There's one cut, and looks are final.**

- Proved: no move takes back a look, or changes anything once the stone is cut or passed. Specks are
  given out only for loupes that were used, and there are never more marks than flaws.
- Proved of the tray's stones: an allowed look or cut is recorded, and every look counts against par. A
  stone that has had a look is replaced only once it's cut, and a move on one that has been replaced does
  nothing to the new one.

**Any lot can be taken out, but none that was cut comes back.**

- Proved: a lot counts as cut from the move that cuts it, for good. No other lot does, except those
  before an old save's latest. A stone is replaced only by a fresh one that doesn't count as cut, from
  lots 1 to 1,000,000, so never by a season's.
- Proved: a lot number is refused just when it's above 1,000,000, or has been cut, or another lot with a
  look is waiting, and then nothing changes. Otherwise the player gets that lot, and as it was left if it
  was waiting. With nothing typed, a cut is followed by the next uncut lot up, if the tray has one.
- Only tested: reading what's typed, and going round after lot 1,000,000.
- A change to the history of cut lots is saved in one write with the lot that made it, and only then moved
  to its own record. Proved: the same lots count as cut before that second write and after it. Only tested:
  the order of the writes, and so that a reload brings back a game that the player had, however little
  room there was.

**Only a clean piece is paid for.**

- Proved: all of the appraised piece is on one side of the cut, and every flaw is at least 2 to the
  other. A stone with no such piece gets no money and no star, and a heavier piece is never priced lower.
  A cut is allowed, a mark finds a flaw, and each star is given, exactly as the sections above say.
- Checked on every cut: it crosses the stone, and it's to scale, so that those distances are true.
- Only tested: the piece is the whole of its side, its weight and price are right, and the search finds
  the best cut, which the star for 97% is measured against.

**Results aren't lost.**

- Proved: no move lowers a design's stars or best price. They rise only when a stone is cut, and then to
  just what its certificate shows.
- Only tested: marks, traced lines and the planned cut are kept. A lot stays the stone that it was, for
  24 lots of each design, and a browser deals that same stone, for one lot of each.

**A season's purse adds up, and is never below zero.**

- Proved: the purse is $30,000 plus sales, less fees and stones bought, and is never negative. A new
  look, a check or a cut takes exactly its price, and any other move is free, including a repeat. A sale
  is the certificate's price, and the asking price is the stated share of the whole stone's.
- Proved: nothing changes if a move is for a stone that's no longer in play, or costs more than the purse
  holds, or more than its tab quoted. Otherwise the player gets the look, the check, the cut or the pass,
  if the game allows it.
- Only tested: the whole stone's weight and price, that a tab quotes the price that's on its screen, and
  that a double click pays once.

**A season's stone gives away only what's paid for.**

- Proved: a season gives out no look that wasn't charged for, and gives the appraisal, or a passed
  stone's flaws, just when the stone is cut or passed. It judges marks just while a check stands, and a
  check stands only for the looks and marks that it was bought for.
- Only tested: the page shows flaws and judges marks in no other way, and nothing else ends a check.
- Only tested: a check judges marks rightly by the specks that have been seen. It doesn't know where the
  flaws are, so it can pass a false mark, as Limits says.

**One look at several flaws is never taken on trust.**

- Proved: there's a doubt to raise about a cut unless every flaw has a mark and a check found them all
  sound, and there always is after just one look at a stone with more than one flaw. The advice then never
  ends with "Plan the cut."
- Only tested: the page asks whenever there's a doubt. The warning is given just when Limits says, in the
  advice, the check's findings and that question.

**A season's stone never comes back, and the best final purse never falls.**

- Proved: nothing changes on a stone that's cut or passed. It leaves the bench only then, for a fresh
  one, and the next season begins only after the eighth. No move lowers the best final purse. When a season
  ends on a higher purse, that becomes the best, and nothing else changes it. Turning to the season changes
  none of the tray's stones or results.
- Only tested: which lots and designs are dealt, and that a season's other moves leave the tray alone.

Everything on the screen is only tested: the drawing, the figures, the advice, the red crosses, the tags
on marks, keeping specks and loupes apart, snapping, the questions before a cut or a pass, the statement, the reasons
for refusing a lot, and the gestures, including interrupted and doubled ones.

## The code

All of it is in site/src.

| Where | What |
|-|-|
| rules/ | The optics, the puzzle, the saw, the appraisal, the tray's lots and the season, with no vars or views. Start at puzzle.stet |
| bench.stet | The state of the page, replayed from the saved ledger or season, and the Scene that the canvas is painted from |
| gestures.stet, keys.stet | What the pointer and the keys do on the canvas |
| advice.stet, money.stet | What the player is told |
| paint/ | The canvas |
| views/ | The markup and its styles |

A saved game is a lot number and the player's moves, so a change to the dealer or to a design changes
the stones in saved games. rules/lots.tests fails if that happens.

The page uses Stet's look, dialogs, toasts and icons, and its data table for the statement. It leaves
these parts:

- extra/zoomable, because a drag on the stone moves a mark or the saw, and marks snap without zooming.
- widgets/shortcuts, because the only keys are those that aim while the canvas has the focus.
- extra/data_table for the certificate, which is a few labeled figures, and not rows.
- widgets/toasts for a refused lot, because the reason belongs beside the box until that's put right.
- widgets/tooltips, because a price or a mark's tag has to show without a pointer resting on it.
- extra/undo, because a mark is undone by a click, and looks and the cut are meant to be final.
