# The Flaw in the Sapphire

This is a puzzle about light in a gem, played in a web page. A flat sapphire has a few flaws, and its facets
bend and mirror the view, so that one flaw can appear in five places. You see only specks along the stone's
edge. Your job is to work out where the flaws really are, and then to make the one straight cut that leaves
the largest clean piece. You can play with a mouse, a finger or the keyboard.

## Starting it

The page is written in Stet, whose pages are experimental, and it has only been tried in Chromium. You need
`stet` and Node 22.15 or later, and the tests need Chromium too. Run these in this folder.

    stet run --watch    # serves the game at http://127.0.0.1:8080
    stet test           # runs the tests, which take a few minutes
    stet prove          # proves the claims
    stet release        # writes the site to site/dist

## Playing a stone

- A **design** is a kind of stone, such as the Lozenge. The tray offers eight, with one to five flaws.
- A **lot** is one numbered stone of a design. Lozenge lot 1 is the same stone for every player, and there's
  always another lot to try.
- A **loupe** is a lens beside the stone, and using one is a **look**.
- **Par** is the number of looks that a good jeweler would take. It's two or three, depending on the design,
  and going over it only costs a star.

In a fresh browser, the page opens on Lozenge lot 1, which has one flaw.

1. **Look** by clicking the loupe marked E. Five specks appear on the stone's edge.
2. **Trace** them by pressing "Trace all", or by clicking each. A speck's flaw is somewhere on its line,
   perhaps after a bounce.
3. **Mark** the flaw by clicking where all five lines meet, to the left of the middle. The specks fill in.
4. **Cut** by pressing "Plan the cut", setting Angle to 0 and Position to -34, and pressing "Make the cut".
   The arrow keys move a slider one step at a time.

The certificate says "A master's cut" and $24,553. The piece weighs 5.54 ct, which is 99% of the best
possible, and it earns all three stars.

## The rules of play

Distances are in units in which a stone's radius is at most 100.

### Looks and marks

- A stone has three to six loupes, each at one of eight points of the compass, and you may use them all. Each
  sends in parallel sight lines, and pointing at one shows where they'll go.
- Sapphire's refractive index is taken as 1.77. Only total internal reflection makes an image, and only up to
  two reflections. A flaw is a point to the eye, and doesn't hide another.
- You have one mark for each flaw. A mark fills in a speck if it's within 0.6 of its line, and has found a flaw
  if it's within 4 of it.
- A **check** judges the marks by the looks taken. On the tray's stones it's free, and always on. It tags a
  mark as wrong if a flaw there would have shown a speck that's missing, and puts a red × in that place.
- The saw comes to rest only 0.1 clear of a mark. So a check calls a mark a guess unless it's exactly where two
  lines of its own cross, and marks snap there once those are traced. If every mark is placed and fits, but a
  speck is left over, they're all guesses, since any may be a false crossing.

### The cut and the stars

- A cut can be made only if each piece has a corner more than 1 from it. To the saw, a flaw has a radius of 2.
- The page asks before a cut if any flaw lacks a mark that a check has found sound.
- The clean piece is weighed and priced, even if it's the smaller. Weights are rounded down to a hundredth of a
  carat.
- A clean piece earns a star for being 97% of the best, one for having every flaw marked, and one for marking
  them all with no more looks than par. The share is first rounded to a whole percent, so its star begins at
  96.5%.

### Lots

To play a certain lot, type its number in the tray and choose its design. The box is empty whenever the tray
opens.

- A lot number is a whole number from 1 to 1,000,000, after which the seasons' lots begin. It may have spaces
  round it, leading zeros, and commas between thousands.
- Lots may be taken in any order. Naming the one that's waiting brings it back as it was left.
- A waiting stone that has had no look gives way, and loses its marks and planned cut. One that has had a look
  must be cut first.
- After a cut, the design carries on with the next lot up that can be given. If there's none up to 1,000,000,
  it goes round to the lowest.
- If what's typed can't be given, the tray stays open and says why, and nothing changes.

### Seasons

The tray's stones are free. It also offers seasons, in which you trade from a purse and can lose.

- A season is eight stones, one of each design, in the tray's order. Season N's are lot 1,000,000 + N. Each
  season begins with $30,000, gives no stars, and has to be finished before the next.
- A stone's asking price is what all of it would fetch if it were clean, divided by two more than its number of
  flaws, and rounded down.
- On each stone the first look costs $300, the second $600, and so on. Tracing, marking and planning are free.
- A check costs $250, and needs a look and a mark. It lasts until there's another look or the marks change,
  even if one is then put back, and can't be bought again meanwhile.
- Making the cut buys the stone, and then sells the clean piece, so the sale can't pay for the stone. Or you
  may pass, for free, and see its flaws and its best cut. Fees are never refunded.
- Every price is shown before it's paid. What the purse can't cover is refused, with the reason, and so is a
  move from a tab that showed too low a price.
- A stone that's cut or passed stays until you move on. After the eighth, a statement stays until you start the
  next season, and the tray shows the best final purse.

### Saving

Your work and your stars are kept in the browser. It has one game of each design, all in a record called the
ledger, and one season. Each waits through reloads and visits to the others. Tabs share them, so a look, a mark,
a move of the saw, a cut or a new lot shows in every tab that's on that game.

## What must always hold

Each rule here says what's proved of it for every game, what's checked as the page runs, and what's only tested.
The proofs are about what a move does, from any tab that has this page, however far behind it is. Their claims
spell out the numbers, so changing a constant can't move a rule. They all have these gaps:

- Saving and loading are only tested. So is that the page makes each move on the newest saved game, and that
  every tab shows the result. The compiler checks that only five functions, all in saves.stet, save anything.
- Everything on the screen is only tested, including the drawing, the figures, the words, the layout, snapping
  and the gestures, even interrupted and doubled ones.
- No proof covers full or damaged storage, two moves at once, or an older page's tab, which are under Limits.
- A proof says nothing of a call that panics, and figures hold to within a billionth or so, for rounding.

**Every speck is the image of a real flaw, along a correctly bent or reflected path.**

- Proved: its line comes from an allowed loupe, enters by Snell's law, and passes within a millionth of a flaw.
  It runs straight from one facet's line to another's. It turns only by reflection, at the angle at which it
  arrived, and does so wherever it meets a facet past the critical angle, up to twice.
- Checked on every call: corners and lines stay within 1,000 of the middle each way, and no line runs backward.
  A bad corner would panic, and a bad line would be left out.
- Only tested: stones are convex, so a line turns on the first facet that it really meets. It enters where the
  panel shows it, and no image is missed.

**The number of flaws is stated exactly.**

- Proved: the game gives out the true number. Each flaw is at least 12 inside the edge, and 20 from any other.

**Two allowed views reveal each flaw from clearly different directions, crossing at 30° or more.**

- Checked on every deal: that holds, and some one pair of loupes does it for all of the flaws.
- Proved: no stone gets round those checks, the first refuses no fair stone, and par is at least two.
- Only tested, on the first lots and random ones: a stone is always dealt. All its loupes settle the flaws with
  no guess, and so do some two.

**There's one cut, and looks are final.**

- Proved: no move takes back a look, or changes a stone that's cut or passed. Specks are given out only for
  loupes that were used, and there are never more marks than flaws.
- Proved of the tray's stones: an allowed look or cut is recorded, and every look counts against par. A move on
  a stone that has been replaced does nothing to the new one.

**Only a clean piece is paid for.**

- Proved: all of the appraised piece is on one side of the cut, and every flaw is at least 2 to the other. A
  stone with no such piece gets no money and no star, and a heavier piece is never priced lower. A cut is
  allowed, a mark finds a flaw, and each star is given, just as the rules of play say.
- Checked on every cut: it crosses the stone, and it's to scale, so that those distances are true.
- Only tested: the piece is the whole of its side, its weight and price are right, and the search finds the
  best cut.

**A lot is always the same stone, whether it's typed or reached by cutting.**

- Only tested: this holds for 24 lots of each design, and in a browser for one of each.

**A lot that was cut is never given again, so no stone earns twice.** After a reload, a lot counts as cut just
when its cut was saved, however full the storage was. In a game from before lots could be typed, so does every
lot before the design's latest.

- Proved: any other lot counts as cut just from the move that cuts it, and for good. A stone is replaced only by
  a fresh, uncut lot of the tray's. A lot is given or refused just as this rule and those for lots say, except
  that reading what's typed, and going round after the last, are only tested.
- Proved: the history of cut lots says the same in the ledger, where it's first saved in one write with its lot,
  as once it's moved to its own record.
- Only tested: those writes come in that order, so a reload brings back a game that the player had.

**Old saves load, and no star or best price is lost.** A season never changes the tray's stones or results.

- Proved: no move lowers a design's stars or best price. They rise only at a cut, to just what its certificate
  shows. Turning to the season changes no stone or result.
- Only tested: a season's other moves leave the tray alone too. Marks, traced lines and the planned cut are kept.

**The purse is $30,000 plus sales, less fees and stones bought, and is never below zero.** Each counts exactly
once, despite reloads, double clicks and tabs that are behind.

- Proved: the purse is just that. A new look, a check or a cut takes exactly its price, and any other move is
  free, including a repeat. A sale is the certificate's price, and the asking price is the stated share.
- Proved: nothing changes if a move is for a stone that's out of play, or costs more than the purse holds or its
  tab quoted. Otherwise the player gets the look, check, cut or pass, if the game allows it.
- Only tested: the whole stone's weight and price are right, a tab quotes what's on its screen, and a double
  click pays once.

**A season's stone gives away only what's paid for.** Until it's cut or passed, all that the page tells of its
flaws comes from their number, and the looks and checks that were bought. With no check, a mark only fills in
specks. No warning depends on where the flaws really are.

- Proved: a season gives out no look that wasn't charged for, and gives the appraisal or the flaws just when the
  stone is cut or passed. It judges marks just while a check stands, and that's only for the looks and marks
  that it was bought for.
- Only tested: the page shows flaws and judges marks in no other way, nothing else ends a check, and a check
  judges rightly by the specks seen.

**A season's stone never comes back, and the best final purse never falls.**

- Proved: a stone leaves only once it's cut or passed, for a fresh one, and the next season begins only after
  the eighth. The best final purse changes just when a season ends on a higher one, and becomes that.
- Only tested: the right lots and designs are dealt.

**One look at several flaws is never taken on trust.** After just one look at a stone with more than one flaw,
the page asks before the cut. Where the advice, a check's findings or that question would say that all is well,
it says that another look could prove the marks false, even of true ones. After two looks it doesn't.

- Proved: after such a look the advice never ends with "Plan the cut.", and there's a doubt to raise about the
  cut. There's one too whenever a flaw lacks a mark that a check found sound.
- Only tested: the page asks whenever there's a doubt, and warns just when this says.

## Limits

- Par takes a little luck. Some two loupes are always enough, but about one pair in 20 leaves a flaw to be
  guessed (one in 8 on the Rough), and a player can't tell which beforehand.
- A false crossing can fit every view by chance, as on Emerald lot 6, and then only the number of flaws rules
  it out.
- A check doesn't know where the flaws are, and even two looks can be fooled. If a whole set of marks fits
  though some are false, it finds nothing wrong.
- If any part of the ledger can't be read, every design starts afresh, though lots that were cut may stay
  barred, and the player isn't told. The same goes for the season and the best final purse. If the history of
  cut lots can't be read, the game is taken for an old save.
- The season and the history are saved beside the ledger, so that a tab with an older page can't erase them. But
  a page from before lots could be typed always gives the next lot up, even one that was cut or is a season's.
  This page passes over a cut lot that comes back that way, unless it has had a look there. It doesn't pass
  over a season's.
- A browser has no lock on its storage, so if two tabs move within a few milliseconds, one move may be lost. If
  storage is full, the page says so and the game goes on, but a reload undoes what wasn't saved, even a cut.
  Nothing stops a player from clearing or editing what's saved.

## The layout

- A speck that would overlap one that's already showing stands off from the edge, on a stalk. The panel shows
  each look in an eyepiece too, where specks take turns in three rows, or more if two would touch.
- Pressing a speck traces that speck, and never costs a look or money. If a mark lies over it, the press goes to
  whichever has the nearer middle, and the mark can be taken by its ring.
- If several marks are wrong, each shares a number with its red ×s.
- In any window from 320 pixels each way, every loupe shows whole, and neither it nor its price covers a speck
  or the stone. In a small window the loupes keep their size, and the stone and the panel shrink.
- Where the panel is beside the stone, the statement goes above the last certificate. The page goes to its top
  when the statement comes up, so at 1366 wide and any height from 625, all of it and its button are in view. A
  reload keeps any scrolling that the player has done since.

## The code

All of it is in site/src.

| Where | What |
|-|-|
| rules/ | The rules, with no vars or views. Start at puzzle.stet and game.stet |
| rules/specks.stet, evidence.stet, aim.stet | Where specks are drawn, how marks are judged, and what a press is for |
| rules/notes.stet | The moves on one stone, in the tray or in a season |
| rules/ledger.stet, history.stet, season.stet | The three saved records: the tray's stones, which lots were cut, and the season |
| saves.stet | All that's saved, and the order of the writes |
| bench.stet | The stone that a tab is showing, replayed from what's saved |
| moves.stet, questions.stet | The player's moves, and the questions before a cut or a pass |
| gestures.stet, keys.stet, pointing.stet | What the pointer and the keys do on the canvas, and what they're on |
| advice.stet, review.stet, money.stet | What the player is told |
| scene.stet, paint/ | What the canvas shows, and how it's painted |
| app.stet, views/ | The markup and its styles |

A file's tests are beside it. Those that cross several files are named for their subject, as full_storage.tests
is, and the page tests share the steps in player.tests. The spec functions, the numbers in claims, and the tests'
models and solver repeat the code on purpose, so keep them apart from it.

A saved game is a lot number and the player's moves, so a change to the dealer or to a design changes the stones
in saved games. rules/lots.tests fails if that happens.

The page uses Stet's look, dialogs, toasts and icons, and its data table for the statement. It leaves these parts:

- extra/zoomable, because a drag on the stone moves a mark or the saw, and marks snap without zooming.
- widgets/shortcuts, because the only keys are those that aim while the canvas has the focus.
- extra/data_table for the certificate, which is a few labeled figures, and not rows.
- widgets/toasts for a refused lot, because the reason belongs beside the box until that's put right.
- widgets/tooltips, because a price or a mark's tag has to show without a pointer resting on it.
- extra/undo, because a mark is undone by a click, and looks and the cut are meant to be final.
