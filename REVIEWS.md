# Reviews

The four bugs below have since been fixed, and the owner has settled the questions. README.md says what
holds today.

## 2027-01-09, at a9f206f

Two bugs were found, and four gaps are left for the owner. All were seen on the built page, in Chromium.
A cut is given as the sliders' angle and position.

### Bugs

**1. With storage full, a typed lot can bring back a stone that was cut, or bar ones that weren't.**
To fill the storage, write to a spare key of the site's localStorage until not one more character fits.

- In a fresh browser, take out Lozenge lot 3, cut it at 0, 0 for $11,190 and no star, and press "Another
  Lozenge". Fill the storage, and take out Lozenge lot 2. Free the storage, reload, and ask for lot 3.
  - Right: it's refused. Its cut was saved before the storage filled, and no stone earns twice.
  - Seen: lot 3 comes out whole. Cut at -36, -36.5, it earns a star and $27,565.
- In a fresh browser, mark (0, 0) on Lozenge lot 1. Fill the storage, and take out Lozenge lot 250. Free
  the storage, reload, and ask for lot 7.
  - Right: lot 7 is given, since nothing has been cut. README.md says that a reload undoes what wasn't
    saved, so the bench could fairly have had either lot 1 or lot 250.
  - Seen: "You've already cut Lozenge lot 7, so it can't be given again." Lots 1 and 249 get the same
    answer, and lot 7 still does after another lot is taken out and the page is reloaded. The page had
    said "Your changes couldn't be saved on this device", yet it reloaded with lot 250 on the bench.

**2. In a laptop's window, the page scrolls the top of the statement out of sight.** This one is slight.

- Use a window that's 1366 by 650 inside, which is about what a browser's bars leave of a 1366 by 768 or
  800 screen. Pass the first seven stones of season 1, and cut the Rough at -38, 9.25.
  - Right: all eight lines, the final purse and "Start season 2" show without scrolling, as the ticket's
    case 8 asks. They fit, since the button ends 611 pixels down the page.
  - Seen: the page scrolls itself down 367 pixels. The statement's title, its column headings and its
    first three lines are above the window. Heights of 625, 660 and 670 do the same, and at 670 so does a
    reload. Heights of 680, 700, 768 and 800 are fine.

### For the owner to decide

1. **Should a check pass marks that are false, if they fit every speck so far?** It follows the page's
   own meaning of "a guess", and some luck with the loupes was called fair. But here the player pays to be
   told that nothing is a guess, and the number of flaws doesn't help. On season 1's Marquise, look from
   the east, trace all, and mark (34.28, -18.54), (60.27, 44.76), (66.04, 20.72) and (22.94, -32.3). Only
   the last is a flaw. "The check found 0 wrong marks and 0 guesses", and the cut at 0, 20 is forecast to
   gain $8,861. It's made with no question, ruins the stone, and loses $6,697. Two looks can do it too: on
   Trillion lot 1, look from the west and the north-east, trace all, and mark (-29.03, 68.53),
   (27.76, -13.17) and (-17.04, 25.64). Two are false, and none is tagged. Of 8,000 stones, the first
   1,000 of each design, at least 1,430 have such a set of marks for one or two loupes, and 169 for two.
2. **Should the page turn away what an older page's tab hands it?** With a tab of 53b4cb6 still open, cut
   Lozenge lot 3 in today's page, take out lot 2, and close that tab. In the old tab, cut lot 2, press
   "Another Lozenge" and take a look. Today's page then lets lot 3 be cut again. After lot 1,000,000, the
   old tab's "Another" gives lot 1,000,001, which is season 1's stone. Today's page keeps that on the
   bench as a free stone, even if it has had no look.
3. **Should the player be told when a save can't be read?** Cut Lozenge lot 3 and take out lot 2. If
   "sapphire-history" is then damaged, lot 3 comes back and lot 1 counts as cut. If "sapphire-ledger" is,
   the star is gone but lot 3 is still refused, so the design doesn't quite start afresh.
4. **Should lots above 1,000,000 stay refused?** The ticket allows any whole number from 1. README.md
   already asks this. The refusal gives its reason, and keeps a season's flaws hidden.

### Tried, and found right

- 416,000 stones, dealt by a native build of the rules: the first 100,000 Lozenges, Shields and Emeralds,
  the first 20,000 of the other designs, and lots 999,001 to 1,001,000 of all eight, which takes in 1,000
  seasons. Each was dealt, and by the tests' solver its specks settle its flaws, within par too. On 60
  lots picked at random, those flaws explained every speck in the browser.
- The ticket's cases 1 and 8, odd lot numbers (other scripts' digits, stray commas and zeros, and both
  sides of 1,000,000), and a double click or tap on a refused design, at six sizes of window.
- Two real tabs: one frozen with its question open while the other cut two lots, "Another" in both at
  once, and a pass in one against a cut in the other. Looks, a check and a cut that were double-clicked
  were each paid for once.
- The statement at 1366 by 800 after six looks, a pass, a cut by keyboard and a reload. Marking by
  keyboard, with Enter held down.

No other browser was tried.

## 2027-01-09, at d795618

This second review looked where the first didn't. It found two more bugs, both on small screens, and both
rare. They were seen on the released page, in Chromium. The code hasn't changed since the review above, so
its bugs and questions still stand.

### Bugs

**3. On a phone held sideways, or in half a laptop's screen, pressing a speck can take a look.** A look
can't be taken back, so this costs money or a star. Use a touch screen of 667 by 375, or a mouse in a
window of 683 by 650.

- Take out Rough lot 164, and look from the north-east and the west. Press the west's speck at
  (-7.2, -105.31), at the top of the stone.
  - Right: its line is traced, and the looks stay at 2, which is par. README.md says that a speck is traced
    by clicking it, and that's what happens at 375 by 667 and at 1366 by 650.
  - Seen: the north loupe lies over the speck. Nothing is traced, and a third look is taken, so the star
    for par is lost on that stone.
- Pass every stone up to season 16's Cushion, and look from the south-west and the south-east. Press the
  speck at (-4.31, 105.26).
  - Right: it's traced, and the purse stays at $29,100, since tracing is free.
  - Seen: a look from the south is bought, and the purse falls to $28,200.

In those windows the canvas is only 215 and 231 pixels wide. Going by the specks' places at 215, one or two
looks can leave the middle of a speck under an unused loupe on 64 of the 4,800 stones below. The speck can
still be traced from the eyepiece.

**4. On a phone, a tap on a speck in the eyepiece can trace another.** This one is slight.

- On a touch screen of 360 by 700, take out Rough lot 25, and look from the north-east. In the eyepiece,
  tap the very middle of the second speck from the left.
  - Right: that speck is traced, as it is at 1366 by 800.
  - Seen: the fifth is traced instead. Of the first 40 lots of each design, only Rough 25 and 39 have such
    a speck at that width.

### For the owner to decide

Nothing new.

### Tried, and found right

- The optics, against a tracer written for this review, which follows light outward from each flaw. On 4,800
  stones (lots 1 to 500 of each design, and 100 seasons), it found the same 164,315 specks, with none missed
  or extra. A search by fiftieths of a degree agreed with each best cut to 0.01 ct. No two stones were the
  same, and no two specks overlapped on the stone after one, two or all of the looks.
- Snapping, on 51,702 cases of a flaw that two loupes show clearly, with all their lines traced. In a native
  build of the rules, each flaw could be marked exactly by mouse, finger and keyboard. In the browser, marks
  on the flaws of 800 lots explained every speck, and none was tagged.
- The proved rules, on the built page: 1,400 random turns in two tabs with reloads, against a plain model
  of the lots, the refusals, the best prices and the purse. They took in 266 cuts and 30 whole seasons.
  Going round after lot 1,000,000 works too.
- Games played on builds of 74fe557, 12a3075, 8e6efa9 and 53b4cb6, and then opened in today's page. Stars,
  prices, looks, marks and certificates were kept. A later move in the old tab erased neither the season
  nor a typed lot's cut.
- Site data blocked altogether, and coming back by the Back button after moves in another tab.
- Enter held down on a pass, a check and a cut, and pressed twice on the first two. Drags that met a dialog,
  the right button or the canvas's edge. A drag among Rough lot 474's 78 traced lines kept up with the mouse.

One oddity isn't counted, since it needs a hand in each of two tabs. If the saw is held in one tab while
the other takes out a new lot, the rest of the drag plans a cut on the new stone.

No other browser was tried, and phones were only emulated.
