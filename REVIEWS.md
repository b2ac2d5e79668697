# Reviews

## 2027-01-09, of bbef397

One bug was found. A place is (across, up), of a piece's lower left square.

### Bug: on a tablet, a finger can't drag a piece straight from the rack to the kiln

- **Input.** Open "First firing" on a touch screen at 1024 by 768, with nothing saved. The rack is
  to the right of the kiln. Put a finger on Ines's oxblood mug, and drag it straight to the middle
  of the kiln's floor. As a page test:

      tab = open_job("first-firing", has_touch: true)
      tab.resize(1024, 768)
      tab.finger_down("Ines's oxblood mug", 20.0, 20.0)
      tab.finger_move(css("#kiln"), 75.0, -10.0)
      tab.finger_up()
      expect loaded(tab).size == 1

- **The right answer.** The mug is loaded at (6, 0), as it is by a mouse. README.md says "Drag
  shelves and pots from the rack into the kiln", and the page itself says "Drag in shelves and pots
  from the rack".
- **What it did.** The kiln stayed empty, and nothing said why. All seven lots did the same, at
  1024 by 768, 1180 by 820, 1366 by 768 and 932 by 430 (a large phone held sideways). Resting the
  finger first didn't help. A drag that starts downward does work, and so does tapping the pot and
  then its place.
- **With the rack under the kiln,** some drags that slant toward the kiln fail too: three lots of
  seven at 768 by 1024, and one at 390 by 800. At 768 by 1024, Chromium took the shelf's drag for a
  swipe back, and left the page.

### For the owner to decide

1. **Going back to the version before dampers changes saved results, with no warning.** I lit week 1
   of the damper ticket's case 5 with the damper closed, for 31 points, and loaded Kenji's plum
   teapot in week 2. Then I served 44a2dbb, made one move, and came back to this version. The term
   had 45 points, and the teapot in the kiln had become Bo's bare planter. After one firing of a job
   in the old version, the kept stack of case 2 was worth 6 points in place of 15. README.md named
   this gap for a tab that's been open since before dampers. That tab did no harm: once this version
   had been opened, it refused to save, and said so.
2. **From 900 to 1024 wide, the inspector's warning that a pot will fuse can be out of sight.** At
   960 by 1000 in "First firing", load the shelf at (0, 4) and a turquoise bud vase at (0, 5), and
   pick the vase. The last line on show is "The heat here is 1189°, which is right for it." You have
   to scroll the inspector to find "It's touching the wall, and will fuse." The vase does wear its
   cross. A term's "Promised for this week" is hidden the same way. At 1180 wide, all of it showed.
3. **"Restart" doesn't ask while week 4's kiln is heating,** since the term already counts as
   finished. One press wipes the last kiln and the summary before they've been seen. The best is kept.
4. **A finished term has no "Past weeks",** so how weeks 1 to 3 were settled can't be read then.

### What else was tried, and held

All of it was on the built page, in headless Chromium, with touch emulated.

- About 6,400 random steps by mouse, finger and keys, in one tab and in two, with 73 firings. The
  rack, the meter, the marks, the results and the kept stacks matched a separate model of the rules.
  So did each job's example, and 400 readings of its squares, with the damper open and closed.
- Double presses on "Fire the kiln", "Skip the wait" and "Restack", and Enter held down.
- A tab that had missed a firing, a restart or a move of the damper, and then moved the damper, lit
  the kiln or emptied it. Two tabs lighting the same week at once, ten times: it counted once.
- Full storage, which the page reports, and Undo after the focused piece was deleted.
- "More" against the rack's headings, in every job and a term's week 4, at six sizes of window.

## 2027-01-09, a second look, of a6c5104

Two more bugs were found. Both are in what the page shows, and neither changes a score or a save.
The code is the same as in the review above, so that one's bug is still open.

### Bug 1: in the opened kiln, a sound pot can be labeled "fused", and a fused one can wear a tick

- **Input.** In "The tea party" at 1280 by 800, load in this order: a shelf of 17 at (0, 6), a bare
  mug at (10, 7), bare rice bowls at (7, 7) and (7, 8), and a celadon teapot at (2, 7). Fire it. As a
  page test, where the first result is the mug's and the third the upper bowl's:

      tab = open_job("tea-party", [(0, 0, 6), (26, 10, 7), (21, 7, 7), (22, 7, 8), (9, 2, 7)])
      fire_at_once(tab)
      results = tab.bounding_boxes(css(".result"))
      expect not results[0].overlaps(results[2])

- **The right answer.** The mug touches only bare clay, so it's sound and wears a tick. The teapot
  and both bowls are marked as fused. README.md says "Each pot has a tick or a word for what went
  wrong", and the report beside the kiln gives the mug "+3".
- **What it did.** The mug was labeled "fused", its tick was hidden under that word, and the upper
  bowl had no result on it. At 390 by 800 the mug wore a cross. If the mug is loaded last, it has
  both the word and a tick.
- **The other way round.** In "A tall order", nest bare rice bowls at (7, 0), (7, 1) and (7, 2), and
  load a bare tall vase at (10, 0) and a plum cup at (13, 0). The vase fuses, but wears a tick as
  well as its word. The top bowl is sound, and has no tick.
- It's uncommon: none of the eight examples or of 192 random stacks showed it.

### Bug 2: at 320 wide, a finished term's summary runs off the screen

- **Input.** Finish any term at 320 by 640, which is a size that the damper's ticket asks for. As a
  page test:

      tab = open_term(good)
      tab.resize(320, 640)
      expect not tab.overflows_horizontally(css("html"))

- **The right answer.** The summary fits, as it does at 360, and as every job and every other week
  does at 320. The term's ticket asks for "each member's pots home, lost and waiting", and says that
  all of it works "on a phone".
- **What it did.** The page became 351 wide. Every figure under "Waiting", most of the third star and
  the end of the line under the total were off the screen, until the page was scrolled sideways.

### For the owner to decide

1. **On a phone, a tap in the kiln's top row can move the damper.** At 390 by 800 in "The long fire",
   load a shelf of 13 at (13, 8), tap a cobalt cup, and tap the middle of the square (20, 12). With a
   fingertip 24 pixels across or more, the damper closed and the cup stayed in the hand. With one of
   16, or a row lower, the cup was loaded. Undo mends it.
2. **A damaged save starts afresh, and nothing says so.** With the jobs' save or the term's cut
   short, the page opened as new. After the next move, the old text was still in storage, under a key
   that ends in ".unread", but the page doesn't offer it. I cut the saves by hand.
3. **With the browser's font set to 24 pixels, some windows are hard to play in.** At 900 by 500,
   the inside of the kiln is only 67 to 89 pixels high in all but the bottle kiln. At 320 wide, the
   page scrolls sideways in every job and week, and a job's meter has labels that run together.

### What else was tried, and held

All of it was on the released site, in headless Chromium, with touch emulated.

- Every job and week, while stacking and once fired, in 14 windows from 280 by 653 to 2560 by 1400.
  With the usual font, every button could be reached. Apart from bug 2, the only flaw was that the
  first job's "spoiled" meets its first goal at 280 wide.
- A click on each of 457 squares of three examples picked the right piece, in nests too.
- The arrows, Delete, Ctrl+Z and H, with a pot selected behind each of four dialogs. None got through.
- Coming back by the Back button after another tab's move, sorting the summary, and forced colors.
- A double press on "Put it here", and on "Back to the rack". On a phone, "Fire the kiln" can slide
  up under the edge of the latter, but only a second tap that came a second later lit the week.
- The arrows in kilns of 21 and 26 pieces, with the processor slowed six times: 240 ms at worst.
