# Reviews

## 2027-01-09, of bbef397

One bug was found. A place is (across, up), of a piece's lower left square.

### Bug: on a tablet, a finger can't drag a piece straight from the rack to the kiln

- **Input.** Open "First firing" on a touch screen at 1024 by 768, with nothing saved. The rack is
  to the right of the kiln. Put a finger on Ines's oxblood mug, and drag it straight to the middle
  of the kiln's floor. As a page test:

      tab = open_job("first-firing", has_touch: true)
      tab.resize(1024, 768)
      tab.finger_down("Ines's oxblood mug", 20.0, 20.0)
      tab.finger_move(css("#kiln"), 75.0, -10.0)
      tab.finger_up()
      expect loaded(tab).size == 1

- **The right answer.** The mug is loaded at (6, 0), as it is by a mouse. README.md says "Drag
  shelves and pots from the rack into the kiln", and the page itself says "Drag in shelves and pots
  from the rack".
- **What it did.** The kiln stayed empty, and nothing said why. All seven lots did the same, at
  1024 by 768, 1180 by 820, 1366 by 768 and 932 by 430 (a large phone held sideways). Resting the
  finger first didn't help. A drag that starts downward does work, and so does tapping the pot and
  then its place.
- **With the rack under the kiln,** some drags that slant toward the kiln fail too: three lots of
  seven at 768 by 1024, and one at 390 by 800. At 768 by 1024, Chromium took the shelf's drag for a
  swipe back, and left the page.

### For the owner to decide

1. **Going back to the version before dampers changes saved results, with no warning.** I lit week 1
   of the damper ticket's case 5 with the damper closed, for 31 points, and loaded Kenji's plum
   teapot in week 2. Then I served 44a2dbb, made one move, and came back to this version. The term
   had 45 points, and the teapot in the kiln had become Bo's bare planter. After one firing of a job
   in the old version, the kept stack of case 2 was worth 6 points in place of 15. README.md named
   this gap for a tab that's been open since before dampers. That tab did no harm: once this version
   had been opened, it refused to save, and said so.
2. **From 900 to 1024 wide, the inspector's warning that a pot will fuse can be out of sight.** At
   960 by 1000 in "First firing", load the shelf at (0, 4) and a turquoise bud vase at (0, 5), and
   pick the vase. The last line on show is "The heat here is 1189°, which is right for it." You have
   to scroll the inspector to find "It's touching the wall, and will fuse." The vase does wear its
   cross. A term's "Promised for this week" is hidden the same way. At 1180 wide, all of it showed.
3. **"Restart" doesn't ask while week 4's kiln is heating,** since the term already counts as
   finished. One press wipes the last kiln and the summary before they've been seen. The best is kept.
4. **A finished term has no "Past weeks",** so how weeks 1 to 3 were settled can't be read then.

### What else was tried, and held

All of it was on the built page, in headless Chromium, with touch emulated.

- About 6,400 random steps by mouse, finger and keys, in one tab and in two, with 73 firings. The
  rack, the meter, the marks, the results and the kept stacks matched a separate model of the rules.
  So did each job's example, and 400 readings of its squares, with the damper open and closed.
- Double presses on "Fire the kiln", "Skip the wait" and "Restack", and Enter held down.
- A tab that had missed a firing, a restart or a move of the damper, and then moved the damper, lit
  the kiln or emptied it. Two tabs lighting the same week at once, ten times: it counted once.
- Full storage, which the page reports, and Undo after the focused piece was deleted.
- "More" against the rack's headings, in every job and a term's week 4, at six sizes of window.
