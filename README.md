# Stacking the Kiln

A puzzle for the browser. A shared pottery studio has more work waiting than its kiln can hold, so
you choose the shelf heights, nest the bare bowls, and fit each glazed pot into the heat that it
needs. Then you fire it, watch the test cones slump, and see what came out. There are eight firings
in four kilns, with three stars to earn in each, and a term of four weeks in which work carries over.

    stet run --watch    # serves it at http://127.0.0.1:8080, with Node 22.15 or later
    stet test           # the page tests need Chromium, and --scripts needs Python too
    stet prove
    stet release        # writes the site to site/dist

It's written in Stet, whose pages are experimental. It has been tried only in Chromium.

## Playing

Drag shelves and pots from the rack into the kiln, or pick one and then its place. Drag a shelf to
change its height, and its posts and pots follow. Drag a piece out to unload it, with whatever rests
on it. Pick anything to inspect it, or point at a square to read its heat. Where the rack doesn't all
fit, a "More" button at that edge points to the rest and scrolls to it. A swipe, the wheel or Tab
gets there too.

Where the rack is beside the kiln, a finger on a lot always drags it, so a swipe starts off the
lots, as on a heading. Where it's a strip under the kiln, a finger that sets off more sideways than
up scrolls the rack, if there's more of it to bring into sight that way. Any other drag picks the
piece up. No drag or swipe from the rack takes the browser back a page.

The inspector grows to hold all of its lines, and never scrolls or moves the kiln. In a window
that's under 900 wide or 600 high, the page may have to be scrolled to it. In a wide, low one, as on
a large phone held sideways, its top is kept in the window, and a warning is its first line.

While the heat is shown, each pot wears a mark for how it would come out: a tick if glossy or sound,
a snowflake if underdone, a flame if overfired, and a cross if it would fuse, whatever its heat. The
meter gives the points and stars that firing now would earn, and how many pots would be spoiled. A
piece in the hand shows in the marks, but the meter waits until it's put down. With the heat hidden,
the meter gives only the points loaded, and lights no star.

The damper's button is at the kiln's top right, and says whether it's open or closed, even with the
heat hidden. Moving it is saved and undone as any move is. It shifts no piece, and whatever is
selected or in the hand stays so. Emptying the kiln leaves it as it is. Each job has its own, which
is open at first and in older saves. While a firing is on show it can't be moved, and says how that
firing had it. The technician always leaves it open.

A tap acts on the square that the middle of the fingertip is on, however near the damper or another
pot is. A piece that's aimed evenly between two places takes the one toward the kiln's middle, or at
the very middle the right one.

By keyboard, Enter picks a piece up from the rack, the arrows move it, and Enter puts it down.
Up and down go to the nearest level that has room, even if that's to one side. Delete unloads a
piece, Escape lets go, and Ctrl+Z undoes. Tab to the plate over the door, and the arrows read any
square's heat. The damper is next, and Enter or Space moves it.

In a fired kiln, the nine packs of cones are drawn in front of the pots, on the squares where they
stood. Tab to the report's cones or point at them, and the pots fade. Each pot has a tick or a word
for what went wrong, and wears it on a part of itself that shows, whatever the order of loading. In
a small picture, or where a pack leaves no room, it has its mark in place of that word, which may
cover an edge of the pack. The ruler, marks and labels are drawn larger as the picture gets
narrower. After a job's firing, you can also see the technician's three-star stack.

Each move is saved in the browser, and so is a score as soon as the kiln is lit. All tabs show the
same job, or all the term. If one has slept through a change to its stack, its next move is dropped,
and it shows the newer stack. Undo's steps go on a reload, on opening another job, and when another
tab saves.

Each job also keeps the stack of your best firing, damper and all, from the moment that it's lit. A
button beside "Fire the kiln" shows that stack's points and stars, and brings it back as one step of
Undo. It's disabled while the kiln holds that stack with the damper as it was, even if pieces that
are alike have changed places.

## The rules

- **Support.** The kiln is a grid of whole units. A shelf is one unit thick, and has a post under
  each end, which is cut to fit and stands on the floor or on another shelf. A pot stands wholly on
  the floor or on one shelf. A bowl can also nest, one unit higher, in a bowl that's at least as
  wide.
- **Glaze.** A glazed pot fuses to any pot, post, wall, roof or shelf that it touches, even at a
  corner, and a pot that it touches is spoiled too. Its foot is clean, so a shelf that's level with
  that is safe. One clear square all round is always enough.
- **Heat.** The kiln cools with height and with distance from its fires. For each percent past 50
  that pots cover of a shelf or the floor, every square above it is a degree cooler. The percent is
  rounded down, and a nest covers only as much as its lowest bowl.
- **The damper.** It's open or closed. Closed, every square loses 20°, and gains 3° for each unit
  that it's up, so rows 0 to 6 are cooler and the rest warmer. Crowding takes off the same degrees
  either way.
- **Results.** A pot gets the heat of its middle square, or the lower left of its middle ones. A
  glaze is glossy in its own zone: cool from 1160°, warm from 1220°, or hot from 1280° to 1339°.
  Below that it's underdone, and above it's overfired. Bare clay needs 1130° or more.
- **Score.** Only pots that come out well earn points, and the third star needs a firing with
  nothing spoiled.
- **The kept stack.** More stars wins, and with equal stars more points. On a tie the earlier stack
  stays, and the technician's firing never counts. A job that has no kept stack keeps its next
  firing, whatever that earns. Its best points and best stars are separate records, and may come
  from other firings.

These must always hold:

- A kept stack, brought back and fired, earns just the points and stars that its button showed.
- No firing, in any tab, replaces a kept stack with a worse one.
- While the heat is shown and the hand is empty, the meter and the ticks agree with what firing
  would give.
- In the opened kiln, each pot wears its own result and no other's.
- A finger loads a piece where a mouse would, and a tap on a square never moves the damper.
- Closing the damper changes each square's heat by just the amount above, whatever is in the kiln.
- With the damper open, every stack fires as it did before kilns had dampers.

## The term

A term is four weekly firings, in the kilns and with the shelves of jobs 2 to 5. Each week starts
with an empty kiln and the damper open, and its arrivals join what's still waiting. The same 38 pots
arrive in every term. Stacking, heat and results are as in a job, so a week can't be fired without a
pot in it.

"Term" is beside the jobs' numbers. Each lot on its rack has its maker's name, in pink if they were
passed over last week, and labels for its promise and its glaze to come. Picking a pot says the same
in words. "Coming weeks" has the kilns and arrivals ahead, and "Past weeks" how each was settled.
While the heat is shown, the meter gives the term's total if fired now, and "See the costs" lists
each one with its cause. A finished term keeps its last kiln and its summary on show until you start
another.

- **Lighting is final.** The week is settled and saved as it's lit. There's no Restack, kept stack or
  technician's stack, and Undo never reaches an earlier week.
- **What becomes of a pot.** One that's glossy or sound earns its points and goes home. But a bare
  pot that's to be glazed earns its bare points and is back next week in its glaze, or after week 4
  ends as waiting. An underdone pot returns to the rack as it was. A fused or overfired one is lost.
- **Promises.** A pot that's promised for a week costs 5 points if it isn't home after that week's
  firing. It's charged in that week alone, even if it was lost earlier, and can still earn later.
- **A fair turn.** A member is passed over if they had work on the rack or in the kiln, and none of
  it came out glossy or sound. That costs 10 points each time that they were passed over the week
  before.
- **The score.** The total is points less costs, and may be negative. Stars come at the end, for 150,
  220 and 270, and the third also needs no pot lost all term. The best total and the best stars of
  finished terms are separate records, which a restart keeps.
- **Restarting** can be done at any time, and asks first if the term is unfinished.
- **Other tabs.** A tab that shows a week already fired, or a term since restarted, changes nothing
  and catches up, whether it moves a piece, lights the kiln or restarts. Nor can a tab light a stack
  whose pieces or damper have been moved in another, since its meter was for the old one.

These must always hold:

- Every pot that has arrived is in exactly one place: the rack, the kiln, home or lost.
- Each week of a term is fired and counted once, whatever is reloaded, undone or done in another tab.
- With the heat shown and the hand empty, the meter's total is the one that firing gives.
- Playing the term never alters a job's stacks or scores, nor the reverse.

## What's proved, and what's only tested

The proofs are in site/src/rules, apart from the opened kiln's. Putting a piece in, unloading one,
working out heat, firing and reading the cones are proved never to stop with an error. The other
proofs don't rule out an error, and hold whenever there isn't one.

These are proved for every stack.

- **Support** (stack.stet, parts.stet). Everything is inside the kiln, nothing floats, no pot hangs
  over a shelf's end, and the only things that overlap are a bowl and one at least as wide that it's
  centered in. Each end of a shelf is exactly as high as its post plus what that post stands on.
  Every post holds up its own shelf, and no piece is there twice. This is checked on every move and
  whenever a save is opened, and the check is proved to refuse just the stacks that break it. A
  post's blocks add up to its height (posts.stet).
- **Moves** (moves.stet). A move puts the piece where it was aimed, and carries along the pots that
  stand or nest on it. Every other pot and shelf stays where it was, even a shelf whose posts stood
  on the one that moved, and none is lost or doubled. A move is refused only if the pieces couldn't
  stand in those places, with posts of any height. Unloading takes out the piece and all that it
  holds up, including higher shelves and their pots, and nothing else. Neither moves the damper, and
  setting the damper shifts no piece (stack.stet). Which reason a refusal gives is only tested.
- **The rack** (job.stet). Whatever a save says, the kiln has only pieces from that job's rack, and
  each piece is waiting or in the kiln but not both. A stack's plan, which is the list of places
  that's saved, gives back the same pieces in the same places. Aiming a piece never turns it into
  another, and the place that a key finds for it always fits (aiming.stet). Which place a drag or a
  key aims at, and that the keys reach every place that fits, are only tested.
- **More work than room** (capacity.stet). However any of the eight jobs is stacked, a pot is left
  waiting or a pot fuses. That's proved for any rack that needs more columns than its floor and
  shelves have, and the build counts the columns of these eight.
- **Glaze** (firing.stet). Two pots that touch both fuse if either is glazed. A glazed pot escapes
  fusing exactly when it has a clear square all round, apart from the floor or a shelf at its
  foot. A bare pot fuses only if it touches glaze.
- **Results** (firing.stet, parts.stet). Every pot in the stack gets one result. Unless it has
  fused, that follows from its glaze and the heat of its middle square, or the lower left of its
  middle ones, and from nothing else.
- **Heat** (heat.stet). With the damper open, a square gets what the nearest fire gives it, less
  exactly the degrees that the rules above give for the floor and each shelf under it. The proof
  counts the squares that pots fill, so a nest counts once. Whatever is in the kiln, closing the
  damper takes just 20° from that and adds 3° for each unit up, which brings any two squares of a
  column closer in heat. Either way, each square is cooler than those below it, and none is over
  1339°.
- **Cones** (cones.stet). There's a pack in each ninth of the kiln, and it has the heat of the square
  where it stands. A cone is flat exactly when it has had its heat, more heat never leaves it
  straighter, and the number of flat cones in a pack gives its zone.
- **The opened kiln** (site/src/art/result_places.stet). Each pot is given its own result, once, at a
  point inside its own squares that no pot in front of it fills. That the page draws it there, that
  the point is within the pot's outline, and that it hides no other result and only an edge of a
  pack, are only tested, on kilns that are crammed at random.
- **Score** (score.stet). Only glossy and sound pots earn points, and glaze triples them. Each goal
  that's reached is a star, except that there's no third if a pot was spoiled.
- **The kept stack** (keeping.stet). A firing's plan and damper are kept exactly when the job has no
  kept stack, or it earns more stars, or as many stars and more points. So no firing loses a kept
  stack, makes it worse or touches another job's. The score that's given for a kept stack is what it
  earns when it's loaded and fired again with that damper. Whether the kiln holds it already is only
  tested.

These are proved for every term.

- **Where each pot is** (term.stet, wares.stet). Every pot is waiting, home or lost. A week's rack
  has just those that have arrived and are waiting, each once, and as in a job, each is on the rack
  or in the kiln but not both. A firing sends each pot where its own result says, and changes no pot
  that wasn't in the kiln. One that's home or lost stays so. That a new term has the 38 pots, and
  the summary's count for each member, are only tested.
- **Costs and stars** (term.stet). A week costs 5 for each pot that's promised for it and isn't
  home, and 10 for each member who's passed over in it and the week before. The total is the weeks'
  points less those costs. Stars are as the rules above give them. That the list of costs names the
  right pots is only tested.
- **Each week counts once** (logbook.stet). A tab's move or lighting takes effect exactly when the
  term is unfinished, and the tab shows the term, week, stack and damper that are saved. A restart
  needs just the same term and week. Otherwise nothing changes. Lighting adds that one
  week with its damper, and working the term out again from its save gives the same result. Lighting
  and restarting both empty the kiln and open the damper. Only a finished term changes the best,
  which never gets worse.

The proofs wouldn't notice a wrong figure in the game's tables: each pot's size and points, each
glaze's heat, each kiln's size, fires and rates of cooling, each job's rack and goals, and the
term's members, arrivals, kilns and shelves. Tests check those against worked examples.

The proofs stop where the page calls the rules, so these are only tested:

- The gestures, the browser's storage, Undo, a job's best scores, and all that the page draws and
  says.
- That the meter and the marks agree with a firing. They call the same rules, and a test compares
  them with the opened kiln in every job, with the damper open and closed.
- Which firings are offered for keeping, and that a tab checks against the newest save. In a job,
  the whole rule that drops a move from an out-of-date tab is only tested.
- That each job saves its own damper, that older saves have it open, and that the term and the jobs
  leave each other alone.
- That the hand holds only this job's pieces (hand.stet), and that a firing on show has been saved:
  its week in a term, or in a job its score and a stack that's at least as good (burn.stet). These
  two are checked after every event of every page test.

With a large browser font, a small window can be crowded: the kiln gets tiny in a low one, and at
320 wide the page scrolls sideways. The layout is tested only with the usual font.

Saving has three known gaps. A damaged save starts afresh, and nothing says so. If two tabs save
within a few milliseconds of each other, one's save may be lost, since a browser has no lock on its
storage. And if the site goes back to a version from before kilns had dampers, that version drops
them as it saves. Kept stacks and past weeks then count as fired with the damper open, which can
change their points and the pots in this week's kiln.

The page tests use a mouse, a finger and the keys, and compare the figures and marks with answers
that were worked out by hand. One plays a long session by keys beside the rules and a plain list of
undo steps. Another follows the rack's signs to every lot of every job. Each job's example is tested
to earn three stars. The examples came from a search, so they may not be the best possible. Terms
that are stacked at random are compared with a plain model, and one page test plays a whole term by
mouse. Another drags each lot in sight by finger and by mouse, in five windows, and compares where
they land. A page test's finger has no width, so test/fingertips.py drives Chromium itself, and taps
the squares near each button with fingertips of 24 and 40 pixels. All touch is emulated. Tests
measure the cones, the labels and the inspector's longest texts, but none sees colors, the glow that
marks the focus, or the pots fading to show the cones.

## The code

- site/src/rules has the rules, with no state or views. jobs.stet has the eight firings, and
  arrivals.stet the term's work. Each week of a term is stacked as a job (term.stet), and only the
  weeks' plans and dampers are saved (logbook.stet), under a key of their own. The longer proofs are
  in its proofs folder, and the lemmas about sums in counting.stet.
- site/src/art has the drawings, and result_places.stet chooses where a fired pot wears its result.
- In site/src, the state is in studio.stet (what's saved), hand.stet (what's held), pointer.stet
  (gestures), commands.stet (keys), probe.stet (the square that's being read) and burn.stet (a
  firing). The rest are views and their words. bench.stet measures the rack for its signs, and the
  inspector and the fired kiln measure themselves, which is why the page tests need a real browser.

The page uses Stet's look, icons, dialog, tooltips, shortcuts, undo and data_table. It leaves
extra/sortable, which puts rows in order, since pieces here go to places in a picture. It leaves
toasts, since a refusal has to change as a piece is dragged, and so goes in the inspector.
