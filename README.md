# Stacking the Kiln

This is a puzzle for the browser. A shared pottery studio has more work waiting than its kiln can
hold, and you stack the kiln so that as much as possible comes out well. Each glaze needs its own
heat, and fuses to whatever it touches, so you choose the shelf heights, nest the bare bowls, and
give each glazed pot room in the right zone. There are eight jobs in four kilns, with three stars to
earn in each, and a term of four weeks in which work carries over.

## Running it

The game is written in Stet, whose pages are experimental.

    stet run --watch    # serves it at http://127.0.0.1:8080, with Node 22.15 or later
    stet test           # the page tests need Chromium, and --scripts needs Python too
    stet prove
    stet release        # writes the site to site/dist

## Playing one firing

The page opens on the job "First firing". The kiln is colored by its heat, and the rack sorts the
pots by the heat that they need. A place is written here as (across, up), counting from 0, and is a
piece's lower left square.

1. Drag the shelf from the rack to (0, 4). It gets its posts by itself.
2. Drag an oxblood mug to (6, 0), over the fire. It needs the hot zone, and the inspector under the
   kiln says that it has 1322°.
3. Drag the honey mug onto the shelf at (8, 5). It needs the warm zone, and has 1234°.
4. Drag a turquoise bud vase to (2, 5). It needs the cool zone, and has 1207°.

Each pot wears a tick, and the meter says "27 points if fired". Press "Fire the kiln", and watch the
test cones slump. You earn 27 points and one star, and the report says "Every pot came out well. The
next star takes 40 points." You can then restack, or see the technician's three-star stack.

## The rules

### A firing

- **Support.** The kiln is a grid of whole units. A shelf is one unit thick, and has a post under
  each end, which is cut to fit and stands on the floor or on another shelf. A pot stands wholly on
  the floor or on one shelf. A bowl can also nest, one unit higher, in a bowl that's at least as
  wide. A kiln can't be fired without a pot in it.
- **Glaze.** A glazed pot fuses to any pot, post, wall, roof or shelf that it touches, even at a
  corner, and a pot that it touches is spoiled too. Its foot is clean, so a shelf that's level with
  that is safe. One clear square all round is always enough.
- **Heat.** The kiln cools with height and with distance from its fires. For each percent past 50
  that pots cover of a shelf or the floor, every square above it is a degree cooler. The percent is
  rounded down, and a nest covers only as much as its lowest bowl.
- **The damper.** Each job and week starts with it open, and the technician leaves it so. When it's
  closed, every square loses 20° and gains 3° for each unit that it's up, so rows 0 to 6 are cooler
  and the rest are warmer.
- **Results.** A pot gets the heat of its middle square, or the lower left of its middle ones. A
  glaze is glossy in its own zone: cool from 1160°, warm from 1220°, or hot from 1280° to 1339°.
  Below that it's underdone, and above it's overfired. Bare clay is sound at 1130° or more.
- **Score.** Only glossy and sound pots earn points, and glaze triples them. Each of a job's three
  goals is a star, but the third also needs a firing with nothing spoiled.
- **Your best.** The best points and the best stars of each job, and of finished terms, are separate
  records, which may come from different tries. The technician's firing never counts.
- **The kept stack.** Each job keeps the stack and damper of your best firing. More stars wins, then
  more points, and on a tie the earlier stack stays. A job with no kept stack keeps its next firing,
  whatever that earns. "Bring back my best" shows its points and stars, and loads it as one step of
  Undo. That button is disabled while the kiln holds that stack and damper, even if pieces that are
  alike have changed places.

### The term

A term is four weekly firings, in the kilns and with the shelves of jobs 2 to 5. The same 38 pots
arrive in every term. Each week starts with an empty kiln, and its arrivals join what's waiting.

- **Lighting is final.** There's no Restack, kept stack or technician's stack, and Undo never
  reaches an earlier week.
- **What becomes of a pot.** One that's glossy or sound earns its points and goes home. But a bare
  pot that's to be glazed earns its bare points and is back next week in its glaze, or after week 4
  ends as waiting. An underdone pot returns to the rack as it was. A fused or overfired one is lost.
- **Promises.** A pot that's promised for a week costs 5 points if it isn't home after that week's
  firing. It's charged in that week alone, even if it was lost earlier, and can still earn later.
- **A fair turn.** A member is passed over if they had work on the rack or in the kiln, and none of
  it came out glossy or sound. That costs 10 points if they were passed over the week before too.
- **The total** is points less costs, and may be negative. Stars come at the end, for 150, 220 and
  270, and the third also needs no pot lost all term.
- **Restarting** can be done at any time, asks first if the term is unfinished, and keeps your best.
  Until then, a finished term keeps its last kiln and its summary on show.

"Term" is beside the jobs' numbers. Each lot on its rack has its maker's name, in pink if they were
passed over last week, and labels for its promise and its glaze to come. Picking a pot says the same
in words. "Coming weeks" has the kilns and arrivals ahead, and "Past weeks" has how each was
settled.

### The controls

- **Pieces.** Drag a piece in from the rack, or pick it and then its place. A shelf that's moved
  takes its posts and pots along, and a piece that's dragged out is unloaded with whatever rests on
  it. A piece that's aimed evenly between two places takes the one toward the kiln's middle, or at
  the very middle the right one. Pick anything to inspect it, or point at a square to read its heat.
- **The damper's button** is at the kiln's top right, and always says how it's set. Moving it is
  saved and undone like any move, shifts no piece, and leaves the hand and the selection alone.
  Emptying the kiln doesn't move it. While a firing is on show, it's fixed as that firing had it.
- **Keys.** Enter picks a piece up from the rack, the arrows move it, and Enter puts it down. Up and
  down go to the nearest level that has room, even if that's to one side. Delete unloads a piece,
  Escape lets go, and Ctrl+Z undoes. Tab to the plate over the door, and the arrows read any
  square's heat. The damper is next, and Enter or Space moves it.
- **The rack.** Where it doesn't all fit, a "More" button at that edge scrolls to the rest, as does
  a swipe, the wheel or Tab.
- **Touch.** A tap acts on the square under the middle of the fingertip. Where the rack is beside
  the kiln, a finger on a lot always drags it, so a swipe starts off the lots. Where it's a strip
  under the kiln, a finger that sets off more sideways than up scrolls it if there's more that way,
  and any other drag picks the piece up. No drag or swipe from the rack takes the browser back a
  page.

### What the page shows

- **Marks.** While the heat is shown, each pot wears a tick if it would be glossy or sound, a
  snowflake if underdone, a flame if overfired, and a cross if it would fuse, whatever its heat.
  Marks, labels and the ruler are drawn larger as the picture gets narrower.
- **The meter** gives the points and stars that firing now would earn, and how many pots would be
  spoiled. In a term it gives the total, and "See the costs" lists each cost with its cause. A piece
  in the hand shows in the marks, but the meter waits until it's put down. With the heat hidden, the
  meter gives only the points loaded, and there are no stars or costs.
- **The inspector** grows to hold all of its lines, and never scrolls or moves the kiln. In a wide,
  low window its top is kept in sight, and a warning is its first line.
- **The opened kiln** has nine packs of cones, in front of the pots and on the squares where they
  stood. The pots fade if you point at the report's cones or tab to them. Each pot wears a tick, or
  a word for what went wrong, on a part of itself that shows, whatever the order of loading. In a
  small picture, or where a pack leaves no room, a mark replaces the word, and may cover a pack's
  edge.

### Saving

- **Each move is saved** in the browser. A score, a kept stack and a week of the term are saved as
  soon as the kiln is lit, and the wait is only for show.
- **All tabs show the same job,** or all show the term. If a tab has slept through a change to its
  stack or damper, its next move is dropped, and it catches up. In a term it can't light that old
  stack either, and after missing a week's firing or a restart, it can't move, light or restart.
- **Undo's steps go** on a reload, on opening another job or the term, and when another tab saves.
- **Older saves still open.** A stack, a kept stack or a week that was saved before kilns had
  dampers has its damper open. A save from before stacks were kept has its bests, and keeps its next
  firing.

### What must always hold

- Every piece is supported, glaze that touches always fuses, and glaze with a clear square never
  does. A pot that hasn't fused gets the result of the heat at its own position.
- Closing the damper changes each square's heat by just the amount above, whatever is in the kiln.
- While the heat is shown and the hand is empty, the meter and the marks agree with what firing
  would give, in a job and in the term.
- In the opened kiln, each pot wears its own result and no other's.
- A kept stack, brought back and fired, earns just the points and stars that its button showed.
- No firing, in any tab, replaces a kept stack with a worse one.
- Every pot that has arrived in a term is in exactly one place: the rack, the kiln, home or lost.
- Each week of a term is fired and counted once, whatever is reloaded, undone or done in another
  tab.
- Playing the term never alters a job's stacks or scores, nor the reverse.
- A finger loads a piece where a mouse would, and a tap on a square never moves the damper.

## What's proved

Each of these is proved for every stack and every term, in the files of site/src/rules that it
names. Putting a piece in, unloading one, heat, firing and the cones are proved never to stop with
an error, and the other proofs hold whenever there isn't one.

- **Support** (stack, parts, posts). Nothing floats, overhangs, sticks out of the kiln or is there
  twice, only nested bowls overlap, and the heights add up. That's checked on every move and on
  opening a save, and the check is proved to refuse just the stacks that break it.
- **Moves** (moves, aiming). A move puts the piece where it was aimed, carries its pots, and shifts
  no other pot or shelf. It's refused only if no posts could make the pieces stand. Unloading takes
  out just the piece and all that it holds up. Neither moves the damper, which shifts no piece.
  Aiming never turns a piece into another, and the place that a key finds always fits.
- **The rack** (work, capacity). Whatever a save says, the kiln has only pieces from its own rack,
  and each is waiting or loaded but not both. A stack's plan gives back its pieces, places and
  damper. However any of the eight jobs is stacked, a pot is left waiting or a pot fuses.
- **A firing** (heat, firing, score). Each square's heat, each pot's one result, the points and the
  stars are just as the rules give them. Every square is cooler than those below it, none is over
  1339°, and closing the damper brings any two in a column closer.
- **Cones** (cones). Each ninth of the kiln has a pack with its square's heat. A cone is flat
  exactly when it has had its heat, more heat never straightens it, and the flat ones give the zone.
- **The opened kiln** (../art/result_places). Each pot is given its own result, once, at a point
  inside its own squares that no pot in front of it fills.
- **A job's saves** (job_book, keeping). A move is saved exactly when the tab was showing the saved
  plan. A score that's recorded leaves the higher points and the higher stars. A firing that's
  offered is kept exactly when the rule says so, and a kept stack earns its score again. None of
  these touches another job.
- **The term** (term, wares). Every pot is waiting, home or lost, and a week's rack has just those
  that have arrived and are waiting. A firing sends each of its pots where the result says, and
  changes no other. The costs, the total and the stars are as the rules give them.
- **The term's save** (logbook). A move, a lighting or a restart takes effect exactly when the rule
  for tabs allows it, and a finished term has no fifth week. Lighting adds that one week with its
  damper, and the save gives the same term again. Only a finished term changes the best, which never
  gets worse.

## What's only tested

- The figures in the tables of pots, glazes, kilns, jobs and arrivals are checked against worked
  examples, since no proof would notice a wrong one.
- The gestures, Undo, and all that the page draws and says are only tested. That includes where a
  drag or a key aims, that the keys reach every place that fits, which reason a refusal gives, and
  that the meter and the marks agree with a firing.
- Kilns crammed at random check that each result is drawn on its pot's clay, and hides no other
  result and only an edge of a pack.
- Tests check which firings are recorded and offered for keeping, whether the kiln holds the kept
  stack already, which pots the term's costs name, and its summary's counts.
- Tests check the stored texts, the opening of older saves, that a tab compares with the newest
  save, and that the term and the jobs leave each other alone.
- After every event of every page test, it's checked that the hand holds only this rack's pieces,
  and that a firing on show has been saved.

No test sees colors, the glow that marks the focus, or the pots fading to show the cones.

## Known limits

- The game has been tried only in Chromium, and all touch was emulated. At the end of a strip, a
  swipe relies on `pan-left` and `pan-right`, which not every browser has.
- In a window that's under 900 wide or 600 high, you may have to scroll the page to the inspector.
- The layout is tested only with the usual font. With a large one, the kiln gets tiny in a low
  window, and at 320 wide the page scrolls sideways.
- A damaged save starts afresh, and nothing says so.
- If two tabs save within a few milliseconds of each other, one's save may be lost, since a browser
  has no lock on its storage.
- A version of the site from before kilns had dampers drops them as it saves. Kept stacks and past
  weeks then count as fired with the damper open, which can change their points and this week's
  pots.
- A term is finished as soon as week 4 is lit. From then on "Restart" doesn't ask, even while the
  kiln heats, and there's no "Past weeks".
- The technician's stacks came from a search, so they may not be the best possible.

## The code

The program is in site/src, where app.stet is the page. A file's styles and tests have its name.

- **The rules** are in rules/, which has no state or views.
  - The tables are in pots, zones, kilns, jobs and arrivals.
  - A `Stack` is a kiln with its parts and damper (stack, parts, posts), and moves and aiming change
    it. What it comes to is in heat, cones, firing and score.
  - `Work` is a kiln and a rack (work). A `Job` has one, with goals (job), and a `Term` gives one for
    each week (term, wares).
  - A `Plan` is a stack's placements and damper (plan). The three saves are made of plans: the jobs'
    (job_book), the kept stacks' (keeping) and the term's (logbook).
  - The longer proofs are in capacity, counting and proofs/.
- **The state** is in a few files.
  - The browser's storage is in job_saves and term_saves.
  - The `Round` is the job or week in hand (studio), and each move goes through history, for Undo.
  - The piece that's held is in hand, and the square that's being read is in probe.
  - Drags are in pointer, fingertips that stray onto a button in near_kiln, and keys in commands.
    A pointer's square comes from chamber.
  - A `Firing` is a lit kiln (burn).
- **The views** are the other files, and their sentences are in words and term_words. The drawings
  are in art/, where result_places puts each fired pot's result, using the measures in sizes.
- **Other tests** cross several files: kept_stack, whole_term, stored_texts and rules/playing. The
  shared helpers are in driving, rules/samples and rules/sample_terms. A page test's finger has no
  width, so test/fingertips.py, at the project's top, drives Chromium itself.

The page uses Stet's look, icons, dialog, tooltips, shortcuts, undo and data_table. It leaves
extra/sortable, which puts rows in order, since pieces here go to places in a picture. It leaves
toasts, since a refusal has to change as a piece is dragged, and so goes in the inspector.
