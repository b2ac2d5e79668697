# Stacking the Kiln

A puzzle for the browser. A shared pottery studio has more work waiting than its kiln can hold, so
you choose the shelf heights, nest the bare bowls, and fit each glazed pot into the heat that it
needs. Then you fire it, watch the test cones slump, and see what came out. There are eight firings
in four kilns, with three stars to earn in each.

    stet run --watch    # serves it at http://127.0.0.1:8080, with Node 22.15 or later
    stet test           # some of the page tests need Chromium
    stet prove
    stet release        # writes the site to site/dist

It's written in Stet, whose pages are experimental. It has been tried only in Chromium.

## Playing

Drag shelves and pots from the rack into the kiln, or pick one and then its place. Drag a shelf to
change its height, and its posts and pots follow. Drag a piece out to unload it, with whatever rests
on it. Pick anything to inspect it, or point at a square to read its heat.

By keyboard, Enter picks a piece up from the rack, the arrows move it, and Enter puts it down.
Delete unloads it, Escape lets go, and Ctrl+Z undoes. Stacks and best scores are saved in the
browser. After a firing, you can see the technician's three-star stack.

## The rules

- **Support.** The kiln is a grid of whole units. A shelf is one unit thick, and has a post under
  each end, which stands on the floor or on another shelf. A pot stands wholly on the floor or on
  one shelf. A bowl can also nest, one unit higher, in a bowl that's at least as wide.
- **Glaze.** A glazed pot fuses to any pot, post, wall, roof or shelf that it touches, even at a
  corner, and a pot that it touches is spoiled too. Its foot is clean, so a shelf that's level with
  that is safe. One clear square all round is always enough.
- **Heat.** The kiln cools with height and with distance from its fires. For each percent past 50
  that pots cover of a shelf or the floor, every square above it is a degree cooler. A nest covers
  only as much as its lowest bowl.
- **Results.** A pot gets the heat of its middle square, or the lower left of its middle ones. A
  glaze is glossy in its own zone: cool from 1160°, warm from 1220°, or hot from 1280° to 1339°.
  Below that it's underdone, and above it's overfired. Bare clay needs 1130° or more.
- **Score.** Only pots that come out well earn points, and the third star needs a firing with
  nothing spoiled.

The brief left some of this open. I decided that posts are cut to fit and never run out, that glaze
sticks to more than other glaze, and that too much heat spoils a glaze, since otherwise no pot would
need a cool zone.

## What's proved, and what's only tested

These are proved for every stack, in site/src/rules, for calls that don't panic.

- Everything in a stack is inside the kiln, nothing floats, and only nested bowls overlap. Each end
  of a shelf is exactly as high as its post plus what that post stands on. This is checked on every
  move and every load, and the check is proved to refuse just the stacks that break it
  (stack.stet). A post's blocks add up to its height (posts.stet).
- Two pots that touch both fuse if either is glazed. A glazed pot escapes fusing exactly when it has
  a clear square all round, and a bare pot fuses only if it touches glaze (firing.stet).
- Every pot in the stack gets one result. Unless it has fused, that follows from its glaze and the
  heat of its own middle square, and from nothing else (firing.stet).
- A square is cooler than in the empty kiln exactly when there's a crowded shelf or floor under it,
  and is never hotter (heat.stet). How crowded a shelf is, and how many degrees a square gets, are
  only tested.
- A cone is flat exactly when it has had its heat, more heat never leaves it straighter, and the
  number of flat cones in a pack gives its zone (cones.stet).
- Spoiled pots earn nothing, and three stars mean that none was spoiled (score.stet). What a pot is
  worth, and the other stars, are only tested.

The rest is only tested: which bowls can nest, where posts are put, that a move carries its pots and
loses none, where a dropped piece lands, saving, undo, and all that the page draws and says. The
page tests use a mouse, a finger and the keys, and compare the figures and marks with answers that
were worked out by hand. Each job's example is tested to earn three stars. The examples came from a
search, so they may not be the best possible, and it isn't proved that no stack holds a whole rack.

## The code

- site/src/rules has the rules, with no state or views. jobs.stet has the eight firings.
- site/src/art has the drawings.
- In site/src, the state is in studio.stet (what's saved), hand.stet (what's held), pointer.stet
  (gestures), commands.stet (keys) and burn.stet (a firing). The rest are views and their words.

The page uses Stet's look, icons, dialog, tooltips, shortcuts and undo. It leaves extra/sortable,
which puts rows in order, since pieces here go to places in a picture. It leaves toasts, since a
refusal has to change as a piece is dragged, and so goes in the inspector.
