// The kiln while it's firing, and once it has been opened.
import ./art/cone_pack { Niches }
import ./art/contacts { Bridges, Welds }
import ./art/gauges { Badge, Pyrometer }
import ./art/masonry { Masonry, picture_size, view_box }
import ./art/pieces { PartArt }
import ./art/scale { at_base, unit, x_of, y_of }
import ./burn { Firing }
import ./rules/cones { Pack, packs }
import ./rules/firing { Fired }
import ./rules/parts { Part }
import ./rules/stack { Stack }

// How far the middle of a pot's result has to be from that of a pack, to be clear of it.
const tick_clearance = 18
const tag_clearance = 25

pub view FiredKiln(firing: Firing) {
  live kiln = firing.stack.kiln
  live final_packs = packs(firing.stack)
  live hottest = @final_packs.map(pack => pack.heat).max() else @kiln.peak

  <svg
    id="kiln"
    viewBox={view_box(@kiln)}
    style.--wide={picture_size(@kiln).0}
    style.--tall={picture_size(@kiln).1}
    role="group"
    aria-label={@kiln.label}
    class.is-heating={burn.is_heating}
  >
    <Masonry kiln={@kiln}/>
    <rect
      class="blaze"
      y={y_of(@kiln.height)}
      width={x_of(@kiln.width)}
      height={-y_of(@kiln.height)}
    />
    <Load firing={firing}/>
    if burn.is_open {
      for fired in firing.results key fired.pot.id {
        <Result fired={fired} place={place_for_result(fired, firing.stack, @final_packs)}/>
      }
    }
    // The cones stand at the back, but there the pots would hide them.
    <Niches packs={@final_packs.map(burn.pack_so_far)}/>
    <Pyrometer
      kiln={@kiln}
      heat={if burn.is_heating { burn.heat_so_far(@hottest) } else { burn.inspected?.heat }}
    />
  </svg>
}

view Load(firing: Firing) {
  <g class="load">
    for i, part in firing.stack.parts.filter(part => not part.is_pot()) key i {
      <g transform={at_base(part)}><PartArt part={part}/></g>
    }
    if burn.is_open { <Bridges stack={firing.stack}/> }
    for fired in firing.results.sorted_by(fired => -fired.pot.bottom) key fired.pot.id {
      <FiredPot fired={fired}/>
    }
    if burn.is_open { <Welds stack={firing.stack}/> }
  </g>
}

// Whether a point of the picture is inside the pot's squares, and clear of any part that could hide
// it. The lower of two is drawn in front.
spec fn shows_at(stack: Stack, pot: Part, x: Int, y: Int) -> Bool {
  10 * pot.left < x < 10 * pot.right()
    and 10 * pot.bottom < -y < 10 * pot.top()
    and every other in stack.parts {
      other == pot
        or other.bottom > pot.bottom
        or not (10 * other.left <= x <= 10 * other.right() and -y <= 10 * other.top())
    }
}

// The middle of the pot's top row, unless a pack of cones is there. Then it's a row lower, or to
// one side for a nested bowl, which shows only that row.
fn place_for_result(fired: Fired, stack: Stack, shown: [Pack]) -> (Int, Int) {
  require stack.parts.has(fired.pot) and fired.pot.is_pot()
  claim shows_at(stack, fired.pot, result.0, result.1)

  pot = fired.pot
  (x, y) = (x_of(pot.left + pot.right()) / 2, y_of(pot.top()) + unit / 2)
  clearance = if fired.outcome.is_good { tick_clearance } else { tag_clearance }
  for pack in shown {
    pack_x = x_of(pack.square.column) + unit / 2
    if pack.square.row != pot.top() - 1 or (x - pack_x).abs() >= clearance { continue }
    if not stack.parts.any(outer => pot.nests_in(outer)) { return (x, y + unit) }
    return (if x < pack_x { pack_x - clearance } else { pack_x + clearance }, y)
  }

  (x, y)
}

// A spoiled pot has a word for what went wrong, in place of its badge, if there's room to read it.
view Result(fired: Fired, place: (Int, Int)) {
  <g class="result" transform="translate({place.0} {place.1})">
    <Badge fired={fired}/>
    if not fired.outcome.is_good {
      <g class="tag">
        <rect x="-11.5" y="-2.8" width="23" height="5.6" rx="2.8"/>
        <text>{fired.outcome.name}</text>
      </g>
    }
  </g>
}

// The report has a button for each pot, so these needn't take the keyboard's focus.
view FiredPot(fired: Fired) {
  <g
    class="fired"
    role="presentation"
    class.is-inspected={burn.inspected?.pot.id == fired.pot.id}
    transform={at_base(fired.pot)}
    on.click={burn.inspect(fired)}
  >
    <PartArt part={fired.pot} outcome={if burn.is_open { fired.outcome } else { none }}/>
  </g>
}
