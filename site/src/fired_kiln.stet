// The kiln while it's firing, and once it has been opened.
import ./art/cone_pack { Niches }
import ./art/contacts { Bridges, Welds }
import ./art/gauges { Pyrometer }
import ./art/masonry { Masonry, view_box }
import ./art/pieces { PartArt }
import ./art/scale { at_base, x_of, y_of }
import ./burn { Firing }
import ./rules/cones { packs }
import ./rules/firing { Fired }

pub view FiredKiln(firing: Firing) {
  live kiln = firing.stack.kiln
  live final_packs = packs(firing.stack)
  live hottest = @final_packs.map(pack => pack.heat).max() else @kiln.peak

  <svg
    id="kiln"
    viewBox={view_box(@kiln)}
    role="group"
    aria-label={@kiln.label}
    class.is-heating={burn.is_heating}
  >
    <Masonry kiln={@kiln}/>
    <rect
      class="blaze"
      y={y_of(@kiln.height)}
      width={x_of(@kiln.width)}
      height={-y_of(@kiln.height)}
    />
    <g class="niches"><Niches packs={@final_packs.map(burn.pack_so_far)}/></g>
    <Load firing={firing}/>
    <Pyrometer
      kiln={@kiln}
      heat={if burn.is_heating { burn.heat_so_far(@hottest) } else { burn.inspected?.heat }}
    />
  </svg>
}

view Load(firing: Firing) {
  <g class="load">
    for i, part in firing.stack.parts.filter(part => not part.is_pot()) key i {
      <g transform={at_base(part)}><PartArt part={part}/></g>
    }
    if burn.is_open { <Bridges stack={firing.stack}/> }
    for fired in firing.results.sorted_by(fired => -fired.pot.bottom) key fired.pot.id {
      <FiredPot fired={fired}/>
    }
    if burn.is_open {
      <Welds stack={firing.stack}/>
      for fired in firing.results.filter(fired => not fired.outcome.is_good) key fired.pot.id {
        <Tag fired={fired}/>
      }
    }
  </g>
}

view Tag(fired: Fired) {
  <g class="tag" transform="{at_base(fired.pot)} translate(0 {y_of(fired.pot.height()) + 4})">
    <rect x="-11.5" y="-2.8" width="23" height="5.6" rx="2.8"/>
    <text>{fired.outcome.name}</text>
  </g>
}

// The report has a button for each pot, so these needn't take the keyboard's focus.
view FiredPot(fired: Fired) {
  <g
    class="fired"
    role="presentation"
    class.is-inspected={burn.inspected?.pot.id == fired.pot.id}
    transform={at_base(fired.pot)}
    on.click={burn.inspect(fired)}
  >
    <PartArt part={fired.pot} outcome={if burn.is_open { fired.outcome } else { none }}/>
  </g>
}
