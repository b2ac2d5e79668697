// The kiln while it's firing, and once it has been opened.
import page { Rect }
import ./art/cone_pack { Niches }
import ./art/contacts { Bridges, Welds }
import ./art/gauges { Badge, Pyrometer }
import ./art/masonry { Masonry, picture_size, view_box }
import ./art/pieces { PartArt }
import ./art/result_places { results_of }
import ./art/scale { at_base, x_of, y_of }
import ./art/sizes { Lettering, scale_of, tag }
import ./burn { Firing }
import ./chamber { square_under }
import ./rules/cones { packs }
import ./rules/firing { Fired, Outcome }
import ./rules/kilns { Kiln }
import ./rules/stack { Stack }

pub view FiredKiln(firing: Firing) {
  live kiln = firing.stack.kiln
  live final_packs = packs(firing.stack)
  live hottest = @final_packs.map(pack => pack.heat).max() else @kiln.peak

  var box: Rect? = none
  live lettering = @box.map(measured => lettering_for(measured, @kiln)) else Lettering.roomy

  task measure { await page.watch_rect("#kiln", measured => @box = measured) }

  // The browser would give a fingertip's click to any pot that's near it.
  fn inspect_under(event: PointerEvent) {
    part = firing.stack.part_at(square_under(event, @kiln) else return) else return
    burn.inspect(firing.results.first_where(fired => fired.pot == part) else return)
  }

  <svg
    id="kiln"
    viewBox={view_box(@kiln)}
    style.--wide={picture_size(@kiln).0}
    style.--tall={picture_size(@kiln).1}
    role="group"
    aria-label={@kiln.label}
    class.is-heating={burn.is_heating}
    on.pointerup={if event.button == 0 { inspect_under(event) }}
  >
    <Masonry kiln={@kiln}/>
    <rect
      class="blaze"
      y={y_of(@kiln.height)}
      width={x_of(@kiln.width)}
      height={-y_of(@kiln.height)}
    />
    <Load firing={firing}/>
    // The cones stand at the back, but there the pots would hide them.
    <Niches packs={@final_packs.map(burn.pack_so_far)} percent={@lettering.pack_percent}/>
    if burn.is_open { <Results stack={firing.stack} lettering={@lettering}/> }
    <Pyrometer
      kiln={@kiln}
      heat={if burn.is_heating { burn.heat_so_far(@hottest) } else { burn.inspected?.heat }}
    />
  </svg>
}

view Load(firing: Firing) {
  <g class="load">
    for i, part in firing.stack.parts.filter(part => not part.is_pot()) key i {
      <g transform={at_base(part)}><PartArt part={part}/></g>
    }
    if burn.is_open { <Bridges stack={firing.stack}/> }
    for fired in firing.results.sorted_by(fired => -fired.pot.bottom) key fired.pot.id {
      <FiredPot fired={fired}/>
    }
    if burn.is_open { <Welds stack={firing.stack}/> }
  </g>
}

view Results(stack: Stack, lettering: Lettering) {
  for (fired, place) in results_of(stack, lettering) key fired.pot.id {
    <g class="result" transform="translate({place.x} {place.y})">
      if place.is_word {
        <Tag outcome={fired.outcome}/>
      } else {
        <Badge fired={fired} transform="scale({scale_of(lettering.mark_percent)})"/>
      }
    </g>
  }
}

view Tag(outcome: Outcome) {
  <g class="tag" data-outcome={outcome.name}>
    <rect
      x={-tag.width / 2.0}
      y={-tag.height / 2.0}
      width={tag.width}
      height={tag.height}
      rx={tag.height / 2.0}
      stroke-width={tag.stroke}
    />
    <text>{outcome.name}</text>
  </g>
}

// Words would be too small to read in a box that's as narrow as a phone's, or in a low one.
fn lettering_for(box: Rect, kiln: Kiln) -> Lettering {
  (wide, tall) = picture_size(kiln)
  pixels_a_point = min(box.width / F64(wide), box.height / F64(tall))
  if box.width <= 480.0 or pixels_a_point < 1.5 { return :tight }
  if pixels_a_point < 2.1 { :snug } else { :roomy }
}

// The report has a button for each pot, so these needn't take the keyboard's focus.
view FiredPot(fired: Fired) {
  <g
    class="fired"
    class.is-inspected={burn.inspected?.pot.id == fired.pot.id}
    transform={at_base(fired.pot)}
  >
    <PartArt part={fired.pot} outcome={if burn.is_open { fired.outcome } else { none }}/>
  </g>
}
