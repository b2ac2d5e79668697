// What the kiln's picture says about heat and its effects, besides its map.
import ../rules/firing { Fired, Outcome, fire }
import ../rules/heat { held_back_by, surfaces }
import ../rules/kilns { Kiln }
import ../rules/stack { Stack }
import ../rules/zones { zone_of }
import ./scale { at_square, x_of, y_of }
import ./sizes { good_badge, spoiled_badge }

// How each pot would come out. A pot hides the square that decides its heat, so its badge stands
// on that square, and has the color of its zone.
pub view HeatBadges(stack: Stack) {
  for fired in fire(stack) key fired.pot.id {
    <Badge fired={fired} class="forecast" transform={at_square(fired.pot.middle())}/>
  }
}

pub view Badge(fired: Fired, ...g) {
  live disc = if fired.outcome.is_good { good_badge } else { spoiled_badge }

  <g
    class="heat-badge"
    class.is-spoiled={not fired.outcome.is_good}
    data-zone={zone_of(fired.heat).name}
    data-outcome={fired.outcome.name}
    ...
  >
    <circle r={@disc.width / 2.0} stroke-width={@disc.stroke}/>
    <path d={symbol_for(fired.outcome)}/>
  </g>
}

// A tick, a snowflake, a flame or a cross.
table symbol_for(outcome: Outcome) -> Str {
  :glossy or :sound => "M-1.6 0l1.1 1.3 2.1-2.5"
  :underdone        => "M0-2.7v5.4M-2.3-1.35l4.6 2.7M-2.3 1.35l4.6-2.7"
  :overfired        => "M.2-3C.6-1.5 2-.8 2 .7a2 2 0 0 1-4 0Q-2-.4-1.3-1q.1.9.6.9Q-1-2 .2-3Z"
  :fused            => "M-1.7-1.7l3.4 3.4M-1.7 1.7l3.4-3.4"
}

pub view CrowdingLabels(stack: Stack) {
  for shelf in surfaces(stack) key shelf.id {
    degrees = held_back_by(stack, shelf)
    if degrees == 0 { continue }

    // The floor's label is off to one side, clear of the fires.
    is_floor = shelf.top() == 0
    x = if is_floor { x_of(shelf.width()) * 3 / 4 } else { x_of(shelf.left + shelf.right()) / 2 }
    <g
      class="crowding"
      transform="translate({x} {y_of(shelf.top()) + if is_floor { 8 } else { 6 }})"
    >
      <rect x="-18" y="-3.2" width="36" height="6.4" rx="3.2"/>
      <text>"crowded −{degrees}°"</text>
    </g>
  }
}

// The plate over the kiln's door, which shows the kiln's name when there's no heat to read.
pub view Pyrometer(kiln: Kiln, heat: Int?) {
  <g class="pyrometer" transform="translate({x_of(kiln.width) / 2} {y_of(kiln.height) - 15})">
    <rect x="-32" y="-7" width="64" height="14" rx="2.5"/>
    if heat is some(degrees) {
      <text class="reading" data-zone={zone_of(degrees).name}>
        "{degrees}° {zone_of(degrees).name}"
      </text>
    } else {
      <text>{kiln.label}</text>
    }
  </g>
}
