// The square whose heat is being read, which a pointer or the arrow keys choose.
import ./art/gauges { Pyrometer }
import ./art/scale { at_square }
import ./hand
import ./rules/aiming { Direction }
import ./rules/heat { heat_at }
import ./rules/parts { Square }
import ./studio

var chosen: Square? = none

// While a pot is being aimed, the plate shows the heat that it would get.
live square = if hand.aimed is some(piece) and piece.is_pot() { piece.middle() } else { @chosen }

live middle = Square { column: studio.stack.kiln.width / 2, row: studio.stack.kiln.height / 2 }

pub fn choose(under: Square?) { @chosen = under }

// The arrows would move a selected piece too.
fn take_keys() {
  if hand.held is none { hand.clear() }
  @chosen = @middle
}

fn step(direction: Direction) {
  from = @chosen else @middle
  to = Square { column: from.column + direction.across, row: from.row + direction.upward }
  if studio.stack.kiln.has_square(to) { @chosen = to }
}

// The plate over the door. While it has the focus, a mark shows the square that it's reading.
pub view Probe() {
  <g
    class="probe"
    role="group"
    tabindex="0"
    aria-label="Read a square's heat with the arrow keys"
    on.focus={take_keys()}
    on.blur={choose(none)}
    on.keydown.left.prevent={step(:left)}
    on.keydown.right.prevent={step(:right)}
    on.keydown.up.prevent={step(:up)}
    on.keydown.down.prevent={step(:down)}
  >
    <Pyrometer kiln={hand.shown.kiln} heat={@square.map(probed => heat_at(hand.shown, probed))}/>
    if @square is some(probed) {
      <rect class="probed" transform={at_square(probed)} x="-5" y="-5" width="10" height="10"/>
    }
  </g>
}
