// The places where glaze touches something: a warning before the firing, and a weld after it.
import ../rules/firing { Wall, sticks_to, walls_touched }
import ../rules/parts { Part }
import ../rules/pots { Glaze }
import ../rules/stack { Stack }
import ./scale { x_of, y_of }

// The edge or the area, in units, that a pot shares with whatever it's stuck to.
data Contact { pot: Part, glaze: Glaze?, left: Int, right: Int, bottom: Int, top: Int }

fn contacts_in(stack: Stack) -> List<Contact> {
  stack.pots().flat_map(pot => {
    stack.parts.filter(other => sticks_to(pot, other)).map(other => between(pot, other))
      + walls_touched(stack.kiln, pot).map(wall => along(pot, wall))
  })
}

fn between(pot: Part, other: Part) -> Contact {
  Contact {
    pot,
    glaze: if pot.is_glazed() { pot.glaze() } else { other.glaze() },
    left: max(pot.left, other.left),
    right: min(pot.right(), other.right()),
    bottom: max(pot.bottom, other.bottom),
    top: min(pot.top(), other.top()),
  }
}

fn along(pot: Part, wall: Wall) -> Contact {
  whole = between(pot, pot)
  match wall {
    :left => Contact { ..whole, right: pot.left }
    :right => Contact { ..whole, left: pot.right() }
    :roof => Contact { ..whole, bottom: pot.top() }
  }
}

fn Contact.x(self) -> Int { x_of(@left + @right) / 2 }
fn Contact.y(self) -> Int { y_of(@bottom + @top) / 2 }

pub view Warnings(stack: Stack) {
  for i, contact in contacts_in(stack) key i {
    <g class="warning-mark">
      if contact.left == contact.right or contact.bottom == contact.top {
        <path
          class="edge"
          d="M{x_of(contact.left)} {y_of(contact.bottom)}L{x_of(contact.right)} {y_of(contact.top)}"
        />
      }
      <circle cx={contact.x()} cy={contact.y()} r="3.2"/>
      <path class="bang" d="M{contact.x()} {contact.y()}m0-1.7v1.8m0 1.6v0"/>
    </g>
  }
}

// A pot's outline may curve away from the edge of its squares, so the glaze bridges from its
// middle. Draw these behind the pots, and the welds in front.
pub view Bridges(stack: Stack) {
  for i, contact in contacts_in(stack) key i {
    middle = x_of(contact.pot.left + contact.pot.right()) / 2
    height = contact.y().clamp(y_of(contact.pot.top()) + 3, y_of(contact.pot.bottom) - 3)
    <path
      class="bridge"
      data-glaze={contact.glaze?.name}
      d="M{middle} {height}L{contact.x()} {contact.y()}"
    />
  }
}

pub view Welds(stack: Stack) {
  for i, contact in contacts_in(stack) key i {
    <g
      class="weld"
      data-glaze={contact.glaze?.name}
      transform="translate({contact.x()} {contact.y()})"
    >
      <path d="M-4-1a4 4 0 0 1 8 0C4 2 1 2 1 5.5a1.7 1.7 0 1 1-2 0C-1 2-4 2-4-1Z"/>
      <path class="shine" d="M-2.3-1.5q.3-1.6 2-1.8"/>
    </g>
  }
}
