// What becomes of each pot when the kiln is fired.
import ./heat { heat_at }
import ./kilns { Kiln }
import ./parts { Part, gap, touch }
import ./pots { Glaze }
import ./stack { Stack }
import ./zones { zone_span }

// The units of clear space that glaze needs all round it.
pub const clearance = 1

// Bare clay needs this much heat, and can't have too much.
pub const bare_heat = 1130

pub table Outcome | label: Str  | is_good: Bool {
  glossy          | "Glossy"    | true
  sound           | "Sound"     | true
  underdone       | "Underdone" | false
  overfired       | "Overfired" | false
  fused           | "Fused"     | false
}

pub data Fired { pot: Part, heat: Int, outcome: Outcome }

pub fn fire(stack: Stack) -> List<Fired> {
  claim never panics

  // Every pot comes out once, and has had the heat of its own middle square.
  claim result.map(fired => fired.pot) == stack.pots()
  claim every fired in result { fired.heat == heat_at(stack, fired.pot.middle()) }

  // Two pots that touch both fuse if either is glazed.
  claim every fired in result {
    every other in stack.parts {
      if other.is_pot() and other != fired.pot and touch(fired.pot, other) {
        if fired.pot.is_glazed() or other.is_glazed() { fired.outcome == :fused }
      }
    }
  }

  // Glaze comes through unstuck if it has its clearance, and only then.
  claim every fired in result {
    if fired.pot.is_glazed() { (fired.outcome != :fused) == has_clearance(stack, fired.pot) }
  }

  // Bare pots can be packed and nested freely, as long as they keep off glaze.
  claim every fired in result {
    if fired.outcome == :fused and not fired.pot.is_glazed() {
      any other in stack.parts { other.is_glazed() and touch(fired.pot, other) }
    }
  }

  // Nothing but that heat decides a pot that hasn't fused.
  claim every fired in result {
    fired.outcome == :fused or fired.outcome == outcome_at(fired.pot.glaze(), fired.heat)
  }

  stack.pots().map(pot => fire_pot(stack, pot))
}

// Whether there's a unit of space between a pot and the walls, the roof and every other part,
// leaving out only the shelves that are level with its foot.
pub spec fn has_clearance(stack: Stack, pot: Part) -> Bool {
  1 <= pot.left
    and pot.right() + 1 <= stack.kiln.width
    and pot.top() + 1 <= stack.kiln.height
    and every other in stack.parts {
      other == pot
        or (other.is_shelf() and other.top() == pot.bottom)
        or other.right() + 1 <= pot.left
        or pot.right() + 1 <= other.left
        or other.top() + 1 <= pot.bottom
        or pot.top() + 1 <= other.bottom
    }
}

pub fn fire_pot(stack: Stack, pot: Part) -> Fired {
  heat = heat_at(stack, pot.middle())
  is_stuck =
    stack.parts.any(other => sticks_to(pot, other)) or not walls_touched(stack.kiln, pot).is_empty()
  Fired { pot, heat, outcome: if is_stuck { :fused } else { outcome_at(pot.glaze(), heat) } }
}

// What this much heat does to a pot that nothing is stuck to.
pub fn outcome_at(glaze: Glaze?, heat: Int) -> Outcome {
  claim (result == :glossy) == (glaze is some(it) and it.cone.heat <= heat < it.cone.heat + 60)
  claim (result == :overfired) == (glaze is some(it) and heat >= it.cone.heat + 60)
  claim (result == :sound) == (glaze is none and heat >= 1130)
  claim result != :fused

  cone = glaze?.cone else return if heat < bare_heat { :underdone } else { :sound }
  if heat < cone.heat { return :underdone }
  if heat < cone.heat + zone_span { :glossy } else { :overfired }
}

// A glazed pot's foot is wiped clean, so it doesn't stick to a shelf that it's level with.
pub fn sticks_to(pot: Part, other: Part) -> Bool {
  is_underfoot = other.is_shelf() and other.top() == pot.bottom
  (pot.is_glazed() or other.is_glazed())
    and gap(pot, other) < clearance
    and other != pot
    and not is_underfoot
}

pub table Wall | label: Str {
  left         | "the wall"
  right        | "the wall"
  roof         | "the roof"
}

// The walls that a pot's glaze would stick to.
pub fn walls_touched(kiln: Kiln, pot: Part) -> List<Wall> {
  var walls = List<Wall>()
  if not pot.is_glazed() { return walls }
  if pot.left < clearance { walls.push(:left) }
  if kiln.width - pot.right() < clearance { walls.push(:right) }
  if kiln.height - pot.top() < clearance { walls.push(:roof) }
  walls
}
