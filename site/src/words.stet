// The sentences in which the page explains its rules.
import ./rules/parts { Part }
import ./rules/stack { Fault }
import ./rules/zones { Cone, zone_span }

// Such as "Ines's cobalt mug", "a shelf" or "a post".
pub fn name_of(part: Part) -> Text {
  match part.kind {
    :pot(pot) => pot.full_name()
    :shelf(_) => "a shelf"
    :post(_) => "a post"
  }
}

// Such as "Ines's cobalt mug" or "Shelf, 8 wide".
pub fn title_of(piece: Part) -> Text {
  if piece.is_shelf() { "Shelf, {piece.width()} wide" } else { name_of(piece) }
}

// Why the piece with this id can't go where it was aimed.
pub fn refusal(fault: Fault, id: Int) -> Text {
  match fault {
    :outside(part) if part.id == id => "It's too tall to stand there."
    :outside(part) => "That would push {name_of(part)} through the roof."
    :unsupported(part) if part.is_shelf() => "A shelf needs room for a post under each end."
    :unsupported(_) => "It needs a shelf under the whole of it."
    :collision(a, b) => if b.id == id { collision(b, a, id) } else { collision(a, b, id) }
  }
}

fn collision(moved: Part, other: Part, id: Int) -> Text {
  if moved.id != id {
    return "That would push {name_of(other)} into {name_of(moved)}."
  }

  if moved.is_post() { return "Its post would run into {name_of(other)}." }
  if moved.is_bowl() and other.is_bowl() {
    return "A bowl nests only in one that's at least as wide, and with room above it."
  }

  "It would run into {name_of(other)}."
}

// The heat that a glaze of this cone needs, such as "1220–1279°".
pub fn range_of(cone: Cone) -> Text { "{cone.heat}–{cone.heat + zone_span - 1}°" }
