// The sentences in which the page explains its rules.
import ./rules/firing { Fired, bare_heat, outcome_at, sticks_to, walls_touched }
import ./rules/heat { covered_percent, heat_at, held_back_by, held_back_from, roomy_percent }
import ./rules/parts { Part }
import ./rules/posts { blocks_for }
import ./rules/score { Score }
import ./rules/stack { Fault, Stack }
import ./rules/zones { Cone, zone_span }

// A hyphen is too easily missed for a minus sign.
pub fn figure(number: Int) -> Text { "{number}".replace("-", "−") }

// Such as "Ines's cobalt mug", "a shelf" or "a post".
pub fn name_of(part: Part) -> Text {
  match part.kind {
    :pot(pot) => pot.full_name()
    :shelf(_) => "a shelf"
    :post(_) => "a post"
  }
}

// Such as "Ines's cobalt mug" or "Shelf, 8 wide".
pub fn title_of(piece: Part) -> Text {
  if piece.is_shelf() { "Shelf, {piece.width()} wide" } else { name_of(piece) }
}

// Why the piece with this id can't go where it was aimed.
pub fn refusal(fault: Fault, id: Int) -> Text {
  match fault {
    :outside(part) if part.id == id => "It's too tall to stand there."
    :outside(part) => "That would push {name_of(part)} through the roof."
    :unsupported(part) if part.is_shelf() => "A shelf needs room for a post under each end."
    :unsupported(_) => "It needs a shelf under the whole of it."
    :collision(a, b) => if b.id == id { collision(b, a, id) } else { collision(a, b, id) }
    :repeated(_) | :stray(_) => panic("a move keeps the ids apart, and cuts its own posts")
  }
}

fn collision(moved: Part, other: Part, id: Int) -> Text {
  // The pot may have been carried there, or the post may have lost the shelf that it stood on.
  if moved.id != id and other.is_post() {
    return "That would put {name_of(moved)} in the way of another shelf's post."
  }

  if moved.id != id {
    return "That would push {name_of(other)} into {name_of(moved)}."
  }

  if moved.is_post() { return "Its post would run into {name_of(other)}." }
  if moved.is_bowl() and other.is_bowl() {
    return "A bowl nests only in one that's at least as wide, and with room above it."
  }

  "It would run into {name_of(other)}."
}

// The heat that a glaze of this cone needs, such as "1220–1279°".
pub fn range_of(cone: Cone) -> Text { "{cone.heat}–{cone.heat + zone_span - 1}°" }

pub fn need_of(pot: Part) -> Text {
  cone = pot.glaze()?.cone else return "needs {bare_heat}° or more"
  "needs {range_of(cone)} (cone {cone.number})"
}

pub fn heat_report(stack: Stack, pot: Part) -> Text {
  heat = heat_at(stack, pot.middle())
  held_back = held_back_from(stack, pot.middle())
  crowding = if held_back > 0 { " Crowding holds back {held_back}°." } else { "" }
  "The heat here is {heat}°, which is {verdict(pot, heat)}.{crowding}"
}

// Such as "12° too cool".
pub fn verdict(pot: Part, heat: Int) -> Text {
  least = pot.glaze()?.cone.heat else bare_heat
  match outcome_at(pot.glaze(), heat) {
    :underdone => "{least - heat}° too cool"
    :overfired => "{heat - (least + zone_span - 1)}° too hot"
    else => "right for it"
  }
}

// Such as "a post and the wall", or none if the pot is clear of everything.
pub fn stuck_to(stack: Stack, pot: Part) -> Text? {
  names = stack.parts.filter(other => sticks_to(pot, other)).map(name_of)
    + walls_touched(stack.kiln, pot).map(wall => Text(wall.label))
  listed(names)
}

// Such as "Bo, Noor and Wren", or none if there are no names.
pub fn listed(names: [Text]) -> Text? {
  last = try names.last()
  if names.size == 1 { last } else { "{names[..names.size - 1].join(", ")} and {last}" }
}

// Adds up the heights under the shelf's left end, and under its right if those differ.
pub fn height_report(stack: Stack, shelf: Part) -> Text {
  sums = stack.parts.filter(part => part.is_post() and part.id == shelf.id).map(height_sum)
  if sums[0] == sums[1] { return "Its top is at {shelf.top()}: {sums[0]}." }
  "Its top is at {shelf.top()}. Left: {sums[0]}. Right: {sums[1]}."
}

fn height_sum(post: Part) -> Text {
  base = if post.bottom > 0 { "{post.bottom} below + " } else { "" }
  "{base}{blocks_for(post.height()).map(block => "{block}").join(" + ")} of post + 1 of shelf"
}

pub fn crowding_report(stack: Stack, shelf: Part) -> Text {
  covered = "Pots cover {covered_percent(stack, shelf)}% of it"
  degrees = held_back_by(stack, shelf)
  if degrees == 0 {
    return "{covered}. Past {roomy_percent}%, it would hold back heat."
  }

  "{covered}, so it holds back {degrees}° from everything above."
}

pub fn summary(score: Score, pots: Int, goals: [Int]) -> Text {
  count = if score.spoiled == 0 {
    "Every pot came out well."
  } else {
    "{pots - score.spoiled} of {pots} came out well."
  }

  goal = goals.get(score.stars) else return "{count} The studio couldn't ask for more."
  if score.points >= goal {
    return "{count} The third star needs a firing with nothing spoiled."
  }

  "{count} The next star takes {goal} points."
}

// Why a pot came out as it did.
pub fn explanation(stack: Stack, fired: Fired) -> Text {
  match fired.outcome {
    :glossy => "Glossy. The glaze melted smooth."
    :sound => "Sound. The bare clay rings when it's tapped."
    :underdone => "Underdone. It's still dry and chalky."
    :overfired => "Overfired. The glaze blistered and ran."
    :fused =>
      "Fused to {stuck_to(stack, fired.pot) else panic("a fused pot is stuck to something")}."
  }
}
