// Turns a rough gesture into an exact place for a piece.
import ./moves { fits, staying, surface_below }
import ./parts { Part }
import ./stack { Stack }

// Where a piece comes to rest if it's let go with its left edge and its pointer here. A pot drops
// to the surface below, or into a bowl, and anything slides a little to find room. If there's no
// room, the answer is the place that was meant, which doesn't fit.
pub fn landing(stack: Stack, piece: Part, left: Int, row: Int) -> Part {
  claim is_same_piece(result, piece)

  meant = if piece.is_shelf() {
    hung(stack, piece, left, row)
  } else {
    dropped(stack, piece, left, row)
  }

  choices = nests_under(stack, meant)
    + [0, -1, 1, -2, 2].map(slide => meant.at(meant.left + slide, meant.bottom))
  choices.first_where(choice => fits(stack, choice)) else meant
}

fn hung(stack: Stack, shelf: Part, left: Int, row: Int) -> Part {
  shelf.at(within_walls(stack, shelf, left), row.clamp(1, stack.kiln.height - 1))
}

// Pointing at a shelf counts as pointing just above it.
fn dropped(stack: Stack, pot: Part, left: Int, row: Int) -> Part {
  inside = pot.at(within_walls(stack, pot, left), 0)
  inside.at(inside.left, surface_below(stack.parts, inside.middle().column, row + 1))
}

fn within_walls(stack: Stack, piece: Part, left: Int) -> Int {
  max(0, min(left, stack.kiln.width - piece.width()))
}

fn nests_under(stack: Stack, bowl: Part) -> List<Part> {
  nests_for(stack, bowl).filter(nested => {
    nested.spans(bowl.middle().column) and level_of(stack, nested) == bowl.bottom
  })
}

// The places that a piece would have in each bowl that's wide enough for it.
fn nests_for(stack: Stack, piece: Part) -> List<Part> {
  claim every place in result { is_same_piece(place, piece) }

  staying(stack, piece.id).filter_map(outer => {
    nested = piece.at(outer.left + (outer.width() - piece.width()) / 2, outer.bottom + 1)
    if nested.nests_in(outer) { nested } else { none }
  })
}

// A nested bowl is at the level of the surface that its nest stands on.
fn level_of(stack: Stack, piece: Part) -> Int {
  if piece.is_shelf() { piece.bottom } else { surface_below(stack.parts, piece.left, piece.bottom) }
}

pub table Direction | across: Int | upward: Int {
  left              | -1          | 0
  up                | 0           | 1
  down              | 0           | -1
  right             | 1           | 0
}

// The nearest place in that direction where the piece fits, jumping over whatever is in the way.
// Up and down stop at every level that has room, even to one side, so no place is out of reach.
pub fn step(stack: Stack, piece: Part, direction: Direction) -> Part? {
  claim if result is some(place) { is_same_piece(place, piece) and fits(stack, place) }

  level = level_of(stack, piece)
  ahead = places(stack, piece).filter(place => {
    (across, upward) = (place.left - piece.left, level_of(stack, place) - level)
    if direction.upward == 0 {
      upward == 0 and across * direction.across > 0
    } else {
      upward * direction.upward > 0
    }
  })

  ahead
    .sorted_by(place => ((level_of(stack, place) - level).abs(), (place.left - piece.left).abs()))
    .first_where(place => fits(stack, place))
}

// A shelf this high leaves a glazed mug its clearance.
const handy_shelf_height = 4

// Somewhere that a piece fits, for a player who picks it up without a pointer.
pub fn first_place(stack: Stack, piece: Part) -> Part? {
  claim if result is some(place) { is_same_piece(place, piece) and fits(stack, place) }

  best_height = if piece.is_shelf() { handy_shelf_height } else { 0 }
  places(stack, piece)
    .sorted_by(place => ((place.bottom - best_height).abs(), place.left))
    .first_where(place => fits(stack, place))
}

// Every place where the piece might fit.
fn places(stack: Stack, piece: Part) -> List<Part> {
  claim every place in result { is_same_piece(place, piece) }

  var found = nests_for(stack, piece)
  for bottom in 0..stack.kiln.height {
    for left in 0..=stack.kiln.width - piece.width() {
      if piece.is_shelf() or surface_below(stack.parts, left, bottom) == bottom {
        found.push(piece.at(left, bottom))
      }
    }
  }

  found
}

// Aiming changes only a piece's place, so one that came from the rack still does.
spec fn is_same_piece(a: Part, b: Part) -> Bool { a.id == b.id and a.kind == b.kind }
