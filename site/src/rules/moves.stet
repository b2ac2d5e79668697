// Putting pieces into a stack and taking them out. These functions only propose a list of parts,
// and `Stack.of` decides whether it can stand.
import ./kilns { Kiln }
import ./parts { Part, Position }
import ./pots { Length }
import ./stack { Stack }

// The stack that has just these pots and shelves, with posts cut to fit under each shelf.
pub fn arrange(kiln: Kiln, pieces: [Part]) -> Stack {
  claim if succeeds {
    result.kiln == kiln and result.parts[..pieces.size] == pieces
  }

  claim if succeeds {
    every part in result.parts[pieces.size..] { part.is_post() }
  }

  var parts: List<Part> = pieces
  for shelf in pieces {
    if not shelf.is_shelf() or not kiln.contains(shelf) { continue }
    for column in [shelf.left, shelf.right() - 1] {
      bottom = surface_below(pieces, column, shelf.bottom)
      height = Length.of(shelf.bottom - bottom) else continue
      parts.push(Part { id: shelf.id, kind: :post(height), left: column, bottom })
    }
  }

  Stack.of(kiln, parts)
}

// The height of the floor or the highest shelf in a column that's no higher than `limit`.
pub fn surface_below(parts: [Part], column: Int, limit: Int) -> Int {
  var highest = 0
  for part in parts {
    if part.is_shelf() and part.spans(column) and part.top() <= limit {
      highest = max(highest, part.top())
    }
  }

  highest
}

// The stack with this piece where it says that it is. If it was in the stack already, it's moved,
// and the pots that it carries go with it.
pub fn put(stack: Stack, piece: Part) -> Stack {
  claim if succeeds { result.parts.has(piece) }

  arrange(stack.kiln, staying(stack, piece.id) + [piece] + riders(stack, piece))
}

pub fn fits(stack: Stack, piece: Part) -> Bool {
  _ = put(stack, piece) catch _ { return false }
  true
}

// The stack without this piece, or anything that rests on it.
pub fn remove(stack: Stack, id: Int) -> Stack {
  piece = stack.piece(id) else return stack
  leaving = piece_and_load(piece, stack.parts)
  arrange(stack.kiln, stack.pieces().filter(other => not leaving.has(other))) catch _ {
    panic("taking a piece and its load away left the rest unable to stand")
  }
}

// The pieces that stay where they are when this one is moved.
pub fn staying(stack: Stack, id: Int) -> List<Part> {
  piece = stack.piece(id) else return stack.pieces()
  moving = piece_and_load(piece, stack.pots())
  stack.pieces().filter(other => not moving.has(other))
}

// The pots that a piece carries, at the places that they have once it has been moved.
pub fn riders(stack: Stack, moved: Part) -> List<Part> {
  before = stack.piece(moved.id) else return []
  (across, upward) = (moved.left - before.left, moved.bottom - before.bottom)
  piece_and_load(before, stack.pots())[1..]
    .map(pot => pot.at(pot.left + across, pot.bottom + upward))
}

// The piece, and then those of the parts that rest on it, directly or not.
fn piece_and_load(piece: Part, parts: [Part]) -> List<Part> {
  var found: List<Part> = [piece]
  for part in parts.sorted_by(part => part.bottom) {
    if found.any(base => rests_on(part, base)) { found.push(part) }
  }

  found
}

fn rests_on(part: Part, base: Part) -> Bool {
  if part.is_shelf() { return base.is_post() and base.id == part.id }
  part.stands_on(base) or part.nests_in(base)
}
