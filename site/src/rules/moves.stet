// Putting pieces into a stack and taking them out. These functions only propose a list of parts,
// and `Stack.of` decides whether it can stand.
import ./kilns { Damper, Kiln }
import ./parts { Part, Position }
import ./pots { Length }
import ./stack { Fault, Stack, can_stand, has_own_ids, posts_have_their_shelfs_id }

part proofs/moves

// The stack that has just these pots and shelves, with posts cut to fit under each shelf.
pub fn arrange(kiln: Kiln, pieces: [Part], damper: Damper) -> Stack {
  claim if succeeds {
    result.kiln == kiln and result.damper == damper and result.parts[..pieces.size] == pieces
  }

  claim if succeeds {
    every part in result.parts[pieces.size..] { part.is_post() }
  }

  claim if succeeds and pieces.all(piece => not piece.is_post()) { result.pieces() == pieces }

  claim never panics

  // Pieces are refused only if no choice of posts could make them stand.
  claim every stack: Stack {
    if stack.kiln == kiln and stand_alone_in(pieces, stack) { succeeds }
  }

  posts = posts_for(kiln, pieces)
  prove every stack: Stack {
    if stack.kiln == kiln and stand_alone_in(pieces, stack) { can_stand(kiln, pieces + posts) }
  } by {
    cut_posts_stand(stack, pieces, posts)
  }

  Stack.of(kiln, pieces + posts, damper)
}

// Whether these are some of a stack's pieces, each once, with all the pieces that hold them up.
pub spec fn stand_alone_in(pieces: [Part], stack: Stack) -> Bool {
  has_own_ids(pieces) and every piece in pieces {
    stack.parts.has(piece) and not piece.is_post() and every base in stack.parts {
      if bears(base, piece, stack) { pieces.has(base) }
    }
  }
}

// Whether one piece holds another up, directly or through a post.
pub spec fn bears(base: Part, piece: Part, stack: Stack) -> Bool {
  if piece.is_shelf() {
    any post in stack.parts {
      post.is_post() and post.id == piece.id and post.stands_on(base)
    }
  } else {
    piece.stands_on(base) or piece.nests_in(base)
  }
}

fn posts_for(kiln: Kiln, pieces: [Part]) -> List<Part> {
  claim never panics
  claim are_cut_for(kiln, pieces, pieces.size, result)

  var posts = List<Part>()
  for at, shelf in pieces {
    invariant are_cut_for(kiln, pieces, at, posts)

    if not shelf.is_shelf() or not kiln.contains(shelf) { continue }
    if post_under(pieces, shelf, shelf.left) is some(post) { posts.push(post) }
    if post_under(pieces, shelf, shelf.right() - 1) is some(post) { posts.push(post) }
  }

  posts
}

// It's none if there's no room for one.
fn post_under(pieces: [Part], shelf: Part, column: Position) -> Part? {
  claim never panics

  bottom = surface_below(pieces, column, shelf.bottom)
  height = try Length.of(shelf.bottom - bottom)
  Part { id: shelf.id, kind: :post(height), left: column, bottom }
}

// The height of the floor or the highest shelf in a column that's no higher than `limit`.
pub fn surface_below(parts: [Part], column: Int, limit: Int) -> Int {
  claim never panics
  claim result >= 0
  claim result == 0 or any part in parts {
    part.is_shelf() and part.spans(column) and part.top() == result and result <= limit
  }

  claim every part in parts {
    if part.is_shelf() and part.spans(column) and part.top() <= limit { part.top() <= result }
  }

  var highest = 0
  for part in parts {
    if part.is_shelf() and part.spans(column) and part.top() <= limit {
      highest = max(highest, part.top())
    }
  }

  highest
}

// The stack with this piece where it says that it is. If it was in the stack already, it's moved,
// and the pots that it carries go with it.
pub fn put(stack: Stack, piece: Part) -> Stack {
  require not piece.is_post()
  claim never panics
  claim if succeeds { result.parts.has(piece) and result.damper == stack.damper }
  claim if succeeds {
    result.kiln == stack.kiln and is_move(stack, piece, result.pieces())
  }

  // A move is refused only if no stack has its pieces in those places.
  claim every wanted: Stack {
    if wanted.kiln == stack.kiln and is_move(stack, piece, wanted.pieces()) { succeeds }
  }

  // From far outside, the riders' places wouldn't be Positions.
  if not stack.kiln.contains(piece) { fail Fault.outside(piece) }

  (still, carried) = (staying(stack, piece.id), riders(stack, piece))
  proof pieces_make_the_move(stack, piece, still, carried)
  pieces = still + [piece] + carried
  prove every wanted: Stack {
    if is_move(stack, piece, wanted.pieces()) { stand_alone_in(pieces, wanted) }
  } by {
    moves_agree(stack, piece, pieces, wanted)
  }

  arrange(stack.kiln, pieces, stack.damper)
}

// The piece is where it was put, each of the others is where it should end up, and there's nothing
// else. None can be there twice, since a stack's pieces have their own ids.
pub spec fn is_move(stack: Stack, piece: Part, pieces: [Part]) -> Bool {
  pieces.has(piece)
    and (every before in stack.pieces() {
      before.id == piece.id or any after in pieces { ends_up(stack, piece, before, after) }
    })
    and (every after in pieces {
      after == piece or any before in stack.pieces() {
        before.id != piece.id and ends_up(stack, piece, before, after)
      }
    })
}

// A pot that's carried goes as far as the piece does, and anything else stays where it was.
spec fn ends_up(stack: Stack, piece: Part, before: Part, after: Part) -> Bool {
  if stack.piece(piece.id) is some(origin) and is_carried(stack, origin, before) {
    after.id == before.id
      and after.kind == before.kind
      and after.left - before.left == piece.left - origin.left
      and after.bottom - before.bottom == piece.bottom - origin.bottom
  } else {
    after == before
  }
}

// A shelf takes its own pots along, but not the shelves above it, whose posts are cut again.
spec fn is_carried(stack: Stack, piece: Part, other: Part) -> Bool {
  other.is_pot() and weighs_on(other, piece, stack.pots())
}

pub fn fits(stack: Stack, piece: Part) -> Bool {
  require not piece.is_post()
  claim never panics
  claim result == (put(stack, piece) succeeds)

  _ = put(stack, piece) catch _ { return false }
  true
}

// The stack without this piece, or anything that rests on it.
pub fn remove(stack: Stack, id: Int) -> Stack {
  claim never panics
  claim result.kiln == stack.kiln and result.damper == stack.damper
  claim match stack.piece(id) {
    some(piece) => result.pieces()
      == stack.pieces().filter(other => other != piece and not weighs_on(other, piece, stack.parts))
    none => result == stack
  }

  // Whatever resting means, the piece goes, nothing new comes, and what's no higher than it stays.
  claim every piece in result.pieces() { piece.id != id and stack.parts.has(piece) }
  claim every other in stack.pieces() {
    if stack.piece(id) is some(piece) and other != piece and other.bottom <= piece.bottom {
      result.parts.has(other)
    }
  }

  piece = stack.piece(id) else return stack
  leaving = piece_and_load(piece, stack.parts)
  rest = stack.pieces().filter(other => not leaving.has(other))

  prove every other in stack.parts {
    leaving.has(other) == (other == piece or weighs_on(other, piece, stack.parts))
  }

  proof filter_same(
    stack.pieces(),
    other => not leaving.has(other),
    other => other != piece and not weighs_on(other, piece, stack.parts),
  )
  proof rest_stands_alone(stack, piece, rest)
  arrange(stack.kiln, rest, stack.damper) catch _ {
    panic("taking a piece and its load away left the rest unable to stand")
  }
}

// The pieces that stay where they are when this one is moved.
pub fn staying(stack: Stack, id: Int) -> List<Part> {
  claim never panics
  claim result == stack.pieces().filter(other => is_left_alone(stack, id, other))

  piece = stack.piece(id) else return stack.pieces()
  proof resting_is_holding_up(stack)
  moving = piece_and_load(piece, stack.pots())
  prove every other in moving[1..] { is_carried(stack, piece, other) }
  prove every other in stack.parts {
    if is_carried(stack, piece, other) { moving[1..].has(other) }
  }

  prove every other in stack.pieces() { moving.has(other) != is_left_alone(stack, id, other) }
  proof filter_same(
    stack.pieces(),
    other => not moving.has(other),
    other => is_left_alone(stack, id, other),
  )
  stack.pieces().filter(other => not moving.has(other))
}

// The pots that a piece carries, at the places that they have once it has been moved.
fn riders(stack: Stack, moved: Part) -> List<Part> {
  proved require stack.kiln.contains(moved)
  claim never panics
  claim are_riders(stack, moved, result)

  before = stack.piece(moved.id) else return []
  proof resting_is_holding_up(stack)
  (across, upward) = (moved.left - before.left, moved.bottom - before.bottom)
  load = piece_and_load(before, stack.pots())[1..]
  prove every pot in load { stack.parts.has(pot) and is_carried(stack, before, pot) }
  prove every pot in stack.parts {
    if is_carried(stack, before, pot) { load.has(pot) }
  }

  prove load.all_distinct(pot => pot.id)
  carried = load.map(pot => pot.at(pot.left + across, pot.bottom + upward))
  prove every i, pot in load { ends_up(stack, moved, pot, carried[i]) }
  prove every pot in load {
    any after in carried { ends_up(stack, moved, pot, after) }
  }

  carried
}

// The piece, and then those of the parts that rest on it, directly or not.
fn piece_and_load(piece: Part, parts: [Part]) -> List<Part> {
  proved require every part in parts {
    rests_on(part, piece) == holds_up(piece, part)
      and every base in parts { rests_on(part, base) == holds_up(base, part) }
  }

  claim never panics
  claim result.first() == piece
  claim is_permutation(result[1..], parts.filter(part => weighs_on(part, piece, parts)))

  var found: List<Part> = [piece]
  rising = parts.sorted_by(part => part.bottom)
  for at, part in rising {
    invariant found == [piece] + rising[..at].filter(other => weighs_on(other, piece, parts))

    prove found.any(base => rests_on(part, base)) == weighs_on(part, piece, parts)
    if found.any(base => rests_on(part, base)) { found.push(part) }
  }

  found
}

fn rests_on(part: Part, base: Part) -> Bool {
  if part.is_shelf() { return base.is_post() and base.id == part.id }
  part.stands_on(base) or part.nests_in(base)
}

// Whether a part rests on the piece, directly or by way of some of `parts`.
pub spec fn weighs_on(part: Part, piece: Part, parts: [Part]) -> Bool {
  decreases part.bottom + 999
  claim if result { piece.bottom < part.bottom }

  holds_up(piece, part)
    or any base in parts { holds_up(base, part) and weighs_on(base, piece, parts) }
}

// This goes by where things are, and `rests_on` by their ids.
spec fn holds_up(base: Part, part: Part) -> Bool {
  claim if result { base.bottom < part.bottom }

  match part.kind {
    :pot(_) => part.stands_on(base) or part.nests_in(base)
    :shelf(_) => base.props(part, part.left) or base.props(part, part.right() - 1)
    :post(_) => part.stands_on(base)
  }
}
