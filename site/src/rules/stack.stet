// A kiln with things in it and its damper set. The claims below hold for every Stack, since only
// this file makes one.
import ./kilns { Damper, Kiln }
import ./parts { Part, Square, fills, gap, overlap, touch }

pub type Stack {
  pub readonly kiln: Kiln,
  pub readonly parts: List<Part>,
  pub readonly damper: Damper,
}
  claim is_inside(@kiln, @parts)
  claim is_supported(@parts)
  claim is_apart(@parts)
  claim has_own_ids(@parts)
  claim has_no_stray_posts(@parts)

pub spec fn can_stand(kiln: Kiln, parts: [Part]) -> Bool {
  is_inside(kiln, parts)
    and is_supported(parts)
    and is_apart(parts)
    and has_own_ids(parts)
    and has_no_stray_posts(parts)
}

spec fn is_inside(kiln: Kiln, parts: [Part]) -> Bool {
  every part in parts {
    0 <= part.left and part.right() <= kiln.width and 0 <= part.bottom and part.top() <= kiln.height
  }
}

// A shelf has a post under each end. Anything else is on the floor, on a shelf or in a bowl.
spec fn is_supported(parts: [Part]) -> Bool {
  every part in parts {
    if part.is_shelf() {
      (any post in parts { post.props(part, part.left) })
        and (any post in parts { post.props(part, part.right() - 1) })
    } else {
      part.bottom == 0 or any base in parts { part.stands_on(base) or part.nests_in(base) }
    }
  }
}

// Only nested bowls share any space.
spec fn is_apart(parts: [Part]) -> Bool {
  every i, a in parts {
    every j, b in parts {
      i == j or not overlap(a, b) or a.nests_in(b) or b.nests_in(a)
    }
  }
}

// No two pieces have the same id.
pub spec fn has_own_ids(parts: [Part]) -> Bool {
  every i, a in parts {
    every j, b in parts { i == j or a.is_post() or b.is_post() or a.id != b.id }
  }
}

// Each post is under an end of the shelf whose id it has.
spec fn has_no_stray_posts(parts: [Part]) -> Bool {
  every post in parts {
    if post.is_post() {
      any shelf in parts {
        shelf.is_shelf()
          and shelf.id == post.id
          and (post.props(shelf, shelf.left) or post.props(shelf, shelf.right() - 1))
      }
    }
  }
}

// Why some parts can't be stacked.
pub type Fault =
  | outside(Part)
  | collision(Part, Part)
  | unsupported(Part)
  | repeated(Part)
  | stray(Part)

pub fn Stack.empty(kiln: Kiln, damper: Damper) -> Stack {
  claim result.kiln == kiln and result.parts.is_empty() and result.damper == damper

  Stack { kiln, parts: [], damper }
}

pub fn Stack.of(kiln: Kiln, take parts: List<Part>, damper: Damper) -> Stack {
  claim succeeds == can_stand(kiln, parts)
  claim if succeeds {
    result.kiln == kiln and result.parts == parts and result.damper == damper
  }

  if parts.first_where(part => not kiln.contains(part)) is some(part) { fail Fault.outside(part) }
  if first_collision(parts) is some((a, b)) { fail Fault.collision(a, b) }
  if parts.first_where(part => not has_support(part, parts)) is some(part) {
    fail Fault.unsupported(part)
  }

  if first_repeat(parts) is some(piece) { fail Fault.repeated(piece) }
  if parts.first_where(part => is_stray(part, parts)) is some(post) { fail Fault.stray(post) }
  Stack { kiln, parts, damper }
}

pub fn Stack.with_damper(self, damper: Damper) -> Stack {
  claim result.kiln == @kiln and result.parts == @parts and result.damper == damper

  Stack { ..self, damper }
}

fn has_support(part: Part, parts: [Part]) -> Bool {
  if part.is_shelf() {
    return parts.any(post => post.props(part, part.left))
      and parts.any(post => post.props(part, part.right() - 1))
  }

  part.bottom == 0 or parts.any(base => part.stands_on(base) or part.nests_in(base))
}

fn first_collision(parts: [Part]) -> (Part, Part)? {
  claim (result is none) == is_apart(parts)

  for i, a in parts {
    for b in parts[..i] {
      if gap(a, b) < 0 and not a.nests_in(b) and not b.nests_in(a) { return (b, a) }
    }
  }

  none
}

fn first_repeat(parts: [Part]) -> Part? {
  claim (result is none) == has_own_ids(parts)

  for i, a in parts {
    if not a.is_post() and parts[..i].any(b => b.id == a.id and not b.is_post()) { return a }
  }

  none
}

fn is_stray(part: Part, parts: [Part]) -> Bool {
  part.is_post() and not parts.any(shelf => {
    shelf.id == part.id
      and shelf.is_shelf()
      and (part.props(shelf, shelf.left) or part.props(shelf, shelf.right() - 1))
  })
}

// Nothing floats: whatever is off the floor has something lower that it rests on, so following
// those down always ends at the floor.
pub proof fn nothing_floats(stack: Stack, part: Part) {
  require stack.parts.has(part) and part.bottom != 0
  claim any base in stack.parts { 0 <= base.bottom < part.bottom and touch(base, part) }
}

// The heights add up: each end of a shelf is as high as its post, plus the floor or the shelf that
// the post stands on.
pub proof fn heights_add_up(stack: Stack, shelf: Part, column: Int) {
  require stack.parts.has(shelf) and shelf.is_shelf()
  require column == shelf.left or column == shelf.right() - 1
  claim any post in stack.parts {
    post.is_post()
      and post.left == column
      and (shelf.bottom == post.height() or any base in stack.parts {
        base.is_shelf() and base.spans(column) and shelf.bottom == base.bottom + 1 + post.height()
      })
  }
}

// The inspector finds a shelf's posts by its id, and counts on there being one under each end.
pub proof fn posts_have_their_shelfs_id(stack: Stack, shelf: Part, post: Part) {
  require stack.parts.has(shelf) and shelf.is_shelf() and stack.parts.has(post) and post.is_post()
  claim (post.id == shelf.id)
    == (post.props(shelf, shelf.left) or post.props(shelf, shelf.right() - 1))
}

// No pot can topple: each square under its foot is the floor, a shelf or, if it's a bowl, another
// bowl, and it's the same one all the way along.
pub proof fn no_pot_overhangs(stack: Stack, pot: Part) {
  require stack.parts.has(pot) and pot.is_pot() and pot.bottom != 0
  claim any base in stack.parts {
    (base.is_shelf() or (base.is_bowl() and pot.is_bowl()))
      and every column in pot.left..pot.right() { fills(base, column, pot.bottom - 1) }
  }
}

// Two parts share a square only if both are bowls, and then the upper one is no wider.
pub proof fn only_bowls_share_a_square(stack: Stack, lower: Part, upper: Part, square: Square) {
  require stack.parts.has(lower) and stack.parts.has(upper)
  require lower != upper and lower.bottom <= upper.bottom
  require fills(lower, square.column, square.row) and fills(upper, square.column, square.row)
  claim lower.is_bowl() and upper.is_bowl()
  claim lower.bottom < upper.bottom and upper.width() <= lower.width()
}

// The pots and shelves, without the posts.
pub fn Stack.pieces(self) -> List<Part> { @parts.filter(part => not part.is_post()) }

pub fn Stack.pots(self) -> List<Part> { @parts.filter(part => part.is_pot()) }
pub fn Stack.shelves(self) -> List<Part> { @parts.filter(part => part.is_shelf()) }

// The claims on firing and moving are about these lists, so they mustn't skip or repeat anything.
pub proof fn lists_are_whole(stack: Stack, part: Part) {
  spec times = stack.parts.count_of(part)
  claim stack.pots().count_of(part) == if part.kind is :pot(_) { times } else { 0 }
  claim stack.shelves().count_of(part) == if part.kind is :shelf(_) { times } else { 0 }
  claim stack.pieces().count_of(part) == if part.kind is :post(_) { 0 } else { times }
}

pub fn Stack.piece(self, id: Int) -> Part? {
  claim if result is some(piece) { @parts.has(piece) and piece.id == id and not piece.is_post() }
  claim every part in @parts {
    if part.id == id and not part.is_post() { result == part }
  }

  @parts.first_where(part => part.id == id and not part.is_post())
}

// Where bowls are nested, this is the one in front, which is the lowest.
pub fn Stack.part_at(self, square: Square) -> Part? {
  claim if result is some(part) { @parts.has(part) and part.covers(square) }
  claim every other in @parts {
    if other.covers(square) { result is some(part) and part.bottom <= other.bottom }
  }

  @parts.filter(part => part.covers(square)).min_by(part => part.bottom)
}
