part of moves

// Whether these are the posts for the first `done` pieces.
spec fn are_cut_for(kiln: Kiln, pieces: [Part], done: Int, posts: [Part]) -> Bool {
  0 <= done <= pieces.size
    and (every post in posts {
      post.is_post() and any i in 0..done { is_cut_for(pieces, pieces[i], post) }
    })
    and (every i in 0..done {
      if pieces[i].is_shelf() and kiln.contains(pieces[i]) {
        has_post(pieces, pieces[i], pieces[i].left, posts)
          and has_post(pieces, pieces[i], pieces[i].right() - 1, posts)
      }
    })
    and (not has_own_ids(pieces) or every i, a in posts {
      every j, b in posts { i == j or a.id != b.id or a.left != b.left }
    })
}

spec fn is_cut_for(pieces: [Part], shelf: Part, post: Part) -> Bool {
  shelf.is_shelf()
    and post.id == shelf.id
    and (post.props(shelf, shelf.left) or post.props(shelf, shelf.right() - 1))
    and post.bottom == surface_below(pieces, post.left, shelf.bottom)
}

spec fn has_post(pieces: [Part], shelf: Part, column: Int, posts: [Part]) -> Bool {
  not (1 <= shelf.bottom - surface_below(pieces, column, shelf.bottom) <= 99)
    or any post in posts { post.left == column and is_cut_for(pieces, shelf, post) }
}

// A stack's post reaches down to the nearest shelf, since it would run into any that was nearer.
proof fn post_meets_surface(stack: Stack, pieces: [Part], shelf: Part, post: Part) {
  require stand_alone_in(pieces, stack) and pieces.has(shelf) and shelf.is_shelf()
  require stack.parts.has(post)
    and (post.props(shelf, shelf.left) or post.props(shelf, shelf.right() - 1))
  claim is_cut_for(pieces, shelf, post)

  posts_have_their_shelfs_id(stack, shelf, post)
}

// So the posts that are cut for a stack's pieces are the very ones that it has.
proof fn cut_post_is_in_stack(stack: Stack, pieces: [Part], shelf: Part, post: Part) {
  require stand_alone_in(pieces, stack) and pieces.has(shelf) and is_cut_for(pieces, shelf, post)
  claim stack.parts.has(post)

  if stack.parts.first_where(own => own.props(shelf, post.left)) is some(own) {
    post_meets_surface(stack, pieces, shelf, own)
  }
}

proof fn end_has_post(stack: Stack, pieces: [Part], posts: [Part], shelf: Part, column: Int) {
  require stand_alone_in(pieces, stack) and pieces.has(shelf) and shelf.is_shelf()
  require column == shelf.left or column == shelf.right() - 1
  require has_post(pieces, shelf, column, posts)
  claim any post in posts { post.props(shelf, column) }

  if stack.parts.first_where(own => own.props(shelf, column)) is some(own) {
    post_meets_surface(stack, pieces, shelf, own)
  }
}

proof fn cut_posts_stand(stack: Stack, pieces: [Part], posts: [Part]) {
  require stand_alone_in(pieces, stack) and are_cut_for(stack.kiln, pieces, pieces.size, posts)
  claim can_stand(stack.kiln, pieces + posts)

  prove every post in posts { stack.parts.has(post) } by {
    if pieces.first_where(shelf => is_cut_for(pieces, shelf, post)) is some(shelf) {
      cut_post_is_in_stack(stack, pieces, shelf, post)
    }
  }

  prove every shelf in pieces {
    if shelf.is_shelf() {
      (any post in posts { post.props(shelf, shelf.left) })
        and (any post in posts { post.props(shelf, shelf.right() - 1) })
    }
  } by {
    end_has_post(stack, pieces, posts, shelf, shelf.left)
    end_has_post(stack, pieces, posts, shelf, shelf.right() - 1)
  }

  all = pieces + posts
  prove every part in all { stack.parts.has(part) }
  prove every i, a in all {
    every j, b in all { i == j or a != b }
  }
}

proof fn resting_is_holding_up(stack: Stack) {
  claim every part in stack.parts {
    every base in stack.parts { rests_on(part, base) == holds_up(base, part) }
  }
}

// Anything that a leaving piece held up is leaving too.
proof fn rest_stands_alone(stack: Stack, piece: Part, rest: [Part]) {
  require rest
    == stack.pieces().filter(other => other != piece and not weighs_on(other, piece, stack.parts))
  claim stand_alone_in(rest, stack)

  prove every other in stack.parts {
    every base in stack.parts {
      if bears(base, other, stack) and (base == piece or weighs_on(base, piece, stack.parts)) {
        weighs_on(other, piece, stack.parts)
      }
    }
  } by {
    weight_passes_down(stack, piece, base, other)
  }
}

proof fn weight_passes_down(stack: Stack, piece: Part, base: Part, other: Part) {
  require stack.parts.has(base) and stack.parts.has(other) and bears(base, other, stack)
  require base == piece or weighs_on(base, piece, stack.parts)
  claim weighs_on(other, piece, stack.parts)

  if other.is_shelf()
      and stack.parts.first_where(
        post => post.is_post() and post.id == other.id and post.stands_on(base)
      ) is some(post) {
    prove weighs_on(post, piece, stack.parts)
  }
}

spec fn is_left_alone(stack: Stack, id: Int, other: Part) -> Bool {
  other.id != id and not (stack.piece(id) is some(piece) and is_carried(stack, piece, other))
}

spec fn are_riders(stack: Stack, piece: Part, carried: [Part]) -> Bool {
  carried.all_distinct(pot => pot.id)
    and (every before in stack.pieces() {
      before.id == piece.id
        or is_left_alone(stack, piece.id, before)
        or any after in carried { ends_up(stack, piece, before, after) }
    })
    and (every after in carried {
      any before in stack.pieces() {
        before.id != piece.id
          and not is_left_alone(stack, piece.id, before)
          and ends_up(stack, piece, before, after)
      }
    })
}

proof fn pieces_make_the_move(stack: Stack, piece: Part, still: [Part], carried: [Part]) {
  require not piece.is_post() and are_riders(stack, piece, carried)
  require still == stack.pieces().filter(other => is_left_alone(stack, piece.id, other))

  spec pieces = still + [piece] + carried
  claim is_move(stack, piece, pieces)
  claim has_own_ids(pieces)
  claim every other in pieces { not other.is_post() }

  prove has_own_ids(still)
  prove every after in carried { after.id != piece.id and not after.is_post() }
  prove every other in still {
    every after in carried { other.id != after.id }
  }

  prove has_own_ids(still + [piece])
}

// A move has only one outcome, so a stack that it leads to has these pieces and no others.
proof fn moves_agree(stack: Stack, piece: Part, pieces: [Part], wanted: Stack) {
  require has_own_ids(pieces)
    and is_move(stack, piece, pieces)
    and is_move(stack, piece, wanted.pieces())
  claim stand_alone_in(pieces, wanted)

  prove every other in wanted.pieces() { pieces.has(other) }
}
