part of capacity

spec fn is_clear(stack: Stack) -> Bool {
  every part in stack.parts {
    if part.is_glazed() { has_clearance(stack, part) }
  }
}

// Whether the stack's pieces are all from the stock, and leave out nothing but shelves.
spec fn has_every_pot(stack: Stack, stock: [Part]) -> Bool {
  (every i, item in stock { item.id == i and not item.is_post() })
    and (every part in stack.parts {
      part.is_post() or (0 <= part.id < stock.size and stock[part.id].kind == part.kind)
    })
    and (every item in stock {
      item.is_shelf() or any part in stack.parts { is_same_piece(item, part) }
    })
}

spec fn is_same_piece(item: Part, part: Part) -> Bool { item.id == part.id and not part.is_post() }

// The footprints fit on the floor and the shelves, and they come to at least what the stock needs.
proof fn whole_rack_needs_no_more(stack: Stack, stock: [Part]) {
  require is_clear(stack) and has_every_pot(stack, stock)
  claim stock.sum(columns_needed) + (if stock.any(is_bare_bowl) { 3 } else { 0 })
    <= stack.kiln.width

  stock_needs_no_more(stack, stock)
  shelves_hold_no_more(stack)
  floor_holds_no_more(stack)
  each_shelf_has_two_posts(stack)
  terms_within_sum(stack.parts, part => spare(stack, part))
  if stack.parts.first_where(is_bare_bowl) is some(bowl) { nest_has_a_base(stack, bowl) }

  prove if stock.any(is_bare_bowl) { stack.parts.any(is_bare_bowl) }
  totals_agree(stack, stack.parts)
}

// The columns that a part takes from whatever it stands on.
spec fn footprint(part: Part) -> Int {
  if part.is_shelf() { 0 } else if part.is_glazed() { part.width() + 1 } else { part.width() }
}

spec fn on_floor(part: Part) -> Int {
  if part.bottom == 0 { footprint(part) } else { 0 }
}

spec fn on_shelf(part: Part, shelf: Part) -> Int {
  if part.stands_on(shelf) { footprint(part) } else { 0 }
}

spec fn on_any_shelf(stack: Stack, part: Part) -> Int {
  if stack.parts.any(shelf => part.stands_on(shelf)) { footprint(part) } else { 0 }
}

spec fn room_on(part: Part) -> Int {
  if part.is_shelf() { part.width() + 1 } else { 0 }
}

spec fn posts_needed(part: Part) -> Int {
  if part.is_shelf() { 2 } else { 0 }
}

spec fn posts_given(part: Part) -> Int {
  if part.is_post() { 1 } else { 0 }
}

// The columns that a part takes and `columns_needed` doesn't count, which are those under a nest.
spec fn spare(stack: Stack, part: Part) -> Int {
  on_floor(part)
    + on_any_shelf(stack, part)
    - room_on(part)
    + posts_needed(part)
    - posts_given(part)
    - columns_needed(part)
}

proof fn totals_agree(stack: Stack, parts: [Part]) {
  claim parts.sum(part => spare(stack, part))
    == parts.sum(on_floor)
      + parts.sum(part => on_any_shelf(stack, part))
      - parts.sum(room_on)
      + parts.sum(posts_needed)
      - parts.sum(posts_given)
      - parts.sum(columns_needed)

  if not parts.is_empty() { totals_agree(stack, parts[..parts.size - 1]) }
}

proof fn floor_holds_no_more(stack: Stack) {
  require is_clear(stack)
  claim stack.parts.sum(on_floor) <= stack.kiln.width

  lengths_count_columns(stack.parts, part => part.left, on_floor, 0, stack.kiln.width)
}

proof fn shelf_holds_no_more(stack: Stack, shelf: Part) {
  require is_clear(stack)
  claim stack.parts.sum(part => on_shelf(part, shelf)) <= room_on(shelf)

  if shelf.is_shelf() {
    lengths_count_columns(
      stack.parts,
      part => part.left,
      part => on_shelf(part, shelf),
      shelf.left,
      shelf.right() + 1,
    )
  }
}

proof fn shelves_hold_no_more(stack: Stack) {
  require is_clear(stack)
  claim stack.parts.sum(part => on_any_shelf(stack, part)) <= stack.parts.sum(room_on)

  prove every part in stack.parts {
    on_any_shelf(stack, part) <= stack.parts.sum(shelf => on_shelf(part, shelf))
  }

  prove every shelf in stack.parts {
    stack.parts.sum(part => on_shelf(part, shelf)) <= room_on(shelf)
  } by {
    shelf_holds_no_more(stack, shelf)
  }

  debts_within_means(
    stack.parts,
    stack.parts,
    (part, shelf) => on_shelf(part, shelf),
    part => on_any_shelf(stack, part),
    room_on,
  )
}

spec fn posts_lent(shelf: Part, post: Part) -> Int {
  if shelf.is_shelf() and post.is_post() and post.id == shelf.id { 1 } else { 0 }
}

proof fn each_shelf_has_two_posts(stack: Stack) {
  claim stack.parts.sum(posts_needed) <= stack.parts.sum(posts_given)

  prove every shelf in stack.parts {
    posts_needed(shelf) <= stack.parts.sum(post => posts_lent(shelf, post))
  } by {
    terms_within_sum(stack.parts, post => posts_lent(shelf, post))
    if shelf.is_shelf()
        and stack.parts.first_where(post => post.props(shelf, shelf.left)) is some(left)
        and stack.parts.first_where(post => post.props(shelf, shelf.right() - 1)) is some(right) {
      posts_have_their_shelfs_id(stack, shelf, left)
      posts_have_their_shelfs_id(stack, shelf, right)
    }
  }

  prove every post in stack.parts {
    stack.parts.sum(shelf => posts_lent(shelf, post)) <= posts_given(post)
  } by {
    lone_term(stack.parts, shelf => posts_lent(shelf, post))
  }

  debts_within_means(
    stack.parts,
    stack.parts,
    (shelf, post) => posts_lent(shelf, post),
    posts_needed,
    posts_given,
  )
}

// A bare bowl can only be in another bare one, so going down its nest ends at one that stands.
proof fn nest_has_a_base(stack: Stack, bowl: Part) {
  require is_clear(stack) and stack.parts.has(bowl) and is_bare_bowl(bowl)
  decreases bowl.bottom
  claim any base in stack.parts { spare(stack, base) >= 3 }

  if stack.parts.first_where(outer => bowl.nests_in(outer)) is some(outer) {
    nest_has_a_base(stack, outer)
  }
}

spec fn needed_by(item: Part, part: Part) -> Int {
  if is_same_piece(item, part) { columns_needed(part) } else { 0 }
}

// Leaving a shelf on the rack only makes things worse.
proof fn stock_needs_no_more(stack: Stack, stock: [Part]) {
  require has_every_pot(stack, stock)
  claim stock.sum(columns_needed) <= stack.parts.sum(columns_needed)

  prove every item in stock {
    columns_needed(item) <= stack.parts.sum(part => needed_by(item, part))
  } by {
    lone_term(stack.parts, part => needed_by(item, part))
  }

  debts_within_means(
    stock,
    stack.parts,
    (item, part) => needed_by(item, part),
    columns_needed,
    columns_needed,
  )
}
