// How hot each square gets. Heat rises from the fires, and each crowded shelf keeps some of it from
// the squares above.
import ./counting { lengths_count_columns }
import ./kilns { Kiln }
import ./parts { Part, Square, fills }
import ./stack { Stack }

// A shelf is crowded when pots cover more of it than this.
pub const roomy_percent = 50

// The degrees that one shelf holds back.
pub type Chill = Int where 0 <= it <= 50

pub fn heat_at(stack: Stack, square: Square) -> Int {
  spec open = open_heat(stack.kiln, square)
  claim if is_shaded(stack, square) { result < open } else { result == open }
  claim result == open - degrees_lost(stack, square)
  claim never panics

  open_heat(stack.kiln, square) - held_back_from(stack, square)
}

// The heat that a square would reach in an empty kiln.
pub fn open_heat(kiln: Kiln, square: Square) -> Int {
  claim never panics

  // It's what the nearest fire gives, which is the most that any does.
  claim any fire in kiln.fires() { result == heat_from(kiln, fire, square) }
  claim every fire in kiln.fires() { result >= heat_from(kiln, fire, square) }

  distance =
    kiln.fires().map(fire => (square.column - fire).abs()).min() else panic("every kiln has a fire")
  kiln.peak - kiln.per_row * square.row - kiln.per_column * distance
}

pub fn held_back_from(stack: Stack, square: Square) -> Int {
  claim never panics
  claim result == degrees_lost(stack, square)
  claim 0 <= result <= 50 * (stack.parts.size + 1)
  claim (result > 0) == is_shaded(stack, square)

  // This is one sum over the surfaces, and the spec's is over all the parts.
  prove every shelf in surfaces(stack) {
    is_surface(stack, shelf)
      and lost_to(stack, shelf, square)
        == if is_over(square, shelf) { held_back_by(stack, shelf) } else { 0 }
  }

  prove surfaces(stack).sum(shelf => lost_to(stack, shelf, square)) == degrees_lost(stack, square)
  surfaces(stack).sum(shelf => if is_over(square, shelf) { held_back_by(stack, shelf) } else { 0 })
}

// A shelf holds back a degree for each percent by which it's crowded.
pub fn held_back_by(stack: Stack, shelf: Part) -> Chill {
  claim never panics
  claim if is_surface(stack, shelf) {
    result == crowding(stack, shelf.left, shelf.right(), shelf.top())
  }

  max(0, covered_percent(stack, shelf) - roomy_percent)
}

// A nest of bowls covers only as much as its lowest bowl.
pub fn covered_percent(stack: Stack, shelf: Part) -> Int {
  claim never panics
  claim 0 <= result <= 100
  claim if is_surface(stack, shelf) {
    result == percent_in_use(stack, shelf.left, shelf.right(), shelf.top())
  }

  proof pots_fit_on(stack, shelf)
  covered = stack.parts.sum(part => if part.is_pot() and part.stands_on(shelf) {
    Int(part.width())
  } else {
    0
  })

  proof if is_surface(stack, shelf) { widths_count_columns(stack, shelf) }
  covered * 100 / shelf.width()
}

// The floor can be crowded too, so it counts as a shelf that's just under the kiln.
pub fn surfaces(stack: Stack) -> List<Part> {
  claim never panics

  [Part { id: -1, kind: :shelf(stack.kiln.width), bottom: -1 }] + stack.shelves()
}

fn is_over(square: Square, shelf: Part) -> Bool {
  shelf.spans(square.column) and square.row >= shelf.top()
}

spec fn is_shaded(stack: Stack, square: Square) -> Bool {
  any shelf in surfaces(stack) {
    is_over(square, shelf) and covered_percent(stack, shelf) > roomy_percent
  }
}

// The specs below give the rule square by square, without the functions above or their constant.

spec fn heat_from(kiln: Kiln, fire: Int, square: Square) -> Int {
  sideways = max(square.column - fire, fire - square.column)
  kiln.peak - kiln.per_row * square.row - kiln.per_column * sideways
}

// A square loses the crowding of the floor, and of each shelf that's anywhere straight below it.
spec fn degrees_lost(stack: Stack, square: Square) -> Int {
  is_over_floor = 0 <= square.column < stack.kiln.width and square.row >= 0
  to_floor = if is_over_floor { crowding(stack, 0, stack.kiln.width, 0) } else { 0 }
  to_floor + stack.parts.sum(part => lost_to(stack, part, square))
}

spec fn lost_to(stack: Stack, part: Part, square: Square) -> Int {
  is_below = part.bottom < square.row and fills(part, square.column, part.bottom)
  if part.is_shelf() and is_below {
    crowding(stack, part.left, part.right(), part.bottom + 1)
  } else {
    0
  }
}

spec fn crowding(stack: Stack, left: Int, right: Int, row: Int) -> Int {
  max(0, percent_in_use(stack, left, right, row) - 50)
}

// It's rounded down. A square counts once, however many bowls are nested over it.
spec fn percent_in_use(stack: Stack, left: Int, right: Int, row: Int) -> Int {
  if left < right {
    squares_in_use(stack, left, right, row) * 100 / (right - left)
  } else {
    0
  }
}

spec fn squares_in_use(stack: Stack, left: Int, right: Int, row: Int) -> Int {
  range_list(left, right)
    .count(column => stack.parts.any(part => part.is_pot() and fills(part, column, row)))
}

spec fn is_surface(stack: Stack, shelf: Part) -> Bool {
  shelf.is_shelf()
    and (stack.parts.has(shelf)
      or (shelf.left == 0 and shelf.right() == stack.kiln.width and shelf.top() == 0))
}

// The pots that stand on a surface don't overlap, and no other pot has a square just above it.
proof fn widths_count_columns(stack: Stack, shelf: Part) {
  require is_surface(stack, shelf)
  claim stack.parts.sum(part => width_on(part, shelf))
    == squares_in_use(stack, shelf.left, shelf.right(), shelf.top())

  lengths_count_columns(
    stack.parts,
    part => part.left,
    part => width_on(part, shelf),
    shelf.left,
    shelf.right(),
  )
}

proof fn pots_fit_on(stack: Stack, shelf: Part) {
  claim 0 <= stack.parts.sum(part => width_on(part, shelf)) <= shelf.width()

  lengths_count_columns(
    stack.parts,
    part => part.left,
    part => width_on(part, shelf),
    shelf.left,
    shelf.right(),
  )
}

spec fn width_on(part: Part, shelf: Part) -> Int {
  if part.is_pot() and part.stands_on(shelf) { part.width() } else { 0 }
}

// Every square is cooler than those below it, and none is too hot for the hottest glazes.
pub proof fn heat_falls_with_height(stack: Stack, low: Square, high: Square) {
  require low.column == high.column and low.row < high.row
  require stack.kiln.has_square(low) and stack.kiln.has_square(high)
  claim heat_at(stack, high) < heat_at(stack, low) <= 1339
}
