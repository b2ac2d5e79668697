// How hot each square gets. Heat rises from the fires, and each crowded shelf keeps some of it from
// the squares above. A closed damper takes some from the low rows, and gives it to the high ones.
import ./counting { lengths_count_columns }
import ./kilns { Damper, Kiln }
import ./parts { Part, Square, fills }
import ./stack { Stack }

// A shelf is crowded when pots cover more of it than this.
pub const roomy_percent = 50

// With the damper closed, every square loses the first, and gains the second for each unit up.
pub const damper_loss = 20
pub const damper_gain = 3

// The degrees that one shelf holds back.
pub type Chill = Int where 0 <= it <= 50

pub fn heat_at(stack: Stack, square: Square) -> Int {
  spec open = open_heat(stack.kiln, square)
  spec empty = if stack.damper == :open { open } else { open - 20 + 3 * square.row }
  claim result == empty - degrees_lost(stack, square)
  claim never panics

  open_heat(stack.kiln, square) + added_by(stack.damper, square) - held_back_from(stack, square)
}

fn added_by(damper: Damper, square: Square) -> Int {
  if damper == :closed { damper_gain * square.row - damper_loss } else { 0 }
}

// The heat that a square would reach in an empty kiln, with the damper open.
pub fn open_heat(kiln: Kiln, square: Square) -> Int {
  claim never panics

  // It's what the nearest fire gives, which is the most that any does.
  claim any fire in kiln.fires() { result == heat_from(kiln, fire, square) }
  claim every fire in kiln.fires() { result >= heat_from(kiln, fire, square) }

  distance =
    kiln.fires().map(fire => (square.column - fire).abs()).min() else panic("every kiln has a fire")
  kiln.peak - kiln.per_row * square.row - kiln.per_column * distance
}

pub fn held_back_from(stack: Stack, square: Square) -> Int {
  claim never panics
  claim result == degrees_lost(stack, square)
  claim 0 <= result <= 50 * (stack.parts.size + 1)

  // This is one sum over the surfaces, and the spec's is over all the parts.
  prove every shelf in surfaces(stack) {
    is_surface(stack, shelf)
      and lost_to(stack, shelf, square)
        == if is_over(square, shelf) { held_back_by(stack, shelf) } else { 0 }
  }

  prove surfaces(stack).sum(shelf => lost_to(stack, shelf, square)) == degrees_lost(stack, square)
  surfaces(stack).sum(shelf => if is_over(square, shelf) { held_back_by(stack, shelf) } else { 0 })
}

// A shelf holds back a degree for each percent by which it's crowded.
pub fn held_back_by(stack: Stack, shelf: Part) -> Chill {
  claim never panics
  claim if is_surface(stack, shelf) {
    result == crowding(stack, shelf.left, shelf.right(), shelf.top())
  }

  max(0, covered_percent(stack, shelf) - roomy_percent)
}

// A nest of bowls covers only as much as its lowest bowl.
pub fn covered_percent(stack: Stack, shelf: Part) -> Int {
  claim never panics
  claim 0 <= result <= 100
  claim if is_surface(stack, shelf) {
    result == percent_in_use(stack, shelf.left, shelf.right(), shelf.top())
  }

  proof pots_fit_on(stack, shelf)
  covered = stack.parts.sum(part => if part.is_pot() and part.stands_on(shelf) {
    Int(part.width())
  } else {
    0
  })

  proof if is_surface(stack, shelf) { widths_count_columns(stack, shelf) }
  covered * 100 / shelf.width()
}

// The floor can be crowded too, so it counts as a shelf that's just under the kiln.
pub fn surfaces(stack: Stack) -> List<Part> {
  claim never panics

  [Part { id: -1, kind: :shelf(stack.kiln.width), bottom: -1 }] + stack.shelves()
}

fn is_over(square: Square, shelf: Part) -> Bool {
  shelf.spans(square.column) and square.row >= shelf.top()
}

// The specs below give the rule square by square, without the functions above or their constant.

spec fn heat_from(kiln: Kiln, fire: Int, square: Square) -> Int {
  sideways = max(square.column - fire, fire - square.column)
  kiln.peak - kiln.per_row * square.row - kiln.per_column * sideways
}

// A square loses the crowding of the floor, and of each shelf that's anywhere straight below it.
spec fn degrees_lost(stack: Stack, square: Square) -> Int {
  is_over_floor = 0 <= square.column < stack.kiln.width and square.row >= 0
  to_floor = if is_over_floor { crowding(stack, 0, stack.kiln.width, 0) } else { 0 }
  to_floor + stack.parts.sum(part => lost_to(stack, part, square))
}

spec fn lost_to(stack: Stack, part: Part, square: Square) -> Int {
  is_below = part.bottom < square.row and fills(part, square.column, part.bottom)
  if part.is_shelf() and is_below {
    crowding(stack, part.left, part.right(), part.bottom + 1)
  } else {
    0
  }
}

spec fn crowding(stack: Stack, left: Int, right: Int, row: Int) -> Int {
  max(0, percent_in_use(stack, left, right, row) - 50)
}

// It's rounded down. A square counts once, however many bowls are nested over it.
spec fn percent_in_use(stack: Stack, left: Int, right: Int, row: Int) -> Int {
  if left < right {
    squares_in_use(stack, left, right, row) * 100 / (right - left)
  } else {
    0
  }
}

spec fn squares_in_use(stack: Stack, left: Int, right: Int, row: Int) -> Int {
  range_list(left, right)
    .count(column => stack.parts.any(part => part.is_pot() and fills(part, column, row)))
}

spec fn is_surface(stack: Stack, shelf: Part) -> Bool {
  shelf.is_shelf()
    and (stack.parts.has(shelf)
      or (shelf.left == 0 and shelf.right() == stack.kiln.width and shelf.top() == 0))
}

// The pots that stand on a surface don't overlap, and no other pot has a square just above it.
proof fn widths_count_columns(stack: Stack, shelf: Part) {
  require is_surface(stack, shelf)
  claim stack.parts.sum(part => width_on(part, shelf))
    == squares_in_use(stack, shelf.left, shelf.right(), shelf.top())

  lengths_count_columns(
    stack.parts,
    part => part.left,
    part => width_on(part, shelf),
    shelf.left,
    shelf.right(),
  )
}

proof fn pots_fit_on(stack: Stack, shelf: Part) {
  claim 0 <= stack.parts.sum(part => width_on(part, shelf)) <= shelf.width()

  lengths_count_columns(
    stack.parts,
    part => part.left,
    part => width_on(part, shelf),
    shelf.left,
    shelf.right(),
  )
}

spec fn width_on(part: Part, shelf: Part) -> Int {
  if part.is_pot() and part.stands_on(shelf) { part.width() } else { 0 }
}

// Every square is cooler than those below it, and none is too hot for the hottest glazes.
pub proof fn heat_falls_with_height(stack: Stack, low: Square, high: Square) {
  require low.column == high.column and low.row < high.row
  require stack.kiln.has_square(low) and stack.kiln.has_square(high)
  claim heat_at(stack, high) < heat_at(stack, low) <= 1339
}

// Whatever is in the kiln, closing the damper changes a square by the same degrees.
pub proof fn closing_the_damper(stack: Stack, square: Square) {
  claim heat_at(stack.with_damper(:closed), square)
    == heat_at(stack.with_damper(:open), square) - 20 + 3 * square.row
}

// Closing the damper never leaves a column's squares further apart in heat, or turns them over.
pub proof fn a_closed_damper_evens_the_heat(stack: Stack, low: Square, high: Square) {
  require low.column == high.column and low.row < high.row
  require stack.kiln.has_square(low) and stack.kiln.has_square(high)

  spec (open, closed) = (stack.with_damper(:open), stack.with_damper(:closed))
  claim 0 < heat_at(closed, low) - heat_at(closed, high) < heat_at(open, low) - heat_at(open, high)
}
