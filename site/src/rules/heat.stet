// How hot each square gets. Heat rises from the fires, and each crowded shelf keeps some of it from
// the squares above.
import ./kilns { Kiln }
import ./parts { Part, Square }
import ./stack { Stack }

// A shelf is crowded when pots cover more of it than this.
pub const roomy_percent = 50

pub fn heat_at(stack: Stack, square: Square) -> Int {
  spec open = open_heat(stack.kiln, square)
  spec is_shaded = any shelf in surfaces(stack) {
    is_over(square, shelf) and covered_percent(stack, shelf) > roomy_percent
  }

  claim if is_shaded { result < open } else { result == open }

  open_heat(stack.kiln, square) - held_back_from(stack, square)
}

// The heat that a square would reach in an empty kiln.
pub fn open_heat(kiln: Kiln, square: Square) -> Int {
  distance =
    kiln.fires().map(fire => (square.column - fire).abs()).min() else panic("every kiln has a fire")
  kiln.peak - kiln.per_row * square.row - kiln.per_column * distance
}

pub fn held_back_from(stack: Stack, square: Square) -> Int {
  surfaces(stack).sum(shelf => if is_over(square, shelf) { held_back_by(stack, shelf) } else { 0 })
}

// A shelf holds back a degree for each percent by which it's crowded.
pub fn held_back_by(stack: Stack, shelf: Part) -> Int {
  max(0, covered_percent(stack, shelf) - roomy_percent)
}

// A nest of bowls covers only as much as its lowest bowl.
pub fn covered_percent(stack: Stack, shelf: Part) -> Int {
  covered = stack.parts.sum(part => if part.is_pot() and part.stands_on(shelf) {
    Int(part.width())
  } else {
    0
  })

  covered * 100 / shelf.width()
}

// The floor can be crowded too, so it counts as a shelf that's just under the kiln.
pub fn surfaces(stack: Stack) -> List<Part> {
  [Part { id: -1, kind: :shelf(stack.kiln.width), bottom: -1 }] + stack.shelves()
}

fn is_over(square: Square, shelf: Part) -> Bool {
  shelf.spans(square.column) and square.row >= shelf.top()
}
