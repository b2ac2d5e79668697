// One firing's worth of work, and the plan that says where its pieces have been put.
import ./kilns { Kiln }
import ./moves { arrange }
import ./parts { Part, Position, ShelfWidth }
import ./pots { Glaze, Pot, Shape }
import ./stack { Stack }

pub data Lot { count: Int, pot: Pot }

pub fn lot(count: Int, maker: Str, glaze: Glaze?, shape: Shape) -> Lot {
  Lot { count, pot: Pot { maker, shape, glaze } }
}

// A piece's id, left and bottom.
pub type Placement = (Int, Position, Position)

// `goals` has the points that each star takes, and `example` is a plan that earns them all.
pub data Job {
  key name: Text,
  title: Text,
  brief: Text,
  kiln: Kiln,
  shelves: List<ShelfWidth>,
  lots: List<Lot>,
  goals: List<Int>,
  example: List<Placement>,
}

// Every shelf and pot, each with its position in this list as its id.
pub fn Job.stock(self) -> List<Part> {
  var stock = List<Part>()
  for width in @shelves { stock.push(Part { id: stock.size, kind: :shelf(width) }) }
  for batch in @lots {
    for _ in 0..batch.count { stock.push(Part { id: stock.size, kind: :pot(batch.pot) }) }
  }

  stock
}

// The pieces that are still on the rack.
pub fn Job.waiting(self, stack: Stack) -> List<Part> {
  @stock().filter(piece => stack.piece(piece.id) is none)
}

pub fn plan_of(stack: Stack) -> List<Placement> {
  stack.pieces().map(piece => (piece.id, piece.left, piece.bottom))
}

// A saved plan could say anything, so this is none unless it uses each piece at most once, and
// the result can stand.
pub fn Job.stack_from(self, plan: [Placement]) -> Stack? {
  stock = @stock()
  var pieces = List<Part>()
  for (id, left, bottom) in plan {
    if pieces.any(piece => piece.id == id) { return none }
    pieces.push((try stock.get(id)).at(left, bottom))
  }

  arrange(@kiln, pieces) catch _ { none }
}
