// What there is to stack in a job or a week, and the stack that a plan makes of it.
import ./kilns { Kiln }
import ./moves { arrange, put, remove, stand_alone_in }
import ./parts { Kind, Part, ShelfWidth }
import ./plan { Plan, plan_of }
import ./pots { Glaze, Pot, Shape }
import ./stack { Stack }

pub data Lot { count: Int, pot: Pot }

pub fn lot(count: Int, maker: Str, glaze: Glaze?, shape: Shape) -> Lot {
  Lot { count, pot: Pot { maker, shape, glaze } }
}

pub data Work { kiln: Kiln, shelves: List<ShelfWidth>, lots: List<Lot> }

// Every shelf and pot, each with its position in this list as its id.
pub fn Work.stock(self) -> List<Part> {
  claim result.map(piece => piece.kind) == @rack()
  claim every i, piece in result { piece.id == i and not piece.is_post() }

  var stock = List<Part>()
  for at, width in @shelves {
    invariant stock.map(piece => piece.kind) == rack_of(@shelves[..at], [])

    stock.push(Part { id: stock.size, kind: :shelf(width) })
  }

  for at, batch in @lots {
    for done in 0..batch.count {
      invariant stock.map(piece => piece.kind)
        == rack_of(@shelves, @lots[..at]) + copies(batch.pot, done)

      stock.push(Part { id: stock.size, kind: :pot(batch.pot) })
    }
  }

  stock
}

// What each id stands for.
pub spec fn Work.rack(self) -> List<Kind> { rack_of(@shelves, @lots) }

pub spec fn rack_of(shelves: [ShelfWidth], lots: [Lot]) -> List<Kind> {
  shelves.map(width => Kind.shelf(width)) + lots.flat_map(batch => copies(batch.pot, batch.count))
}

pub spec fn copies(pot: Pot, count: Int) -> List<Kind> {
  range_list(0, count).map(_ => Kind.pot(pot))
}

pub spec fn Work.supplies(self, piece: Part) -> Bool { @rack().get(piece.id) == piece.kind }

// Whether the stack is in this work's kiln, and each of its pieces is one from its rack.
pub spec fn Work.owns(self, stack: Stack) -> Bool {
  stack.kiln == @kiln and every piece in stack.pieces() { @supplies(piece) }
}

pub proof fn moves_keep_to_the_rack(work: Work, stack: Stack, piece: Part) {
  require work.owns(stack) and work.supplies(piece) and not piece.is_post()
  claim if put(stack, piece) returns changed { work.owns(changed) }
  claim if remove(stack, piece.id) returns changed { work.owns(changed) }
}

// The pieces that are still on the rack.
pub fn Work.waiting(self, stack: Stack) -> List<Part> {
  claim every piece in result { @supplies(piece) and not piece.is_post() }

  // Each piece is on the rack or in the kiln, and never both.
  claim every id in 0..@rack().size {
    result.any(piece => piece.id == id) != stack.pieces().any(piece => piece.id == id)
  }

  @stock().filter(piece => stack.piece(piece.id) is none)
}

// A saved plan could say anything, so this is none unless it uses each piece at most once, and
// the result can stand.
pub fn Work.stack_from(self, plan: Plan) -> Stack? {
  claim if result is some(stack) { @owns(stack) and plan_of(stack) == plan }

  // The page saves each move and loads it again, so a stack has to come back as it went.
  claim every saved: Stack {
    if @owns(saved) and plan_of(saved).placements == plan.placements {
      result is some(stack) and stack.pieces() == saved.pieces()
    }
  }

  stock = @stock()
  var pieces = List<Part>()
  for at, (id, left, bottom) in plan.placements {
    invariant pieces.map(piece => (piece.id, piece.left, piece.bottom)) == plan.placements[..at]
    invariant every piece in pieces { @supplies(piece) and not piece.is_post() }

    if pieces.any(piece => piece.id == id) { return none }
    pieces.push((try stock.get(id)).at(left, bottom))
  }

  prove every saved: Stack {
    if @owns(saved) and plan_of(saved).placements == plan.placements {
      pieces == saved.pieces() and stand_alone_in(pieces, saved)
    }
  }

  arrange(@kiln, pieces, plan.damper) catch _ { none }
}

// The stack that the page shows, whatever was saved.
pub fn Work.stack_or_empty(self, plan: Plan) -> Stack {
  claim @owns(result) and result.damper == plan.damper
  claim if @stack_from(plan) is some(stack) { result == stack } else { result.parts.is_empty() }

  @stack_from(plan) else Stack.empty(@kiln, plan.damper)
}
