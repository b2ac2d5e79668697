// Short ways for tests to write parts and stacks.
import random
import ./aiming { landing }
import ./moves { arrange, put }
import ./parts { Part, Position, ShelfWidth }
import ./plan { Placement, with_damper_open }
import ./pots { Glaze, Length, Pot, Shape }
import ./stack { Stack }
import ./work { Work }

// A job's position in the list of jobs, for a test to generate.
pub type JobNumber = Int where 0 <= it <= 7

// In the first job, the plum cup is safe either way, and the honey mug only with the damper closed.
pub const cup_and_mug: List<Placement> = [(3, 3, 0), (4, 10, 0)]

pub fn bare(id: Int, shape: Shape, left: Position, bottom: Position) -> Part {
  Part { id, kind: :pot(Pot { maker: "Bo", shape }), left, bottom }
}

pub fn glazed(id: Int, glaze: Glaze, shape: Shape, left: Position, bottom: Position) -> Part {
  Part { id, kind: :pot(Pot { maker: "Ines", shape, glaze }), left, bottom }
}

pub fn shelf(id: Int, width: ShelfWidth, left: Position, bottom: Position) -> Part {
  Part { id, kind: :shelf(width), left, bottom }
}

pub fn post(id: Int, height: Length, left: Position, bottom: Position) -> Part {
  Part { id, kind: :post(height), left, bottom }
}

pub fn little_kiln(pieces: [Part]) -> Stack { arrange(:small, pieces, :open) }

pub fn stack_of(work: Work, placements: [Placement]) -> Stack {
  work.stack_from(with_damper_open(placements)) else panic("the test's stack can't stand")
}

// Each try drops any of the pieces anywhere, and moves it if it's already in the kiln.
pub fn drop_at_random(edit stack: Stack, work: Work, tries: Int, edit rng: random.Rng) {
  stock = work.stock()
  for _ in 0..tries {
    piece = stock[rng.below(stock.size)]
    place = landing(stack, piece, rng.below(work.kiln.width), rng.below(work.kiln.height))
    stack = put(stack, place) catch _ { continue }
  }
}

// The whole rack is dropped in at random, with bowls aimed into nests and pots up against them.
pub fn crammed(work: Work, seed: Int) -> Stack {
  var rng = random.new(seed), stack = Stack.empty(work.kiln, :open), pieces = work.stock()
  rng.shuffle(edit pieces)
  for piece in pieces.sorted_by(piece => (piece.is_pot(), not piece.is_bowl())) {
    for _ in 0..if piece.is_shelf() { 1 } else { 4 } {
      var (left, row) = (rng.below(work.kiln.width), rng.below(work.kiln.height))
      if rng.choice(stack.pots()) is some(other) and rng.chance(0.7) {
        is_nesting = piece.is_bowl() and rng.chance(0.7)
        beside = if rng.chance(0.5) { other.right() } else { other.left - piece.width() }
        (left, row) = (if is_nesting { other.left } else { beside }, other.bottom)
      }

      stack = put(stack, landing(stack, piece, left, row)) catch _ { continue }
      break
    }
  }

  stack
}
