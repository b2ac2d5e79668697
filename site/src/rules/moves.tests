import ./samples { bare, little_kiln, post, shelf }

fn posts(stack: Stack) -> List<Part> { stack.parts.filter(part => part.is_post()) }
fn ids(stack: Stack) -> List<Int> { stack.pieces().map(piece => piece.id).sorted() }

test "each post reaches down to the nearest shelf, or else to the floor" {
  stack = little_kiln([shelf(0, 8, 0, 3), shelf(1, 8, 5, 7)])
  expect posts(stack) == [post(0, 3, 0, 0), post(0, 3, 7, 0), post(1, 3, 5, 4), post(1, 7, 12, 0)]
}

test "a shelf that's slid in under another takes its posts" {
  stack = put(little_kiln([shelf(0, 8, 0, 7)]), shelf(1, 8, 0, 2))
  expect posts(stack) == [post(0, 4, 0, 3), post(0, 4, 7, 3), post(1, 2, 0, 0), post(1, 2, 7, 0)]
}

test "a shelf is refused if it or its posts would hit a pot, or it has no room for posts" {
  stack = little_kiln([bare(0, :mug, 6, 0)])
  expect fits(stack, shelf(1, 8, 2, 3))
  expect put(stack, shelf(1, 8, 2, 2)) fails :collision(_, _)
  expect put(stack, shelf(1, 8, 0, 5)) fails :collision(_, _)
  expect put(Stack.empty(:small, :open), shelf(1, 8, 0, 0)) fails :unsupported(_)
}

test "a shelf that's moved carries its pots and their nests, and nothing else" {
  under = bare(3, :cup, 3, 0)
  stack =
    little_kiln([shelf(0, 8, 0, 3), bare(1, :soup_bowl, 1, 4), bare(2, :rice_bowl, 2, 5), under])
  moved = put(stack, shelf(0, 8, 1, 6))
  expect moved.pots() == [under, bare(1, :soup_bowl, 2, 7), bare(2, :rice_bowl, 3, 8)]
  expect put(stack, shelf(0, 8, 0, 8)) fails :outside(_)
}

test "taking a shelf out takes all that rests on it, and leaves what's under it" {
  stack = little_kiln([
    shelf(0, 8, 0, 3), shelf(1, 8, 5, 7), bare(2, :cup, 9, 8), bare(3, :cup, 1, 4),
    bare(4, :cup, 2, 0),
  ])
  expect ids(remove(stack, 0)) == [4]
  expect ids(remove(stack, 1)) == [0, 3, 4]
  expect remove(stack, 9) == stack
}

type Small = Int where 0 <= it <= 11
type Move = put(which: Small, left: Small, bottom: Small) | remove(which: Small)

const stock: List<Part> = [
  shelf(0, 5, 0, 0), shelf(1, 7, 0, 0), shelf(2, 9, 0, 0), bare(3, :soup_bowl, 0, 0),
  bare(4, :soup_bowl, 0, 0), bare(5, :cup, 0, 0),
]

test "no move loses a piece or doubles one, and any piece can be taken out" (moves: List<Move>) {
  var stack =
    little_kiln([stock[2].at(0, 2), stock[3].at(1, 3), stock[4].at(1, 4), stock[0].at(7, 6)])
  for move in moves {
    before = ids(stack)
    match move {
      :put(which, left, bottom) => {
        piece = stock[which % stock.size]
        stack = put(stack, piece.at(left, bottom)) catch _ { continue }
        expect ids(stack) == (before.filter(id => id != piece.id) + [piece.id]).sorted()
      }
      :remove(which) => {
        stack = remove(stack, which)
        expect ids(stack).all(id => before.has(id) and id != which)
      }
    }
  }
}

test "a loaded shelf that's put far outside the kiln is refused" {
  stack = little_kiln([shelf(0, 8, 0, 3), bare(1, :cup, 4, 4)])
  expect put(stack, shelf(0, 8, 999, 3)) fails :outside(_)
  expect put(stack, shelf(0, 8, 0, 999)) fails :outside(_)
}
