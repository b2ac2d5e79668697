// The things that go in a kiln, and how they lie next to each other. The kiln is a grid of squares,
// counted from its bottom left corner, and each part fills a rectangle of them.
import ./pots { Glaze, Length, Pot }

// This reaches past every square of a part, wherever the part is.
pub type Coordinate = Int where -9999 <= it <= 9999

pub data Square { column: Coordinate, row: Coordinate }

// A part that's being moved can stick out of the kiln, but never by this much.
pub type Position = Int where -999 <= it <= 999

// A shelf has room for a post under each end.
pub type ShelfWidth = Int where 2 <= it <= 99

pub type Kind = pot(Pot) | shelf(width: ShelfWidth) | post(height: Length)

// Pots and shelves are the pieces that the player moves. A post has the id of the shelf it holds.
pub data Part { id: Int, kind: Kind, left: Position = 0, bottom: Position = 0 }

pub fn Part.width(self) -> Length {
  match @kind {
    :pot(pot) => pot.shape.width
    :shelf(width) => width
    :post(_) => 1
  }
}

pub fn Part.height(self) -> Length {
  match @kind {
    :pot(pot) => pot.shape.height
    :shelf(_) => 1
    :post(height) => height
  }
}

pub fn Part.right(self) -> Int { @left + @width() }
pub fn Part.top(self) -> Int { @bottom + @height() }

pub fn Part.is_pot(self) -> Bool { @kind is :pot(_) }
pub fn Part.is_shelf(self) -> Bool { @kind is :shelf(_) }
pub fn Part.is_post(self) -> Bool { @kind is :post(_) }
pub fn Part.is_bowl(self) -> Bool { @kind is :pot(pot) and pot.shape.is_bowl }
pub fn Part.is_glazed(self) -> Bool { @kind is :pot(pot) and pot.glaze is not none }

pub fn Part.pot(self) -> Pot? {
  if @kind is :pot(pot) { pot } else { none }
}

pub fn Part.glaze(self) -> Glaze? {
  if @kind is :pot(pot) { pot.glaze } else { none }
}

pub fn Part.at(self, left: Position, bottom: Position) -> Part { Part { ..self, left, bottom } }

pub fn Part.spans(self, column: Int) -> Bool { @left <= column < @right() }

pub fn Part.covers(self, square: Square) -> Bool {
  claim result == fills(self, square.column, square.row)

  @spans(square.column) and @bottom <= square.row < @top()
}

// Where a side is an even number of units long, this leans left and down.
pub fn Part.middle(self) -> Square {
  claim @covers(result)

  // It has as many of the part's squares to its right as to its left, or else one more, and the
  // same goes for above and below.
  claim 0 <= (@right() - 1 - result.column) - (result.column - @left) <= 1
  claim 0 <= (@top() - 1 - result.row) - (result.row - @bottom) <= 1

  Square { column: @left + (@width() - 1) / 2, row: @bottom + (@height() - 1) / 2 }
}

// Whether the whole of this part's base is on the shelf.
pub fn Part.stands_on(self, shelf: Part) -> Bool {
  claim result
    == (shelf.kind is :shelf(_)
      and every column in @left..@right() { fills(shelf, column, @bottom - 1) })

  shelf.is_shelf() and @bottom == shelf.top() and shelf.left <= @left and @right() <= shelf.right()
}

// A bowl nests in the middle of one that's at least as wide, and sits one unit higher.
pub fn Part.nests_in(self, outer: Part) -> Bool {
  spec left_margin = @left - outer.left
  spec right_margin = outer.right() - @right()
  claim result
    == (@kind is :pot(inner_pot)
      and outer.kind is :pot(outer_pot)
      and inner_pot.shape.is_bowl
      and outer_pot.shape.is_bowl
      and 0 <= left_margin == right_margin
      and @bottom - outer.bottom == 1)

  @is_bowl()
    and outer.is_bowl()
    and @width() <= outer.width()
    and @left + @right() == outer.left + outer.right()
    and @bottom == outer.bottom + 1
}

// Whether this is a post directly under the shelf, in that column.
pub fn Part.props(self, shelf: Part, column: Int) -> Bool {
  claim result
    == (@kind is :post(_)
      and fills(self, column, shelf.bottom - 1)
      and not fills(self, column, shelf.bottom))

  @is_post() and @left == column and @top() == shelf.bottom
}

// The units of clear space between two parts. It's 0 if they touch, even at a corner, and negative
// if they overlap.
pub fn gap(a: Part, b: Part) -> Int {
  claim (result < 0) == overlap(a, b)
  claim (result <= 0) == touch(a, b)

  across = max(a.left - b.right(), b.left - a.right())
  upward = max(a.bottom - b.top(), b.bottom - a.top())
  max(across, upward)
}

// Whether a square is one of the part's own. This uses none of the methods above, so that the
// claims that are written with it would notice a slip in one.
pub spec fn fills(part: Part, column: Int, row: Int) -> Bool {
  (across, upward) = (column - part.left, row - part.bottom)
  match part.kind {
    :pot(pot) => 0 <= across < pot.shape.width and 0 <= upward < pot.shape.height
    :shelf(width) => 0 <= across < width and upward == 0
    :post(height) => across == 0 and 0 <= upward < height
  }
}

pub spec fn overlap(a: Part, b: Part) -> Bool {
  a.left < b.right() and b.left < a.right() and a.bottom < b.top() and b.bottom < a.top()
}

pub spec fn touch(a: Part, b: Part) -> Bool {
  a.left <= b.right() and b.left <= a.right() and a.bottom <= b.top() and b.bottom <= a.top()
}

// Every other claim takes these tests on trust.
pub proof fn kinds_are_told_apart(part: Part) {
  claim match part.kind {
    :pot(pot) => part.is_pot()
      and not part.is_shelf()
      and not part.is_post()
      and part.is_bowl() == pot.shape.is_bowl
      and part.glaze() == pot.glaze
      and part.pot() == pot
    :shelf(_) => part.is_shelf() and not part.is_pot() and not part.is_post()
    :post(_) => part.is_post() and not part.is_pot() and not part.is_shelf()
  }

  claim part.is_pot() or (not part.is_bowl() and part.glaze() is none and part.pot() is none)
  claim part.is_glazed() == (part.glaze() is not none)
}

// A bowl can be centered exactly in any bowl that's at least as wide. One of an even width
// couldn't.
pub proof fn bowls_have_a_middle_column(part: Part) {
  claim if part.is_bowl() { part.width() % 2 == 1 }
}
