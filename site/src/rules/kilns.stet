// The studio's kilns. Each is hottest on the floor by a fire, where it reaches `peak`, and it loses
// `per_row` degrees for each unit upward and `per_column` for each unit sideways.
import json { Json }
import ./parts { Part, Square }
import ./pots { Length }

pub table Kiln | label: Str | width: Length | height: Length | peak: Int | per_row: Int
    | per_column: Int {
  small  | "The little kiln" | 15 | 11 | 1336 | 14 | 9
  gas    | "The gas kiln"    | 22 | 15 | 1338 | 10 | 8
  wood   | "The wood kiln"   | 26 | 13 | 1339 | 5  | 7
  bottle | "The bottle kiln" | 17 | 19 | 1338 | 9  | 4
}

// Every kiln has one in its flue. Closing it evens out the heat.
pub type Damper = open | closed
Damper is Json

// The columns that have a fire under them.
pub fn Kiln.fires(self) -> List<Int> {
  match self {
    :small => [7]
    :gas => [1, 20]
    :wood => [1]
    :bottle => [8]
  }
}

pub fn Kiln.contains(self, part: Part) -> Bool {
  0 <= part.left and part.right() <= @width and 0 <= part.bottom and part.top() <= @height
}

pub fn Kiln.has_square(self, square: Square) -> Bool {
  0 <= square.column < @width and 0 <= square.row < @height
}
