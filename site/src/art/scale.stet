// The pictures have ten points to a unit. Their origin is the kiln's bottom left corner, so
// everything above the floor has a negative y.
import ../rules/parts { Part, Square }

pub const unit = 10

pub fn x_of(column: Int) -> Int { column * unit }
pub fn y_of(height: Int) -> Int { -height * unit }

// Moves a drawing's origin to the middle of the part's base.
pub fn at_base(part: Part) -> Text {
  "translate({x_of(part.left + part.right()) / 2} {y_of(part.bottom)})"
}

// Moves a drawing's origin to the middle of the square.
pub fn at_square(square: Square) -> Text {
  "translate({x_of(square.column) + unit / 2} {y_of(square.row) - unit / 2})"
}
