// Where a pointer is in the kiln's chamber, whichever element the browser gave its event to.
import page
import ./rules/kilns { Kiln }
import ./rules/parts { Square }

// A piece can be let go this many units outside the chamber, and still land inside.
const slack = 1.5

// It's in units, to the right and upward.
pub data Point { x: F64, y: F64 }

// The pointer's distance from the chamber's bottom left corner, unless it's well outside.
pub fn point_under(event: PointerEvent, kiln: Kiln) -> Point? {
  chamber = try page.rect("#chamber")
  (width, height) = (F64(kiln.width), F64(kiln.height))
  x = (event.client_x - chamber.x) / chamber.width * width
  y = (chamber.y + chamber.height - event.client_y) / chamber.height * height
  if -slack <= x <= width + slack and -slack <= y <= height + slack { Point { x, y } } else { none }
}

// The square that the pointer's middle is on.
pub fn square_under(event: PointerEvent, kiln: Kiln) -> Square? {
  under = square_at(try point_under(event, kiln))
  if kiln.has_square(under) { under } else { none }
}

pub fn square_at(point: Point) -> Square {
  Square { column: nearest(point.x.floor()), row: nearest(point.y.floor()) }
}

pub fn nearest(units: F64) -> Int { units.round().to_int_clamped(-99, 99) }
