// Turns presses and drags, by a mouse or a finger, into moves of the hand.
import page
import ./hand
import ./probe
import ./rules/parts { Part, Square }
import ./studio

// A press becomes a drag once it has moved this many pixels.
const drag_threshold = 6.0

// A piece can be let go this many units outside the chamber, and still land inside.
const slack = 1.5

data Point { x: F64, y: F64 }

// `grip` is the point of the piece that's held, in units from its bottom left corner.
data Press { pointer_id: Int, piece: Part, start: Point, grip: Point, is_dragging: Bool = false }

var press: Press? = none

// A drag that began on a button ends with a click on it, which mustn't count.
pub var has_just_dragged = false

// Where the pointer is in the window, during a drag.
pub var dragged_to: (F64, F64)? = none

// If another tab changes the job or the week, the button that was pressed goes, and its release is
// never heard.
task cancel_for_each_round {
  restart on studio.round

  cancel()
}

pub fn press_on_rack(event: PointerEvent, piece: Part) { begin(event, piece, middle_grip(piece)) }

pub fn press_in_kiln(event: PointerEvent) {
  // Once a finger lifts, the browser would focus whatever was under it, and so select that.
  if event.touch or event.pen { event.prevent_default() }
  if event.button != 0 or @press is not none { return }
  follow(event)
  if hand.held is not none { return }

  point = in_units(event) else return hand.clear()
  part = studio.stack.part_at(square_at(point)) else return hand.clear()
  piece = studio.stack.piece(part.id) else return
  hand.select(piece.id)

  // A pot lands below the pointer, wherever it was gripped, but a shelf follows it exactly.
  grip_y = if piece.is_shelf() { point.y - F64(piece.bottom) } else { 0.5 }
  begin(event, piece, Point { x: point.x - F64(piece.left), y: grip_y })
}

fn begin(event: PointerEvent, piece: Part, grip: Point) {
  if event.button != 0 or @press is not none { return }
  @has_just_dragged = false
  @press = Press { pointer_id: event.id, piece, start: in_pixels(event), grip }
}

pub fn follow(event: PointerEvent) {
  if edit @press is some(press) {
    if press.pointer_id != event.id { return }
    distance = (event.client_x - press.start.x).hypot(event.client_y - press.start.y)
    if not press.is_dragging and distance >= drag_threshold {
      press.is_dragging = true
      hand.pick_up(press.piece)
    }

    if press.is_dragging { @dragged_to = (event.client_x, event.client_y) }
  }

  point = in_units(event)
  probe.choose(square_in_chamber(point))
  aim(point)
}

pub fn follow_from_rack(event: PointerEvent) {
  if @press is not none { follow(event) }
}

fn aim(pointer: Point?) {
  piece = hand.held else return
  point = pointer else return hand.aim_away()
  grip = @press?.grip else middle_grip(piece)
  hand.aim_at(nearest(point.x - grip.x), nearest(point.y - grip.y))
}

pub fn release(event: PointerEvent) {
  if @press?.pointer_id != event.id { return }
  @has_just_dragged = @dragged_to is not none
  (@press, @dragged_to) = (none, none)
  if @has_just_dragged { hand.let_go() }
}

// A piece that was picked up by a click is put down by the next one.
pub fn release_in_kiln(event: PointerEvent) {
  if @press is not none { return release(event) }
  if event.button == 0 { hand.put_down() }
}

pub fn leave_kiln(event: PointerEvent) {
  if event.touch or @press is not none { return }
  probe.choose(none)
  hand.aim_away()
}

// The browser may take a touch over to scroll, and Escape gives a drag up.
pub fn cancel() {
  if @dragged_to is not none {
    hand.clear()
    @has_just_dragged = true
  }

  (@press, @dragged_to) = (none, none)
  probe.choose(none)
}

// Aimed at the very middle of a square, a piece of even width would be as near to two places. So
// it's held a hair to the left, and goes to the same one in every window.
fn middle_grip(piece: Part) -> Point { Point { x: F64(piece.width()) / 2.0 - 0.05, y: 0.5 } }

fn in_pixels(event: PointerEvent) -> Point { Point { x: event.client_x, y: event.client_y } }

// The pointer's distance from the chamber's bottom left corner, unless it's well outside.
fn in_units(event: PointerEvent) -> Point? {
  chamber = try page.rect("#chamber")
  (width, height) = (F64(studio.stack.kiln.width), F64(studio.stack.kiln.height))
  x = (event.client_x - chamber.x) / chamber.width * width
  y = (chamber.y + chamber.height - event.client_y) / chamber.height * height
  if -slack <= x <= width + slack and -slack <= y <= height + slack { Point { x, y } } else { none }
}

fn square_in_chamber(point: Point?) -> Square? {
  under = square_at(try point)
  if studio.stack.kiln.has_square(under) { under } else { none }
}

fn square_at(point: Point) -> Square {
  Square { column: nearest(point.x.floor()), row: nearest(point.y.floor()) }
}

fn nearest(units: F64) -> Int { units.round().to_int_clamped(-99, 99) }
