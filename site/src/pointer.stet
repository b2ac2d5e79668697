// Turns presses and drags, by a mouse or a finger, into moves of the hand.
import page
import ./hand
import ./probe
import ./rules/kilns { Kiln }
import ./rules/parts { Part, Square }
import ./studio

// A press becomes a drag once it has moved this many pixels.
const drag_threshold = 6.0

// A piece can be let go this many units outside the chamber, and still land inside.
const slack = 1.5

// Aimed at the very middle of a square, a piece of even width is as near to two places. The aim
// leans this many units toward the kiln's middle, so that it goes to the same one in every window.
const lean = 0.05

data Point { x: F64, y: F64 }

// `grip` is the point of the piece that's held, in units from its bottom left corner.
data Press { pointer_id: Int, piece: Part, start: Point, grip: Point, is_dragging: Bool = false }

var press: Press? = none

// A drag that began on a button ends with a click on it, which mustn't count.
pub var has_just_dragged = false

// A browser hands a touch to any button that's within the fingertip, even if its middle is on a
// square. This is such a finger, until it lifts.
var stray_id: Int? = none

// Whether the last press that was in the kiln or near it was on a square.
var has_pressed_square = false

// Where the pointer is in the window, during a drag.
pub var dragged_to: (F64, F64)? = none

// If another tab changes the job or the week, the button that was pressed goes, and its release is
// never heard.
task cancel_for_each_round {
  restart on studio.round

  cancel()
}

pub fn press_on_rack(event: PointerEvent, piece: Part) { begin(event, piece, middle_grip(piece)) }

pub fn press_in_kiln(event: PointerEvent) {
  @has_pressed_square = square_under(event, studio.stack.kiln) is not none

  // Once a finger lifts, the browser would focus whatever was under it, and so select that.
  if event.touch or event.pen { event.prevent_default() }
  if event.button != 0 or @press is not none { return }
  follow(event)
  if hand.held is not none { return }

  point = in_units(event, studio.stack.kiln) else return hand.clear()
  part = studio.stack.part_at(square_at(point)) else return hand.clear()
  piece = studio.stack.piece(part.id) else return
  hand.select(piece.id)

  // A pot lands below the pointer, wherever it was gripped, but a shelf follows it exactly.
  grip_y = if piece.is_shelf() { point.y - F64(piece.bottom) } else { 0.5 }
  begin(event, piece, Point { x: point.x - F64(piece.left), y: grip_y })
}

// Any button that can be near a square calls this, and asks `is_meant` of its clicks.
pub fn press_near_kiln(event: PointerEvent) {
  @has_pressed_square = false
  is_on_button = 0.0 <= event.x <= event.width and 0.0 <= event.y <= event.height
  if is_on_button or square_under(event, studio.stack.kiln) is none { return }
  @stray_id = event.id
  press_in_kiln(event)
}

// A click by the keys has no press.
pub fn is_meant(click: PointerEvent) -> Bool { click.click_count == 0 or not @has_pressed_square }

pub fn follow_stray(event: PointerEvent) {
  if @stray_id == event.id { follow(event) }
}

pub fn release_stray(event: PointerEvent) {
  if @stray_id != event.id { return }
  @stray_id = none
  release_in_kiln(event)
}

pub fn cancel_stray(event: PointerEvent) {
  if @stray_id != event.id { return }
  @stray_id = none
  cancel()
}

fn begin(event: PointerEvent, piece: Part, grip: Point) {
  if event.button != 0 or @press is not none { return }
  @has_just_dragged = false
  @press = Press { pointer_id: event.id, piece, start: in_pixels(event), grip }
}

pub fn follow(event: PointerEvent) {
  if edit @press is some(press) {
    if press.pointer_id != event.id { return }
    distance = (event.client_x - press.start.x).hypot(event.client_y - press.start.y)
    if not press.is_dragging and distance >= drag_threshold {
      press.is_dragging = true
      hand.pick_up(press.piece)
    }

    if press.is_dragging { @dragged_to = (event.client_x, event.client_y) }
  }

  probe.choose(square_under(event, studio.stack.kiln))
  aim(in_units(event, studio.stack.kiln))
}

pub fn follow_from_rack(event: PointerEvent) {
  if @press is not none { follow(event) }
}

fn aim(pointer: Point?) {
  piece = hand.held else return
  point = pointer else return hand.aim_away()
  grip = @press?.grip else middle_grip(piece)
  is_right_of_middle = point.x > F64(studio.stack.kiln.width) / 2.0 + lean
  across = if is_right_of_middle { point.x - lean } else { point.x + lean }
  hand.aim_at(nearest(across - grip.x), nearest(point.y - grip.y))
}

pub fn release(event: PointerEvent) {
  if @press?.pointer_id != event.id { return }
  @has_just_dragged = @dragged_to is not none
  (@press, @dragged_to) = (none, none)
  if @has_just_dragged { hand.let_go() }
}

// A piece that was picked up by a click is put down by the next one.
pub fn release_in_kiln(event: PointerEvent) {
  if @press is not none { return release(event) }
  if event.button == 0 { hand.put_down() }
}

pub fn leave_kiln(event: PointerEvent) {
  if event.touch or @press is not none { return }
  probe.choose(none)
  hand.aim_away()
}

// The browser may take a touch over to scroll, and Escape gives a drag up.
pub fn cancel() {
  if @dragged_to is not none {
    hand.clear()
    @has_just_dragged = true
  }

  (@press, @dragged_to) = (none, none)
  probe.choose(none)
}

fn middle_grip(piece: Part) -> Point { Point { x: F64(piece.width()) / 2.0, y: 0.5 } }

fn in_pixels(event: PointerEvent) -> Point { Point { x: event.client_x, y: event.client_y } }

// The pointer's distance from the chamber's bottom left corner, unless it's well outside.
fn in_units(event: PointerEvent, kiln: Kiln) -> Point? {
  chamber = try page.rect("#chamber")
  (width, height) = (F64(kiln.width), F64(kiln.height))
  x = (event.client_x - chamber.x) / chamber.width * width
  y = (chamber.y + chamber.height - event.client_y) / chamber.height * height
  if -slack <= x <= width + slack and -slack <= y <= height + slack { Point { x, y } } else { none }
}

// The square that the pointer's middle is on, whichever element the browser gave the event to.
pub fn square_under(event: PointerEvent, kiln: Kiln) -> Square? {
  under = square_at(try in_units(event, kiln))
  if kiln.has_square(under) { under } else { none }
}

fn square_at(point: Point) -> Square {
  Square { column: nearest(point.x.floor()), row: nearest(point.y.floor()) }
}

fn nearest(units: F64) -> Int { units.round().to_int_clamped(-99, 99) }
