// Turns presses and drags, by a mouse or a finger, into moves of the hand.
import ./chamber { Point, nearest, point_under, square_at, square_under }
import ./hand
import ./probe
import ./rules/parts { Part }
import ./studio

// A press becomes a drag once it has moved this many pixels.
const drag_threshold = 6.0

// Aimed at the very middle of a square, a piece of even width is as near to two places. The aim
// leans this many units toward the kiln's middle, so that it goes to the same one in every window.
const lean = 0.05

// A place in the window.
type Pixel = (F64, F64)

// `grip` is the point of the piece that's held, from its bottom left corner.
data Press { pointer_id: Int, piece: Part, start: Pixel, grip: Point }

// One pointer at a time can press a piece. It goes through these in order, or straight back to
// `idle` if it lifts without dragging. `dropped` lasts until the next press.
type Gesture = idle | pressing(Press) | dragging(Press, to: Pixel) | dropped

var gesture = Gesture.idle

live press: Press? = match @gesture {
  :pressing(press) | :dragging(press, _) => press
  :idle | :dropped => none
}

pub live dragged_to: Pixel? = if @gesture is :dragging(_, to) { to } else { none }

// A drag that began on a button ends with a click on it, which mustn't count.
pub live has_just_dragged = @gesture is :dropped

// If another tab changes the job or the week, the button that was pressed goes, and its release is
// never heard.
task cancel_for_each_round {
  restart on studio.round

  cancel()
}

pub fn press_on_rack(event: PointerEvent, piece: Part) { begin(event, piece, middle_grip(piece)) }

pub fn press_in_kiln(event: PointerEvent) {
  // Once a finger lifts, the browser would focus whatever was under it, and so select that.
  if event.touch or event.pen { event.prevent_default() }
  if event.button != 0 or @press is not none { return }
  follow(event)
  if hand.held is not none { return }

  point = point_under(event, studio.stack.kiln) else return hand.clear()
  part = studio.stack.part_at(square_at(point)) else return hand.clear()
  piece = studio.stack.piece(part.id) else return
  hand.select(piece.id)

  // A pot lands below the pointer, wherever it was gripped, but a shelf follows it exactly.
  grip_y = if piece.is_shelf() { point.y - F64(piece.bottom) } else { 0.5 }
  begin(event, piece, Point { x: point.x - F64(piece.left), y: grip_y })
}

fn begin(event: PointerEvent, piece: Part, grip: Point) {
  if event.button != 0 or @press is not none { return }
  @gesture = :pressing(Press { pointer_id: event.id, piece, start: pixel_of(event), grip })
}

pub fn follow(event: PointerEvent) {
  if copy @press is some(press) {
    if press.pointer_id != event.id { return }
    move_press(press, pixel_of(event))
  }

  probe.choose(square_under(event, studio.stack.kiln))
  aim(point_under(event, studio.stack.kiln))
}

pub fn follow_from_rack(event: PointerEvent) {
  if @press is not none { follow(event) }
}

fn move_press(press: Press, to: Pixel) {
  if @gesture is :pressing(_) {
    if (to.0 - press.start.0).hypot(to.1 - press.start.1) < drag_threshold { return }
    hand.pick_up(press.piece)
  }

  @gesture = :dragging(press, to)
}

fn aim(pointer: Point?) {
  piece = hand.held else return
  point = pointer else return hand.aim_away()
  grip = @press?.grip else middle_grip(piece)
  is_right_of_middle = point.x > F64(studio.stack.kiln.width) / 2.0 + lean
  across = if is_right_of_middle { point.x - lean } else { point.x + lean }
  hand.aim_at(nearest(across - grip.x), nearest(point.y - grip.y))
}

pub fn release(event: PointerEvent) {
  if @press?.pointer_id != event.id { return }
  if end_press() { hand.let_go() }
}

// A piece that was picked up by a click is put down by the next one.
pub fn release_in_kiln(event: PointerEvent) {
  if @press is not none { return release(event) }
  if event.button == 0 { hand.put_down() }
}

pub fn leave_kiln(event: PointerEvent) {
  if event.touch or @press is not none { return }
  probe.choose(none)
  hand.aim_away()
}

// The browser may take a touch over to scroll, and Escape gives a drag up.
pub fn cancel() {
  if @press is not none and end_press() { hand.clear() }
  probe.choose(none)
}

// Returns true if it had become a drag.
fn end_press() -> Bool {
  was_drag = @gesture is :dragging(_, _)
  @gesture = if was_drag { :dropped } else { :idle }
  was_drag
}

fn middle_grip(piece: Part) -> Point { Point { x: F64(piece.width()) / 2.0, y: 0.5 } }

fn pixel_of(event: PointerEvent) -> Pixel { (event.client_x, event.client_y) }
