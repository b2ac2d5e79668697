// A browser hands a touch to any button that's within the fingertip, even if its middle is on one
// of the kiln's squares. A button from here gives such a touch back to the kiln.
import ./chamber { square_under }
import ./pointer
import ./studio

// Where the last press in or near the kiln came down. A stray is a finger that's on a square but
// was handed to a button, and it becomes `on_square` as it lifts.
type Landing = off_squares | on_square | stray(pointer_id: Int)

var landing = Landing.off_squares

// Any button that can be near a square is one of these. `on.choose` is a click that was meant.
pub view NearKilnButton(on.choose, children: view(), ...button) {
  <button on.pointerdown={press_button(event)} on.click={if is_meant(event) { on.choose() }} ...>
    children()
  </button>
}

fn press_button(event: PointerEvent) {
  is_on_button = 0.0 <= event.x <= event.width and 0.0 <= event.y <= event.height
  if is_on_button or not is_on_square(event) { return note(:off_squares) }
  @landing = :stray(event.id)
  pointer.press_in_kiln(event)
}

// A button may be handed just the click of a press that the kiln got.
pub fn press_kiln(event: PointerEvent) {
  note(if is_on_square(event) { :on_square } else { :off_squares })
  pointer.press_in_kiln(event)
}

// Another finger mustn't make the page lose track of a stray that's still down.
fn note(landed: Landing) {
  if @landing is not :stray(_) { @landing = landed }
}

fn is_on_square(event: PointerEvent) -> Bool { square_under(event, studio.stack.kiln) is not none }

// A click by the keys has no press.
fn is_meant(click: PointerEvent) -> Bool { click.click_count == 0 or @landing != :on_square }

// The rest of a stray's events go to its button too, which may be gone before it lifts. So the page
// passes on all that it hears, and these pick out the stray's.
pub fn follow(event: PointerEvent) {
  if @landing == :stray(event.id) { pointer.follow(event) }
}

pub fn lift(event: PointerEvent, is_canceled: Bool) {
  if @landing != :stray(event.id) { return }
  @landing = :on_square
  if is_canceled { pointer.cancel() } else { pointer.release_in_kiln(event) }
}
