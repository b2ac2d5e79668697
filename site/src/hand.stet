// The piece that the player is holding or has selected, and what can be done with it.
import ./history
import ./rules/aiming { Direction, first_place, landing, step }
import ./rules/moves { put, remove }
import ./rules/parts { Part }
import ./rules/stack { Stack }
import ./studio
import ./words

// Holding a piece changes nothing until it's let go, so a gesture can be abandoned at any point.
pub var held: Part? = none

// The held piece in the place that it would be put, while it's over the kiln.
pub var aimed: Part? = none

// A saved plan has only ids, so a piece from another job or week would come back as something else.
tested claim if @held is some(piece) { studio.work.stock().get(piece.id)?.kind == piece.kind }
tested claim if @aimed is some(piece) { studio.work.stock().get(piece.id)?.kind == piece.kind }

pub var selected_id: Int? = none

// Why the last thing that the player tried didn't happen.
pub var notice = ""

pub live selected = if @selected_id is some(id) { studio.stack.piece(id) } else { none }

// The piece in the kiln that the player's attention is on.
pub live current: Part? = if @held is none { @selected } else { @aimed }

// The stack as it would be if the held piece were let go now, or else why it can't be.
pub live preview = stack_with(@aimed)
pub live refusal = refusal_of(@aimed)

pub live shown = @preview else studio.stack

fn stack_with(piece: Part?) -> Stack? {
  put(studio.stack, try piece) catch _ { none }
}

fn refusal_of(attempt: Part?) -> Text? {
  piece = try attempt
  _ = put(studio.stack, piece) catch fault { return words.refusal(fault, piece.id) }
  none
}

// Another job or week has other pieces, and it may be opened from another tab.
task empty_for_each_round {
  restart on studio.round

  clear()
}

pub fn clear() {
  (@held, @aimed, @selected_id) = (none, none, none)
  @notice = ""
}

pub fn select(id: Int) {
  clear()
  @selected_id = id
}

pub fn pick_up(piece: Part) {
  clear()
  @held = piece
}

pub fn aim_at(left: Int, row: Int) {
  piece = @held else return
  @aimed = landing(studio.stack, piece, left, row)
}

pub fn aim_anywhere() {
  piece = @held else return
  @aimed = first_place(studio.stack, piece)
  if @aimed is none { @notice = "There's no room left for it anywhere." }
}

pub fn aim_away() { @aimed = none }

// If the piece doesn't fit where it's aimed, it stays in the hand.
pub fn put_down() {
  piece = @aimed else return
  history.change_to(@preview else return)
  select(piece.id)
}

// Ends a drag. A piece that doesn't fit goes back to where it came from, and one that's outside
// the kiln goes to the rack.
pub fn let_go() {
  piece = @held else return
  if @aimed is none { return unload() }
  reason = copy @refusal else return put_down()
  select(piece.id)
  @notice = "{words.title_of(piece)} didn't fit. {reason}"
}

// Sends the held or the selected piece back to the rack, with whatever rests on it.
pub fn unload() {
  piece = @held else @selected else return
  history.change_to(remove(studio.stack, piece.id))
  clear()
}

// Moves the held piece's aim, or else the selected piece.
pub fn nudge(direction: Direction) {
  if @held is not none and @aimed is none { return aim_anywhere() }
  piece = @current else return
  moved = step(studio.stack, piece, direction) else {
    @notice = "There's no room for it further {direction.name}."
    return
  }

  is_held = @held is not none
  @notice = ""
  @aimed = moved
  if not is_held { put_down() }
}
