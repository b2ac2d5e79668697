// Says all that decides the fate of the piece that's held or selected.
import icons { Icon }
import page { Rect }
import ./art/arrows { arrow_for }
import ./burn
import ./commands
import ./hand
import ./pointer
import ./rules/aiming { Direction }
import ./rules/parts { Part }
import ./rules/stack { Stack }
import ./studio
import ./term_saves
import ./term_words
import ./words

pub view Inspector() {
  live trouble = hand.refusal else hand.notice
  live has_piece = hand.held is not none or hand.selected is not none or burn.inspected is not none

  // While pieces are being picked, it doesn't shrink unless its width changes. If the page were
  // scrolled to its foot, shrinking would pull the kiln down.
  var held_box: Rect? = none

  task hold_height {
    restart on @has_piece

    @held_box = none
    if not @has_piece { return }
    await page.watch_rect(".inspector", box => {
      @held_box = if @held_box is none or box?.width == @held_box?.width { box } else { none }
    })
  }

  <section
    class="inspector"
    aria-label="Inspector"
    style.--tallest="{@held_box?.height else 0.0}px"
  >
    <div class="facts" role="status">
      if burn.firing is some(firing) {
        <Aftermath stack={firing.stack}/>
      } else if hand.current is some(piece) and hand.refusal is none {
        <Facts stack={hand.shown} piece={piece}/>
      } else if hand.held is some(piece) {
        <h3>
          {words.title_of(piece)}
          if piece.is_pot() {
            " " <small>"{piece.width()} × {piece.height()}, {words.need_of(piece)}"</small>
          }
        </h3>
        <Notes piece={piece}/>
        if @trouble.is_empty() {
          <p>
            if pointer.dragged_to is none {
              "Choose its place in the kiln."
            } else {
              "Let go in the kiln to load it, or out here to leave it on the rack."
            }
          </p>
        }
      } else {
        <Hint/>
      }
      if not @trouble.is_empty() { <p class="trouble">{@trouble}</p> }
    </div>
    if commands.is_available(:unload) { <Handling/> }
  </section>
}

// Does by buttons all that a drag or the keys can.
view Handling() {
  <div class="handling">
    <div class="segmented" role="group" aria-label="Move">
      for direction in Direction.all {
        <button class="icon" aria-label="Move {direction.name}" on.click={hand.nudge(direction)}>
          <Icon name={arrow_for(direction)}/>
        </button>
      }
    </div>
    if hand.preview is not none {
      <button class="small" on.click={hand.put_down()}>"Put it here"</button>
    } else {
      <button class="small" on.click={hand.unload()}>"Back to the rack"</button>
    }
  </div>
}

view Facts(stack: Stack, piece: Part) {
  if piece.is_shelf() {
    <h3>{words.title_of(piece)}</h3>
    <p>{words.height_report(stack, piece)}</p>
    <p>{words.crowding_report(stack, piece)}</p>
  } else {
    <h3>{words.title_of(piece)} " " <small>{words.need_of(piece)}</small></h3>
    <p>{words.heat_report(stack, piece)}</p>
    if words.stuck_to(stack, piece) is some(neighbors) {
      <p class="trouble">"It's touching {neighbors}, and will fuse."</p>
    }
    <Notes piece={piece}/>
  }
}

view Notes(piece: Part) {
  if studio.term_pot(piece) is some(pot) {
    notes = term_words.notes_on(pot, term_saves.term)
    if not notes.is_empty() { <p class="notes">{notes}</p> }
  }
}

view Aftermath(stack: Stack) {
  if burn.inspected is some(fired) {
    <h3>{words.title_of(fired.pot)} " " <small>{words.need_of(fired.pot)}</small></h3>
    <p>{words.heat_report(stack, fired.pot)}</p>
    <p class.trouble={not fired.outcome.is_good}>
      {words.explanation(stack, fired)}
      if studio.term_pot(fired.pot) is some(pot) { " {term_words.fate_report(pot, fired.outcome)}" }
    </p>
  } else if burn.is_open {
    <h3>"The kiln is open"</h3>
    <p>"Pick any pot to see the heat that it had, and why it came out as it did."</p>
  } else {
    <h3>"The kiln is heating"</h3>
    <p>"There's nothing to do now but wait."</p>
  }
}

view Hint() {
  if studio.stack.parts.is_empty() {
    <h3>"The kiln is empty"</h3>
    <p>"Drag in shelves and pots from the rack, or pick one and then its place."</p>
  } else {
    <h3>"Nothing is selected"</h3>
    <p>"Pick any pot or shelf to inspect it, or point at a square to read its heat."</p>
  }
}
