// The work that's waiting, sorted by the heat that it needs, and the spare shelves.
import page
import ./art/pieces { PartArt }
import ./art/scale { unit }
import ./hand
import ./pointer
import ./rules/firing { bare_heat }
import ./rules/parts { Part }
import ./rules/pots { Pot }
import ./rules/score { worth }
import ./rules/work { Work }
import ./rules/zones { Cone }
import ./studio
import ./term_saves
import ./term_words
import ./words

// How far each pot in a lot is drawn from the one in front of it.
const overlap_step = 14

pub view Rack() {
  live stock = studio.work.stock()
  live size = extent(studio.work)

  <section
    class="rack"
    class.is-term={studio.round is :week(_)}
    aria-label="The rack"
    style.--across={@size.0}
    style.--upward={@size.1}
  >
    <Row title="Shelves" need="posts included" pieces={@stock.filter(piece => piece.is_shelf())}/>
    for cone in Cone.all.reversed() {
      <Row
        title={cone.zone.label}
        need={words.range_of(cone)}
        pieces={@stock.filter(piece => piece.glaze()?.cone == cone)}
        data-zone={cone.zone.name}
      />
    }
    <Row
      title="Bare"
      need="{bare_heat}° or more"
      pieces={@stock.filter(piece => piece.is_pot() and not piece.is_glazed())}
    />
  </section>
}

// The units across the widest row's pictures, and roughly those up all of the rows'. The styles use
// them to choose one scale at which the whole rack fits.
fn extent(work: Work) -> (Int, Int) {
  var counts = Map<Pot, Int>()
  for batch in work.lots { counts.get_or_insert(batch.pot, 0) += batch.count }

  var rows = Map<Cone?, (Int, Int)>()
  for pot, count in counts {
    edit row = rows.get_or_insert(pot.glaze?.cone, (0, 0))
    row = (
      row.0 + pot.shape.width + ((count - 1) * overlap_step).ceil_div(unit),
      max(row.1, pot.shape.height),
    )
  }

  (
    rows.values().map(row => row.0).max() else 1,
    rows.values().sum(row => row.1) + work.shelves.size,
  )
}

view Row(title: Str, need: Str, pieces: [Part], ...div) {
  live firsts =
    pieces.filter(piece => pieces.all(other => other.kind != piece.kind or other.id >= piece.id))

  if not pieces.is_empty() {
    <div class="plank" ...>
      <h3>{title} " " <small>{need}</small></h3>
      <div class="lots">
        for first in @firsts key first.id {
          <Lot pieces={pieces.filter(piece => piece.kind == first.kind)}/>
        }
      </div>
    </div>
  }
}

// Some pieces that are all alike. There's always at least one.
view Lot(pieces: [Part]) {
  live waiting = studio.work.waiting(studio.stack).filter(piece => pieces.has(piece))
  live term_pot = studio.term_pot(pieces[0])
  live notes = @term_pot.map(pot => term_words.notes_on(pot, term_saves.term)) else ""
  live is_held = @waiting.any(piece => piece.id == hand.held?.id)

  // From the keyboard, the first press offers a place, and the second takes it.
  fn choose(is_by_key: Bool) {
    if pointer.has_just_dragged and not is_by_key { return }
    if @is_held {
      return if is_by_key and hand.aimed is not none { hand.put_down() } else { hand.clear() }
    }

    hand.pick_up(@waiting.first() else return)
    if is_by_key { hand.aim_anywhere() }
  }

  // Tab alone would leave a lot cut off at the side, but one that's pressed mustn't slide away.
  fn bring_into_sight() {
    if page.exists(".lot:focus-visible") { Window.scroll_into_view("lot-{pieces[0].id}") }
  }

  <button
    id="lot-{pieces[0].id}"
    class="lot plain"
    aria-label={words.title_of(pieces[0])}
    aria-description="{@waiting.size} waiting{if @notes.is_empty() { "" } else { ". {@notes}" }}"
    aria-pressed={@is_held}
    aria-disabled={@waiting.is_empty()}
    title={words.title_of(pieces[0])}
    on.focus={bring_into_sight()}
    on.click={choose(event.click_count == 0)}
    on.pointerdown={if @waiting.first() is some(piece) { pointer.press_on_rack(event, piece) }}
    on.pointermove={pointer.follow_from_rack(event)}
    on.pointerup={pointer.release(event)}
    on.pointercancel={pointer.cancel()}
  >
    if @term_pot is some(pot) { <Labels pot={pot}/> }
    <Pile piece={pieces[0]} count={pieces.size} waiting={@waiting.size}/>
    <span class="caption">
      if @term_pot is some(pot) {
        <b class.is-passed-over={term_saves.term.passed_over_last_week().has(pot.maker)}>
          {pot.maker}
        </b>
        " "
      }
      if pieces[0].is_shelf() { "{pieces[0].width()} wide" } else { "{worth(pieces[0])} pts" }
    </span>
  </button>
}

view Labels(pot: Pot) {
  live week = term_saves.term.week()

  if pot.promised_for is some(due) {
    <span class="label promise" class.is-due={due == @week} class.is-past={due < @week}>
      {term_words.due_label(due, @week)}
    </span>
  }
  if pot.glaze_to_come is some(glaze) {
    <span class="label to-come" data-glaze={glaze.name}>"→ {glaze.name}"</span>
  }
}

// Pots stand in an overlapping line, and shelves on top of each other with short posts between.
// Those that are in the kiln leave a shadow.
view Pile(piece: Part, count: Int, waiting: Int) {
  live tier = if piece.is_shelf() { 3 * unit } else { piece.height() * unit }
  live spacing = if piece.is_shelf() { (0, @tier) } else { (overlap_step, 0) }
  live width = piece.width() * unit + (count - 1) * @spacing.0
  live height = @tier + (count - 1) * @spacing.1
  live zoom = if piece.is_shelf() { 0.04 } else { 0.1 }

  <svg
    viewBox="0 {-@height} {@width} {@height}"
    style.width="{F64(@width) * @zoom}em"
    aria-hidden="true"
  >
    for i in reverse 0..count {
      <g
        class="stocked"
        class.is-gone={i >= waiting}
        transform="translate({piece.width() * unit / 2 + i * @spacing.0} {-i * @spacing.1})"
      >
        if piece.is_shelf() { <PostedShelf shelf={piece}/> } else { <PartArt part={piece}/> }
      </g>
    }
  </svg>
}

view PostedShelf(shelf: Part) {
  for side in [-1, 1] {
    <g transform="translate({side * (shelf.width() - 1) * unit / 2} 0)">
      <PartArt part={Part { id: shelf.id, kind: :post(2) }}/>
    </g>
  }
  <g transform="translate(0 {-2 * unit})"><PartArt part={shelf}/></g>
}

// The piece that's being dragged, while it isn't over the kiln.
pub view Carried() {
  if hand.held is some(piece) and pointer.dragged_to is some((x, y)) and hand.aimed is none {
    <div class="carried" style.left="{x}px" style.top="{y}px">
      <Pile piece={piece} count={1} waiting={1}/>
    </div>
  }
}
