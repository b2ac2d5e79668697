// The kiln, seen from the side with its door off.
import ./art/contacts { Warnings }
import ./art/gauges { CrowdingLabels, HeatBadges }
import ./art/heat_map { HeatMap }
import ./art/masonry { Masonry, picture_size, view_box }
import ./art/pieces { PartArt }
import ./art/scale { at_base, unit, x_of, y_of }
import ./commands
import ./hand
import ./near_kiln
import ./pointer
import ./probe { Probe }
import ./rules/parts { Part }
import ./words

pub view KilnPicture() {
  live stack = hand.shown
  live kiln = @stack.kiln

  <svg
    id="kiln"
    viewBox={view_box(@kiln)}
    style.--wide={picture_size(@kiln).0}
    style.--tall={picture_size(@kiln).1}
    role="group"
    aria-label={@kiln.label}
    class.is-holding={hand.held is not none}
    on.pointerdown={near_kiln.press_kiln(event)}
    on.pointermove={pointer.follow(event)}
    on.pointerup={pointer.release_in_kiln(event)}
    on.pointerleave={pointer.leave_kiln(event)}
    on.pointercancel={pointer.cancel()}
  >
    <Masonry kiln={@kiln}/>
    // The zones' names would only peep out from behind the pots in a fuller kiln.
    if commands.shows_heat {
      <HeatMap stack={@stack} has_names={@stack.pots().size < 3}/>
    }
    <rect
      fill="url(#squares)"
      y={y_of(@kiln.height)}
      width={x_of(@kiln.width)}
      height={-y_of(@kiln.height)}
    />
    for post in @stack.parts.filter(part => part.is_post()) key (post.id, post.left) {
      <g class="post" transform={at_base(post)}><PartArt part={post}/></g>
    }
    // The highest are drawn first, so that each bowl is behind the one that it nests in.
    for piece in @stack.pieces().sorted_by(piece => (-piece.bottom, piece.id)) key piece.id {
      <Piece piece={piece}/>
    }
    if commands.shows_heat { <CrowdingLabels stack={@stack}/> }
    <Warnings stack={@stack}/>
    // A nested bowl's warning is on its middle square, and mustn't hide its badge.
    if commands.shows_heat { <HeatBadges stack={@stack}/> }
    <Probe/>
    if hand.aimed is some(piece) and hand.preview is none {
      <g class="misfit" transform={at_base(piece)}><PartArt part={piece}/></g>
      <Frame piece={piece} class="refused"/>
    } else if hand.current is some(piece) {
      <Frame piece={piece}/>
    }
  </svg>
}

view Piece(piece: Part) {
  fn select() {
    if hand.held is none { hand.select(piece.id) }
  }

  <g
    id="piece-{piece.id}"
    class="piece"
    class.is-lifted={hand.held?.id == piece.id and hand.preview is none}
    transform={at_base(piece)}
    role="button"
    tabindex="0"
    aria-label="{words.title_of(piece)}, {piece.left} across and {piece.bottom} up"
    on.focus={select()}
    on.keydown.enter={select()}
    on.keydown.space.prevent={select()}
  >
    <PartArt part={piece}/>
  </g>
}

// Outlines the squares that a piece fills.
view Frame(piece: Part, ...rect) {
  <rect
    class="frame"
    x={x_of(piece.left)}
    y={y_of(piece.top())}
    width={piece.width() * unit}
    height={piece.height() * unit}
    rx="1"
    ...
  />
}
