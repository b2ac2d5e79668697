// Pots, shelves and posts. Each is drawn from the middle of its base.
import ../rules/firing { Outcome }
import ../rules/parts { Part }
import ../rules/posts { blocks_for }
import ../rules/pots { Pot }
import ./outlines { outline_of }
import ./scale { unit }

// The gradients and patterns that the pots share. The page draws this once.
pub view Paints() {
  <svg class="paints" aria-hidden="true">
    <linearGradient id="roundness">
      <stop offset="0" stop-color="#000" stop-opacity="0.22"/>
      <stop offset="0.28" stop-color="#fff" stop-opacity="0.14"/>
      <stop offset="0.55" stop-color="#000" stop-opacity="0"/>
      <stop offset="1" stop-color="#000" stop-opacity="0.4"/>
    </linearGradient>
    <linearGradient id="melt" x2="0" y2="1">
      <stop offset="0" stop-color="#fff3d6" stop-opacity="0.75"/>
      <stop offset="0.14" stop-color="#fff3d6" stop-opacity="0.16"/>
      <stop offset="0.5" stop-color="#fff3d6" stop-opacity="0"/>
      <stop offset="1" stop-color="#10001c" stop-opacity="0.38"/>
    </linearGradient>
    <pattern id="rings" width="17" height="9" patternUnits="userSpaceOnUse">
      <path d="M0 2H17M0 6.5H17" stroke="#3a2010" stroke-opacity="0.13" stroke-width="0.5"/>
      <path
        d="M3 4h0M11 8h0M14 3.4h0"
        stroke="#3a2010"
        stroke-opacity="0.4"
        stroke-width="0.7"
        stroke-linecap="round"
      />
    </pattern>
    <pattern id="crust" width="7" height="6" patternUnits="userSpaceOnUse">
      <path fill="#fff5" d="M1 1h1.4v.7H1zM4 2.6h.8v.8H4zM2 4.4h1v.6H2zM5.4 5h1.2v.6H5.4z"/>
      <path fill="#0003" d="M4.6.4h.7v.7h-.7zM.4 3h.7v.7H.4z"/>
    </pattern>
    <pattern id="blisters" width="11" height="10" patternUnits="userSpaceOnUse">
      <g fill="#0005" stroke="#fff6" stroke-width="0.4">
        <circle cx="3" cy="3" r="1.4"/>
        <circle cx="8" cy="7.5" r="0.9"/>
      </g>
    </pattern>
  </svg>
}

// A pot has no outcome until it has been fired.
pub view PartArt(part: Part, outcome: Outcome? = none) {
  match part.kind {
    :pot(pot) => <PotArt pot={pot} outcome={outcome}/>
    :shelf(width) => <ShelfArt width={width * unit}/>
    :post(height) => <PostArt height={height}/>
  }
}

view PotArt(pot: Pot, outcome: Outcome?) {
  live outline = outline_of(pot.shape)

  <g
    class="pot"
    class.is-raw={outcome is none}
    data-glaze={pot.glaze?.name else "none"}
    data-outcome={outcome?.name}
  >
    if not @outline.handle.is_empty() { <path class="handle" d={@outline.handle}/> }
    <path class="foot" d={@outline.foot}/>
    <path class="body" d={@outline.body}/>
    <path class="surface" d={@outline.body}/>
    <path fill="url(#roundness)" d={@outline.body}/>
    <path class="glint" d={@outline.glint}/>
    if outcome == :overfired {
      <path class="runs" d="M-6-4q0 3-5 4H11Q6-1 6-4Z"/>
    }
  </g>
}

view ShelfArt(width: Int) {
  <rect class="board" x={-width / 2} y={-unit} width={width} height={unit} rx="1"/>
  <rect class="wash" x={-width / 2} y={-unit} width={width} height="2.2" rx="1"/>
}

// A post is built from blocks, with the longest at the bottom.
view PostArt(height: Int) {
  live blocks = blocks_for(height)

  for i, block in @blocks key i {
    top = -@blocks[..=i].sum() * unit
    <rect class="block" x="-4.5" y={top} width="9" height={block * unit} rx="1.2"/>
    <rect fill="url(#roundness)" x="-4.5" y={top} width="9" height={block * unit} rx="1.2"/>
    <text class="stamp" y={top + block * unit / 2}>"{block}"</text>
  }
}
