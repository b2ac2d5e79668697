// The kiln, seen from the side with its door off.
import ./art/heat_map { HeatMap }
import ./art/masonry { Masonry, view_box }
import ./art/pieces { PartArt }
import ./art/scale { at_base, x_of, y_of }
import ./rules/parts { Part }
import ./studio

pub view KilnPicture() {
  live kiln = studio.stack.kiln

  <svg id="kiln" viewBox={view_box(@kiln)} role="group" aria-label={@kiln.label}>
    <Masonry kiln={@kiln}/>
    <HeatMap stack={studio.stack}/>
    <rect
      fill="url(#squares)"
      y={y_of(@kiln.height)}
      width={x_of(@kiln.width)}
      height={-y_of(@kiln.height)}
    />
    // The highest are drawn first, so that each bowl is behind the one that it nests in.
    for part in studio.stack.parts.sorted_by(part => -part.bottom)
        key (part.id, part.is_post(), part.left) {
      <g class="piece" transform={at_base(part)}><PartArt part={part}/></g>
    }
  </svg>
}
