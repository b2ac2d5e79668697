// The kiln itself: its bricks, its fires, and the ruler up its side.
import ../rules/kilns { Kiln }
import ./scale { unit, x_of, y_of }

const wall = 17
const crown = 34
const hearth = 27

pub fn picture_size(kiln: Kiln) -> (Int, Int) {
  (x_of(kiln.width) + 2 * (wall + 5), kiln.height * unit + crown + hearth)
}

pub fn view_box(kiln: Kiln) -> Text {
  (width, height) = picture_size(kiln)
  "{-wall - 5} {y_of(kiln.height) - crown} {width} {height}"
}

pub view Masonry(kiln: Kiln) {
  live width = x_of(kiln.width)
  live roof = y_of(kiln.height)
  live shell = "M{-wall} {hearth}V{@roof - 6}Q{@width / 2} {@roof - 2 * crown + 10} {@width + wall} {@roof - 6}V{hearth}Z"

  <defs>
    <pattern id="bricks" width="48" height="20" patternUnits="userSpaceOnUse">
      <rect width="48" height="20" fill="#3d261c"/>
      <path fill="#8c4a30" d="M.5.5h23v9h-23zM36.5 10.5h12v9h-12zM0 10.5h11.5v9H0z"/>
      <path fill="#7d402b" d="M24.5.5h23v9h-23z"/>
      <path fill="#995738" d="M12.5 10.5h23v9h-23z"/>
    </pattern>
    <pattern id="squares" width={unit} height={unit} patternUnits="userSpaceOnUse">
      <path d="M0 0H10V10H0Z" fill="none" stroke="#fff" stroke-opacity="0.09" stroke-width="0.4"/>
    </pattern>
    <radialGradient id="soot" cy="0.6" r="0.75">
      <stop offset="0.5" stop-color="#120804" stop-opacity="0"/>
      <stop offset="1" stop-color="#120804" stop-opacity="0.6"/>
    </radialGradient>
    <linearGradient id="blaze" x2="0" y2="1">
      <stop offset="0" stop-color="#d9400f"/>
      <stop offset="1" stop-color="#ffa63d"/>
    </linearGradient>
  </defs>
  <path d={@shell} fill="url(#bricks)"/>
  <path class="shell" d={@shell} fill="url(#soot)"/>
  <rect class="lining" x="-2.5" y={@roof - 3} width={@width + 5} height={6 - @roof} rx="1.5"/>
  <rect id="chamber" class="chamber" y={@roof} width={@width} height={-@roof}/>
  <rect
    class="plinth"
    x={-wall - 5}
    y={hearth - 4}
    width={@width + 2 * (wall + 5)}
    height="4"
    rx="1"
  />
  <Ruler height={kiln.height}/>
  for column in kiln.fires() {
    <Fire x={x_of(column) + unit / 2}/>
  }
}

view Ruler(height: Int) {
  <g class="ruler" aria-hidden="true">
    <rect x="-14" y={y_of(height) - 4} width="11.5" height={height * unit + 8} rx="1"/>
    for level in 0..=height {
      <path d="M-5 {y_of(level)}h2.5"/>
      <text x="-6.2" y={y_of(level)}>"{level}"</text>
    }
  </g>
}

view Fire(x: Int) {
  <g transform="translate({x} {hearth - 4})">
    <path class="mouth" d="M-15 0V-8Q-15-18 0-18T15-8V0Z"/>
    <g class="flames">
      <path class="flame" d="M-12 0Q-13-6-8-11Q-8-7-5-7Q-4-13 1-17Q1-11 5-8Q7-9 7-12Q13-6 12 0Z"/>
      <path class="flame core" d="M-6 0Q-7-4-3-7Q-2-5-1-5Q0-8 2-10Q7-4 6 0Z"/>
    </g>
  </g>
}
