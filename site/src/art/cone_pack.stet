// Three test cones in a pat of clay, drawn from the middle of its base.
import ../rules/cones { Pack, Percent, slump }
import ../rules/zones { Cone }
import ./scale { at_square }
import ./sizes { niche_scale, recess, scale_of }

const length = 9.0
const segments = 8

// A pack stands this far above the foot of its recess.
const sill = 1.0

pub view Niches(packs: [Pack], percent: Int) {
  live middle = recess.height / 2.0 - sill

  for pack in packs {
    <g class="niche" transform={at_square(pack.square)}>
      <g transform="scale({niche_scale * scale_of(percent)}) translate(0 {@middle})">
        <rect
          class="recess"
          x={-recess.width / 2.0}
          y={sill - recess.height}
          width={recess.width}
          height={recess.height}
          rx="2.5"
          stroke-width={recess.stroke}
        />
        <ConePack heat={pack.heat}/>
      </g>
    </g>
  }
}

// The softest cone is on the right, so that each falls clear of the next.
pub view ConePack(heat: Int) {
  for i, cone in Cone.all key cone {
    <path
      class="cone"
      data-zone={cone.zone.name}
      data-slump={slump(cone, heat)}
      transform="translate({5 - 8 * Int(i)} -1)"
      d={cone_outline(slump(cone, heat))}
    />
  }
  <rect class="pat" x="-13.5" y="-1.6" width="27" height="1.6" rx="0.8"/>
}

// How far the spine points from upright, in radians, a fraction of the way along it. A cone that's
// nearly there only bows, so that it can't be mistaken for one that's flat.
fn lean(slumped: Percent, along: F64) -> F64 {
  if slumped == 100 { return min(0.7 + 4.0 * along, 1.85) }
  0.1 + F64(slumped) / 100.0 * 2.0 * along
}

// A tapering spike.
fn cone_outline(slumped: Percent) -> Text {
  var (x, y) = (0.0, 0.0)
  var back = List<Text>(), front = List<Text>()
  for i in 0..=segments {
    along = F64(i) / F64(segments)
    angle = lean(slumped, along)
    half_width = 1.3 - 1.05 * along
    (across, down) = (half_width * angle.cos(), half_width * angle.sin())
    back.push(point(x - across, y - down))
    front.push(point(x + across, y + down))
    x += angle.sin() * length / F64(segments)
    y -= angle.cos() * length / F64(segments)
  }

  "M{(back + front.reversed()).join("L")}Z"
}

fn point(x: F64, y: F64) -> Text { "{x.to_fixed(2)} {y.to_fixed(2)}" }
