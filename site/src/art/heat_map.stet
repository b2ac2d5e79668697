// Colors each square of the kiln by its zone.
import ../rules/heat { heat_at }
import ../rules/parts { Square }
import ../rules/stack { Stack }
import ../rules/zones { Zone, zone_of }
import ./scale { unit, x_of, y_of }

// Squares that are side by side and in the same zone, which are drawn as one rectangle.
data Run { start: Square, length: Int, zone: Zone }

fn runs_of(stack: Stack) -> List<Run> {
  var runs = List<Run>()
  for row in 0..stack.kiln.height {
    for column in 0..stack.kiln.width {
      start = Square { column, row }
      zone = zone_of(heat_at(stack, start))
      if column > 0 and runs[runs.size - 1].zone == zone {
        runs[runs.size - 1].length += 1
      } else {
        runs.push(Run { start, length: 1, zone })
      }
    }
  }

  runs
}

// The run that a zone's name is written on: the middle one of those that are long enough.
fn run_to_name(runs: [Run], zone: Zone) -> Run? {
  long_enough = runs.filter(run => run.zone == zone and run.length >= 3)
  long_enough.get(long_enough.size / 2)
}

pub view HeatMap(stack: Stack, has_names: Bool = false) {
  live runs = runs_of(stack)

  <g class="heat-map">
    for i, run in @runs key i {
      <rect
        data-zone={run.zone.name}
        x={x_of(run.start.column)}
        y={y_of(run.start.row + 1)}
        width={run.length * unit}
        height={unit}
      />
    }
    for zone in Zone.all {
      if has_names and run_to_name(@runs, zone) is some(run) {
        <text
          data-zone={zone.name}
          x={x_of(run.start.column) + run.length * unit / 2}
          y={y_of(run.start.row) - unit / 2}
        >
          {zone.label}
        </text>
      }
    }
  </g>
}
