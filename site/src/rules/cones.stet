// The packs of test cones that stand in niches in the kiln's back wall, out of the way of the pots.
import ./heat { heat_at }
import ./parts { Square }
import ./stack { Stack }
import ./zones { Cone, zone_of }

pub type Percent = Int where 0 <= it <= 100

// A cone begins to lean this many degrees before it's flat.
const softening = 50

// How far a cone has gone from upright to flat.
pub fn slump(cone: Cone, heat: Int) -> Percent {
  claim (result == 100) == (heat >= cone.heat)

  if heat >= cone.heat { return 100 }
  if heat <= cone.heat - softening { return 0 }
  (heat - (cone.heat - softening)) * 100 / softening
}

// Cones can be trusted: more heat never leaves one straighter, and counting the flat ones in a
// pack gives its zone.
pub proof fn cones_tell_the_truth(cone: Cone, heat: Int, more_heat: Int) {
  claim if more_heat >= heat { slump(cone, more_heat) >= slump(cone, heat) }
  claim Cone.all.count(each_cone => slump(each_cone, heat) == 100) == Int(zone_of(heat))
}

pub data Pack { key place: Text, square: Square, heat: Int }

// There's a pack in the middle of each ninth of the kiln. They're in reading order.
pub fn packs(stack: Stack) -> List<Pack> {
  claim never panics
  claim every pack in result { pack.heat == heat_at(stack, pack.square) }
  claim result.size == 9
  claim every i, pack in result {
    stack.kiln.has_square(pack.square)
      and pack.square.column * 3 / stack.kiln.width == i % 3
      and pack.square.row * 3 / stack.kiln.height == 2 - i / 3
  }

  var found = List<Pack>()
  for (level, sixths_up) in [("Top", 5), ("Middle", 3), ("Bottom", 1)] {
    for (side, sixths_across) in [("left", 1), ("center", 3), ("right", 5)] {
      square = Square {
        column: stack.kiln.width * sixths_across / 6,
        row: stack.kiln.height * sixths_up / 6,
      }

      found.push(Pack { place: "{level} {side}", square, heat: heat_at(stack, square) })
    }
  }

  found
}

expect Cone.all.map(cone => Int(slump(cone, 1195))) == [100, 50, 0]

test "the little kiln's packs are in columns 2, 7 and 12 of rows 9, 5 and 1" {
  expect packs(Stack.empty(:small, :open)).map(pack => pack.heat)
    == [1165, 1210, 1165, 1221, 1266, 1221, 1277, 1322, 1277]
}

test "each pack is named for where it stands" {
  places =
    packs(Stack.empty(:gas, :open)).map(pack => (pack.place, pack.square.column, pack.square.row))
  expect places == [
    ("Top left", 3, 12), ("Top center", 11, 12), ("Top right", 18, 12),
    ("Middle left", 3, 7), ("Middle center", 11, 7), ("Middle right", 18, 7),
    ("Bottom left", 3, 2), ("Bottom center", 11, 2), ("Bottom right", 18, 2),
  ]
}
