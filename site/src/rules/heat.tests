import ./moves { put, remove }
import ./pots { Shape }
import ./samples { bare, little_kiln, shelf }

fn heat(stack: Stack, column: Int, row: Int) -> Int { heat_at(stack, Square { column, row }) }

test "an empty kiln cools with height, and with distance from the nearest fire" {
  small = Stack.empty(:small, :open)
  expect [heat(small, 7, 0), heat(small, 7, 3), heat(small, 5, 0), heat(small, 9, 3)]
    == [1336, 1294, 1318, 1276]
  gas = Stack.empty(:gas, :open)
  expect [heat(gas, 0, 0), heat(gas, 10, 0), heat(gas, 19, 2)] == [1330, 1266, 1310]
}

test "the wood kiln burns at its left end, and the bottle kiln in its middle" {
  wood = Stack.empty(:wood, :open)
  expect [heat(wood, 1, 0), heat(wood, 0, 0), heat(wood, 25, 12)] == [1339, 1332, 1111]
  bottle = Stack.empty(:bottle, :open)
  expect [heat(bottle, 8, 0), heat(bottle, 16, 0), heat(bottle, 0, 18)] == [1338, 1306, 1144]
}

test "a shelf that's half covered holds back nothing" {
  stack = little_kiln([shelf(0, 8, 0, 3), bare(1, :planter, 0, 4)])
  expect heat(stack, 7, 6) == 1252
}

test "a crowded shelf cools its own pots and all above it, but nothing beside or below" {
  stack = little_kiln([shelf(0, 8, 0, 3), bare(1, :planter, 0, 4), bare(2, :cup, 5, 4)])
  expect [heat(stack, 7, 4), heat(stack, 7, 10)] == [1280 - 25, 1196 - 25]
  expect [heat(stack, 8, 4), heat(stack, 7, 3)] == [1271, 1294]
}

test "a crowded floor and a crowded shelf add up, and a nest counts once" {
  stack = little_kiln([
    shelf(0, 8, 0, 3), bare(1, :soup_bowl, 0, 4), bare(2, :soup_bowl, 0, 5),
    bare(3, :moon_jar, 9, 0), bare(4, :planter, 2, 0),
  ])
  expect heat(stack, 7, 0) == 1336 - 10
  expect heat(stack, 7, 4) == 1280 - 10 - 12
}

test "a closed damper cools the rows up to 6, and warms those above" {
  squares = [(7, 0), (7, 6), (7, 7), (0, 10)]
  (open, closed) = (Stack.empty(:small, :open), Stack.empty(:small, :closed))
  expect squares.map(((column, row)) => heat(open, column, row)) == [1336, 1252, 1238, 1133]
  expect squares.map(((column, row)) => heat(closed, column, row)) == [1316, 1250, 1239, 1143]
  expect heat(Stack.empty(:bottle, :open), 8, 18) == 1176
  expect heat(Stack.empty(:bottle, :closed), 8, 18) == 1210
}

test "crowding takes off as much with the damper closed, and loading or unloading leaves it so" {
  roomy = little_kiln([shelf(0, 8, 0, 3), bare(1, :planter, 0, 4)]).with_damper(:closed)
  crowded = put(roomy, bare(2, :cup, 5, 4))
  expect [heat(crowded, 7, 4), heat(crowded, 7, 10)] == [1272 - 25, 1206 - 25]
  expect heat(remove(crowded, 2), 7, 4) == 1272
}

type Column = Int where 0 <= it <= 14

test "adding a pot never warms any square" (pots: List<(Shape, Column, Bool)>, column: Column) {
  var stack = little_kiln([shelf(-2, 12, 1, 4)])
  for id, (shape, left, is_on_shelf) in pots {
    fuller = put(stack, bare(id, shape, left, if is_on_shelf { 5 } else { 0 })) catch _ { continue }
    for row in 0..11 { expect heat(fuller, column, row) <= heat(stack, column, row) }
    stack = fuller
  }
}
