import ./samples { bare, glazed }

const mug = Fired { pot: glazed(0, :plum, :mug, 0, 0), heat: 1300, outcome: :glossy }
const cup = Fired { pot: bare(1, :cup, 5, 0), heat: 1300, outcome: :sound }

test "a glazed mug and a bare cup make 11 points, and a goal that's just met counts" {
  expect score([mug, cup], [5, 11, 12]) == Score { points: 11, stars: 2, spoiled: 0 }
  expect score([mug, cup], [5, 10, 11]).stars == 3
  expect score([], [5, 10, 11]) == Score { points: 0, stars: 0, spoiled: 0 }
}

test "a spoiled pot earns nothing, and costs the third star" {
  results: List<Fired> = [mug, Fired { ..cup, outcome: :fused }]
  expect score(results, [1, 2, 3]) == Score { points: 9, stars: 2, spoiled: 1 }
}
