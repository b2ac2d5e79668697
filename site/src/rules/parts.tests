import ./samples { bare, shelf }

test "the gap is the clear space between two parts" {
  mug = bare(0, :mug, 4, 0)
  expect gap(mug, bare(1, :cup, 9, 0)) == 2
  expect gap(mug, bare(1, :cup, 1, 0)) == 1
  expect gap(mug, bare(1, :cup, 7, 0)) == 0
  expect gap(mug, bare(1, :cup, 7, 3)) == 0
  expect gap(mug, bare(1, :cup, 6, 0)) < 0
  expect gap(mug, shelf(1, 10, 0, 4)) == 1
}

test "a pot stands on a shelf only if none of it hangs over" {
  board = shelf(0, 8, 2, 4)
  expect bare(1, :mug, 2, 5).stands_on(board) and bare(1, :mug, 7, 5).stands_on(board)
  expect not bare(1, :mug, 1, 5).stands_on(board) and not bare(1, :mug, 8, 5).stands_on(board)
  expect not bare(1, :mug, 4, 6).stands_on(board)
}

test "only a bowl nests, and only in the middle of a bowl that's as wide" {
  outer = bare(0, :soup_bowl, 2, 0)
  expect bare(1, :soup_bowl, 2, 1).nests_in(outer) and bare(1, :rice_bowl, 3, 1).nests_in(outer)
  expect not bare(1, :rice_bowl, 2, 1).nests_in(outer)
  expect not bare(1, :salad_bowl, 1, 1).nests_in(outer)
  expect not bare(1, :mug, 3, 1).nests_in(outer)
}
