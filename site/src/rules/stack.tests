import ./samples { bare, post, shelf }

fn stacked(parts: List<Part>) -> Stack { Stack.of(:small, parts, :open) }

test "a shelf needs a post under each end" {
  board = shelf(0, 8, 2, 4)
  _ = stacked([board, post(0, 4, 2, 0), post(0, 4, 9, 0)])
  expect stacked([board, post(0, 4, 2, 0)]) fails :unsupported(_)
  expect stacked([board, post(0, 4, 2, 0), post(0, 4, 8, 0)]) fails :unsupported(_)
  expect stacked([board, post(0, 4, 2, 0), post(0, 3, 9, 0)]) fails :unsupported(_)
  expect stacked([board, post(0, 4, 2, 0), post(0, 3, 9, 1)]) fails :unsupported(_)
  expect stacked([shelf(0, 8, 2, 0)]) fails :unsupported(_)
}

test "a pot can't float, or stand on another pot" {
  expect stacked([bare(0, :cup, 0, 1)]) fails :unsupported(_)
  expect stacked([bare(0, :planter, 0, 0), bare(1, :cup, 1, 3)]) fails :unsupported(_)
}

test "pots can touch and bowls can nest, but nothing else overlaps" {
  _ = stacked([bare(0, :cup, 0, 0), bare(1, :cup, 2, 0)])
  _ = stacked([bare(0, :soup_bowl, 0, 0), bare(1, :rice_bowl, 1, 1)])
  expect stacked([bare(0, :cup, 0, 0), bare(1, :cup, 1, 0)]) fails :collision(_, _)
  expect stacked([bare(0, :cup, 0, 0), bare(0, :cup, 0, 0)]) fails :collision(_, _)
}

test "everything is inside the kiln, however far out it was put" {
  _ = stacked([bare(0, :cup, 13, 0)])
  for left in [-1, 14, 999, -999] { expect stacked([bare(0, :cup, left, 0)]) fails :outside(_) }
}

test "two pieces can't share an id, wherever they are" {
  expect stacked([bare(0, :cup, 0, 0), bare(0, :mug, 5, 0)]) fails :repeated(_)
  expect stacked([
    shelf(0, 8, 2, 4), post(0, 4, 2, 0), post(0, 4, 9, 0), bare(0, :cup, 4, 0),
  ]) fails :repeated(_)
}

test "a post has to hold up an end of its own shelf" {
  board = shelf(0, 8, 2, 4)
  expect stacked([post(0, 4, 2, 0)]) fails :stray(_)
  expect stacked([board, post(0, 4, 2, 0), post(1, 4, 9, 0)]) fails :stray(_)
  expect stacked([board, post(0, 4, 2, 0), post(0, 4, 9, 0), post(0, 4, 5, 0)]) fails :stray(_)
}
