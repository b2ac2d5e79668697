import ./samples { bare, glazed, little_kiln, shelf }

fn outcomes(pieces: [Part]) -> List<Outcome> {
  stack = little_kiln(pieces) catch _ { panic("the test's pieces don't fit") }
  fire(stack).map(fired => fired.outcome)
}

test "two glazed pots fuse when they touch, and are glossy one unit apart" {
  expect outcomes([glazed(0, :plum, :cup, 5, 0), glazed(1, :plum, :cup, 7, 0)]) == [:fused, :fused]
  expect outcomes([glazed(0, :plum, :cup, 5, 0), glazed(1, :plum, :cup, 8, 0)])
    == [:glossy, :glossy]
}

test "glaze takes a bare neighbor with it, but not that pot's bare neighbor" {
  pieces: List<Part> = [glazed(0, :plum, :cup, 5, 0), bare(1, :cup, 7, 0), bare(2, :cup, 9, 0)]
  expect outcomes(pieces) == [:fused, :fused, :sound]
}

test "bare bowls nest safely, and glazed ones don't" {
  outer = bare(0, :soup_bowl, 5, 0)
  expect outcomes([outer, bare(1, :rice_bowl, 6, 1)]) == [:sound, :sound]
  expect outcomes([outer, glazed(1, :plum, :rice_bowl, 6, 1)]) == [:fused, :fused]
}

test "glaze sticks to a post, the shelf above, a wall and the roof" {
  cup = glazed(0, :plum, :cup, 6, 0)
  expect outcomes([cup, shelf(1, 6, 4, 3)]) == [:glossy]
  expect outcomes([cup, shelf(1, 6, 5, 3)]) == [:fused]
  expect outcomes([cup, shelf(1, 6, 4, 2)]) == [:fused]
  expect outcomes([glazed(0, :honey, :cup, 0, 0), glazed(1, :honey, :cup, 13, 0)])
    == [:fused, :fused]
  expect outcomes([glazed(0, :cobalt, :cup, 6, 9), shelf(1, 6, 4, 8)]) == [:fused]
}

test "the same spot is right for one glaze, too hot for another and too cool for a third" {
  board = shelf(1, 6, 4, 4)
  expect outcomes([board, glazed(0, :honey, :cup, 6, 5)]) == [:glossy]
  expect outcomes([board, glazed(0, :cobalt, :cup, 6, 5)]) == [:overfired]
  expect outcomes([board, glazed(0, :oxblood, :cup, 6, 5)]) == [:underdone]
}

test "crowding a shelf can leave a pot on it underdone" {
  pieces: List<Part> = [shelf(0, 8, 4, 6), glazed(1, :honey, :cup, 6, 7)]
  expect outcomes(pieces) == [:glossy]
  expect outcomes(pieces + [bare(2, :mug, 9, 7)]) == [:underdone, :sound]
}

expect outcome_at(none, 1129) == :underdone and outcome_at(none, 1130) == :sound
