import ./rules/firing { fire }
import ./rules/jobs { jobs }
import ./rules/kilns { Kiln }
import ./rules/moves { arrange, put, staying }
import ./rules/samples { bare, glazed, little_kiln, shelf }

fn why_not(pieces: [Part], piece: Part, kiln: Kiln = :small) -> Text {
  stack = arrange(kiln, pieces, :open) catch _ { panic("the test's pieces don't fit") }
  _ = put(stack, piece) catch fault { return refusal(fault, piece.id) }
  "It fits."
}

test "a pot that's refused is told what's in its way" {
  board = shelf(0, 8, 0, 4)
  expect why_not([board], bare(1, :tall_vase, 2, 5)) == "It's too tall to stand there."
  expect why_not([board], bare(1, :mug, 6, 5)) == "It needs a shelf under the whole of it."
  expect why_not([board], bare(1, :jug, 2, 0)) == "It would run into a shelf."
  expect why_not([board], bare(1, :cup, 6, 0)) == "It would run into a post."
  expect why_not([bare(0, :rice_bowl, 2, 0)], bare(1, :soup_bowl, 1, 1))
    == "A bowl nests only in one that's at least as wide, and with room above it."
}

test "a shelf that's refused says whether it, its post or its load is the trouble" {
  expect why_not([shelf(0, 8, 0, 4)], shelf(1, 8, 0, 5))
    == "A shelf needs room for a post under each end."
  expect why_not([bare(0, :mug, 6, 0)], shelf(1, 8, 0, 5))
    == "Its post would run into Bo's bare mug."
  expect why_not([shelf(0, 15, 0, 7), shelf(1, 8, 2, 2), bare(2, :mug, 4, 3)], shelf(1, 8, 2, 4))
    == "That would push Bo's bare mug into a shelf."
}

test "a shelf that would carry its pot into another shelf's post doesn't blame the post" {
  pieces = [shelf(0, 8, 5, 9), shelf(1, 8, 0, 2), bare(2, :mug, 1, 3)]
  expect why_not(pieces, shelf(1, 8, 3, 2))
    == "That would put Bo's bare mug in the way of another shelf's post."
}

test "whatever a refusal says would be pushed is something that the shelf carries" {
  job = jobs[each(0..jobs.size)]
  stack = job.example_stack()
  for board in stack.shelves() {
    still = staying(stack, board.id)
    carried = stack.pots().filter(pot => not still.has(pot))
    for bottom in 1..stack.kiln.height {
      for left in 0..=stack.kiln.width - board.width() {
        reason = why_not(stack.pieces(), board.at(left, bottom), kiln: stack.kiln)
        pushed = reason.strip_prefix("That would push ") else continue
        expect carried.any(pot => pushed.starts_with(name_of(pot)))
      }
    }
  }
}

test "each fired pot's explanation matches its result" {
  stack = little_kiln([
    shelf(0, 15, 0, 5), glazed(1, :plum, :cup, 6, 0), glazed(2, :cobalt, :cup, 9, 0),
    glazed(3, :plum, :cup, 6, 6), bare(4, :cup, 10, 6), glazed(5, :honey, :bud_vase, 1, 0),
    glazed(6, :honey, :cup, 13, 6),
  ])
  expect fire(stack).map(fired => explanation(stack, fired)) == [
    "Glossy. The glaze melted smooth.",
    "Overfired. The glaze blistered and ran.",
    "Underdone. It's still dry and chalky.",
    "Sound. The bare clay rings when it's tapped.",
    "Fused to a post.",
    "Fused to the wall.",
  ]
}

test "a degree either side of a glaze's range is called one degree out" {
  cup = glazed(0, :honey, :cup, 0, 0)
  expect [1219, 1220, 1279, 1280].map(heat => verdict(cup, heat))
    == ["1° too cool", "right for it", "right for it", "1° too hot"]
  expect [1129, 1130].map(heat => verdict(bare(0, :cup, 0, 0), heat))
    == ["1° too cool", "right for it"]
}
