import ./moves { arrange }
import ./samples { bare, little_kiln, shelf }

fn spot(part: Part?) -> (Int, Int)? { part.map(it => (Int(it.left), Int(it.bottom))) }

const cup = bare(9, :cup, 0, 0)
const rice_bowl = bare(9, :rice_bowl, 0, 0)

test "a pot drops to the surface under the pointer, and stays inside the walls" {
  stack = little_kiln([shelf(0, 8, 0, 4)])
  expect spot(landing(stack, cup, 3, 9)) == (3, 5)
  expect spot(landing(stack, cup, 3, 4)) == (3, 5)
  expect spot(landing(stack, cup, 3, 3)) == (3, 0)
  expect spot(landing(stack, cup, 10, 9)) == (10, 0)
  expect spot(landing(stack, cup, 40, -3)) == (13, 0)
}

test "a pot slides off a post or back from an edge, but not far" {
  stack = little_kiln([shelf(0, 8, 0, 4), bare(1, :salad_bowl, 8, 0)])
  expect spot(landing(stack, cup, 0, 0)) == (1, 0)
  expect spot(landing(stack, cup, 7, 6)) == (6, 5)
  expect not fits(stack, landing(stack, cup, 11, 0))
}

test "a bowl drops into the top of the nest under it, and not one on another level" {
  stack = little_kiln([shelf(0, 9, 0, 5), bare(1, :soup_bowl, 2, 0), bare(2, :soup_bowl, 2, 1)])
  expect spot(landing(stack, rice_bowl, 4, 0)) == (3, 2)
  expect spot(landing(stack, rice_bowl, 4, 7)) == (4, 6)
}

test "a shelf goes to the row that's pointed at, but leaves room for posts" {
  expect spot(landing(Stack.empty(:small, :open), shelf(0, 8, 0, 0), 3, 6)) == (3, 6)
  expect spot(landing(Stack.empty(:small, :open), shelf(0, 8, 0, 0), 12, 0)) == (7, 1)
}

test "a step jumps over what's in the way, changes level, and stops at the edge" {
  stack = little_kiln([shelf(0, 8, 0, 4), cup.at(5, 0)])
  expect spot(step(stack, cup.at(5, 0), :left)) == (4, 0)
  expect spot(step(stack, cup.at(5, 0), :right)) == (8, 0)
  expect spot(step(stack, cup.at(5, 0), :up)) == (5, 5)
  expect step(stack, cup.at(5, 0), :down) is none
  expect spot(step(stack, shelf(0, 8, 0, 4), :down)) == (0, 3)
}

test "a bowl steps into a nest, and out on the other side" {
  stack = little_kiln([bare(0, :soup_bowl, 4, 0)])
  expect spot(step(stack, rice_bowl.at(1, 0), :right)) == (5, 1)
  expect spot(step(stack, rice_bowl.at(5, 1), :right)) == (9, 0)
}

test "a first place is found if there's any" {
  stack = little_kiln([shelf(0, 15, 0, 5)])
  expect spot(first_place(stack, cup)) == (1, 0)
  expect spot(first_place(stack, shelf(1, 8, 0, 0))) == (1, 4)
  expect first_place(stack, bare(1, :tall_vase, 0, 0)) is none
}

test "a bowl at the top of a nest steps up to the next shelf, though that's no higher than it was" {
  top = bare(4, :rice_bowl, 1, 3)
  nest = List.filled_by(3, i => bare(i + 1, :rice_bowl, 1, i))
  stack = little_kiln([shelf(0, 7, 8, 2), top] + nest)
  expect spot(step(stack, top, :up)) == (8, 3)
}

// Above the other shelf, the vase leaves room only against the left wall. Lower down, the cup is
// under that place's right post.
test "a shelf steps up to a place that isn't straight above any other" {
  stack =
    arrange(:bottle, [shelf(0, 10, 2, 14), bare(1, :bud_vase, 10, 15), bare(2, :cup, 8, 0)], :open)
  expect fits(stack, shelf(3, 10, 0, 16))
  expect spot(step(stack, shelf(3, 10, 1, 12), :up)) == (0, 16)
}
