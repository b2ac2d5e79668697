import ./samples { stack_of }
import ./work { lot }

// The first job's glazed pots need 17 + 7 columns and its planters 8, against 15 of floor and a
// shelf that adds 14.
test "each rack is too much for its kiln, by this many columns" {
  expect jobs.map(job => shortfall(job.work.kiln, job.work.stock())) == [3, 1, 9, 3, 6, 1, 19, 6]
}

test "a rack that can all be fired isn't called overfull" {
  work = Work {
    kiln: :small,
    shelves: [],
    lots: [lot(3, "Bo", none, :planter), lot(2, "Bo", none, :rice_bowl)],
  }

  stack = stack_of(work, [(0, 0, 0), (1, 4, 0), (2, 8, 0), (3, 12, 0), (4, 12, 1)])
  expect work.waiting(stack).is_empty() and fire(stack).all(fired => fired.outcome == :sound)
  expect not is_overfull(work)
}

// This is why the rule has to mention fusing.
test "the first job's whole rack can be crammed in, but then its glazed pots all fuse" {
  work = jobs[0].work
  stack = stack_of(work, [
    (0, 0, 4), (1, 1, 0), (2, 4, 0), (3, 7, 0), (4, 9, 0), (5, 0, 5), (6, 2, 5), (7, 4, 5),
    (8, 6, 5), (9, 10, 5),
  ])
  expect work.waiting(stack).is_empty()
  expect fire(stack).all(fired => fired.outcome == :fused or not fired.pot.is_glazed())
}
