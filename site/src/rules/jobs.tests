import ./firing { fire }
import ./plan { plan_of }
import ./score { score }

// The totals are those of the search that found the examples, which had its own copy of the rules.
test "each job's example earns three stars, and still leaves pots waiting" {
  var totals = List<Int>()
  for job in jobs {
    stack = job.example_stack()
    earned = score(fire(stack), job.goals)
    expect earned.stars == 3
    expect job.work.waiting(stack).any(piece => piece.is_pot())
    expect plan_of(stack) == job.example
    totals.push(earned.points)
  }

  expect totals == [60, 49, 105, 105, 108, 105, 97, 119]
}

test "no two jobs share a name" { expect Set.of(jobs.map(job => job.name)).size == jobs.size }

test "every job has three goals, each higher than the last" {
  for job in jobs {
    expect job.goals.size == 3 and 0 < job.goals[0] < job.goals[1] < job.goals[2]
  }
}

test "a plan is refused if it uses a piece twice, invents one or can't stand" {
  job = jobs[0]
  expect job.work.stack_from(with_damper_open([(1, 1, 0), (2, 5, 0)])) is not none
  expect job.work.stack_from(with_damper_open([(1, 1, 0), (1, 5, 0)])) is none
  expect job.work.stack_from(with_damper_open([(99, 1, 0)])) is none
  expect job.work.stack_from(with_damper_open([(-1, 1, 0)])) is none
  expect job.work.stack_from(with_damper_open([(1, 1, 5)])) is none
  expect job.work.stack_from(with_damper_open([(0, 999, 999)])) is none
}
