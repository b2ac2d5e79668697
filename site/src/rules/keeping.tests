import ./jobs { jobs }
import ./plan { Placement, with_damper_open }
import ./samples { cup_and_mug, stack_of }

const first = jobs[0]
const winter = jobs[7]

fn after_firing(job: Job, stacks: [List<Placement>]) -> Keeping {
  var keeping = Keeping {}
  for placements in stacks { keeping.offer(job, with_damper_open(placements)) }
  keeping
}

fn kept_plan(keeping: Keeping) -> Plan { keeping.plans.value.get(first.name) }

test "a first firing is kept even if it earns nothing, and only for its own job" {
  keeping = after_firing(first, [[(1, 0, 0)]])
  expect keeping.kept_for(first)?.score == Score { points: 0, stars: 0, spoiled: 1 }
  expect keeping.kept_for(jobs[1]) is none
}

test "more stars beat more points, whichever is fired first" {
  clean = winter.example.placements.filter(placement => placement.0 != 12)
  fused = winter.example.placements + [(10, 15, 13)]
  expect after_firing(winter, [fused]).kept_for(winter)?.score
    == Score { points: 113, stars: 2, spoiled: 2 }
  for keeping in [after_firing(winter, [clean, fused]), after_firing(winter, [fused, clean])] {
    expect keeping.kept_for(winter)?.score == Score { points: 110, stars: 3, spoiled: 0 }
  }
}

test "with equal stars more points win, and on a tie the earlier stays, spoiled pots or not" {
  keeping = after_firing(first, [[(8, 1, 0)], [(1, 6, 0), (3, 0, 0)], [(1, 6, 0)], [(8, 2, 0)]])
  expect kept_plan(keeping) == with_damper_open([(1, 6, 0), (3, 0, 0)])
}

test "a plan that can't stand is never kept, and one that was saved gives way to any firing" {
  expect after_firing(first, [[(1, 4, 6)]]) == Keeping {}

  var keeping = Keeping {}
  keeping.plans.value.set(first.name, with_damper_open([(1, 4, 6)]))
  expect keeping.kept_for(first) is none
  keeping.offer(first, with_damper_open([(1, 0, 0)]))
  expect kept_plan(keeping) == with_damper_open([(1, 0, 0)])
}

test "the kiln holds the kept stack if like pieces are in the same places, and nothing else is" {
  kept = after_firing(first, [[(1, 2, 0), (2, 6, 0)]]).kept_for(first) else panic("it was kept")
  expect kept.is_loaded_in(stack_of(first.work, [(1, 6, 0), (2, 2, 0)]))
  expect not kept.is_loaded_in(stack_of(first.work, [(1, 2, 0), (2, 7, 0)]))
  expect not kept.is_loaded_in(stack_of(first.work, [(1, 2, 0), (4, 6, 0)]))
  expect not kept.is_loaded_in(stack_of(first.work, [(1, 2, 0)]))
  expect not kept.is_loaded_in(stack_of(first.work, [(1, 2, 0), (2, 6, 0), (3, 10, 0)]))
}

test "a stack is kept with its damper, and the same pieces under the other damper aren't it" {
  var keeping = after_firing(first, [cup_and_mug])
  expect keeping.kept_for(first)?.score.points == 6
  open = with_damper_open(cup_and_mug)
  closed = Plan { ..open, damper: :closed }
  keeping.offer(first, closed)
  keeping.offer(first, open)
  kept = keeping.kept_for(first) else panic("it was kept")
  expect kept.score.points == 15 and kept.stack.damper == :closed
  expect kept.is_loaded_in(first.work.stack_or_empty(closed))
  expect not kept.is_loaded_in(first.work.stack_or_empty(open))

  keeping.offer(first, first.example)
  expect keeping.kept_for(first)?.stack == first.example_stack()
}
